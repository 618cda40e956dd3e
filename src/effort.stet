// The work that a search may still do. It's counted in steps and not in time, so that a list gives
// the same table on every machine. A step is roughly one look at a keyword or a slot.

pub type Effort { pub readonly steps_left: Size }

pub type OutOfEffort {}

pub fn Effort.new(steps: Size) -> Effort { Effort { steps_left: steps } }

// Call this before the work that it pays for.
pub fn Effort.spend(edit self, steps: i128) {
  require steps >= 0

  if steps > @steps_left {
    @steps_left = 0
    fail OutOfEffort {}
  }

  @steps_left -= Size(steps)
}

test "effort can be spent to the last step, and is gone once a cost was too high" {
  var effort = Effort.new(5)
  expect effort.spend(5) succeeds
  expect effort.spend(1) fails OutOfEffort {}
  effort = Effort.new(5)
  expect effort.spend(6) fails OutOfEffort {}
  expect effort.spend(1) fails OutOfEffort {}
}
