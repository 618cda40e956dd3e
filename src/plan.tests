import ./hash { Position, Weight }
import ./samples

test "a plan stays small even if every keyword counts a character differently" {
  counted = Uses.new(
    samples.binary(8),
    List.filled_by(8, i => Position { offset: i, weight: Weight(1 << i) }),
  )
  var planned = Plan.new(), meeting_count = 0
  planned.make(counted, counted.characters())
  for step in planned.steps {
    planned.each_meeting(step, _ => { meeting_count += 1 })
  }

  expect planned.steps.sum(step => step.pair_count) == 256 * 255 / 2 and meeting_count > 30_000
  expect planned.meetings.size + planned.tiered.size + planned.finishes.size <= 2 * 256
}
