// Works out which keywords each character has to keep apart, if characters get their numbers in a
// given order. That doesn't depend on the numbers.
//
// A pair of keywords is settled by the last character that they count differently. So this goes
// through the order backward, and splits the keywords into groups that count all the later
// characters alike. Whenever a character splits a group, it has to keep the parts apart. That takes
// one look at each use of a character, however many keywords don't have it.

import ./uses { Uses }

// A range of one of the plan's lists, which is `members` unless a comment names another.
pub data Span { start: u32, end: u32 }

pub inline fn Span.size(self) -> Int { Int(@end) - Int(@start) }

// As a character's number rises by 1, the `faster` keywords gain this many slots on the `slower`.
pub data Meeting { faster: Span, slower: Span, gain: Size }

// These keywords have no character after this one, which they count this many times.
pub data Finish { members: Span, times: Size }

pub data Step {
  character: u8,

  // The first this many members have neither this character nor a later one. They're most of what
  // it has to avoid, so their meetings are listed as `finishes`.
  settled: Size,
  finishes: Span,  // of `Plan.finishes`
  meetings: Span,  // of `Plan.meetings`
  tiered: Span,    // of `Plan.tiered`
  pair_count: Int,
}

data Group {
  span: Span = Span { start: 0, end: 0 },  // without what has been split off
  size: u32 = 0,                           // with it
  parent: u32 = 0,
  // the faster group that the same character last split off from the parent, or 0
  sibling: u32 = 0,
  child: u32 = 0,   // the group that was last split off from this one
  times: Size = 0,  // how often its members count the character that split it off
}

fn Group.members(self) -> Span { Span { start: @span.start, end: @span.start + @size } }

pub type Plan {
  pub readonly steps: List<Step> = [],   // with the last character first
  pub readonly members: List<u32> = [],  // the keywords, with each group's side by side
  pub readonly finishes: List<Finish> = [],
  meetings: List<Meeting> = [],

  // The groups that have a sibling. Their meetings aren't listed, since there could be one for
  // nearly every pair of keywords.
  tiered: List<u32> = [],
  groups: List<Group> = [],  // The first starts with every keyword, and keeps the settled ones.
  group_of: List<u32> = [],  // for each keyword
}

pub fn Plan.new() -> Plan { Plan {} }

// Replaces this plan, whose memory is used again.
pub fn Plan.make(edit self, uses: Uses, order: [u8]) {
  @steps.clear()
  @meetings.clear()
  @tiered.clear()
  @finishes.clear()
  @groups.clear()
  @groups.push(Group { span: Span { start: 0, end: u32(uses.keyword_count) } })
  @group_of.clear()
  @group_of.grow_to(uses.keyword_count, 0)
  for character in reverse order {
    first_new = @groups.size
    for run in uses.runs[character] { @split(run.keywords, run.times, first_new) }
    @add_step(character, first_new)
  }

  @members.grow_to(uses.keyword_count, 0)
  for keyword, group in @group_of {
    edit end = @groups[group].span.end
    end -= 1
    @members[end] = u32(keyword)
  }
}

// Visits the pairs that the step has to keep apart, except those of its `finishes`.
pub inline fn Plan.each_meeting(self, step: Step, visit: fn(Meeting)) {
  for meeting in @meetings[step.meetings.start..step.meetings.end] { visit(meeting) }
  for index in @tiered[step.tiered.start..step.tiered.end] {
    slower = @groups[index]
    var sibling = slower.sibling
    while sibling != 0 {
      faster = @groups[sibling]
      visit(Meeting {
        faster: faster.members(),
        slower: slower.members(),
        gain: faster.times - slower.times,
      })

      sibling = faster.sibling
    }
  }
}

// Moves these keywords into new groups, one at the end of each group that they were in.
fn Plan.split(edit self, keywords: [u32], times: Size, first_of_character: Size) {
  first_new = @groups.size
  for keyword in keywords {
    parent = @group_of[keyword]

    // A keyword that was already alone has nothing to be kept apart from, unless it finishes here.
    if parent != 0
        and @groups[parent].span.size() == 1
        and @groups[parent].child < first_of_character {
      continue
    }

    if @groups[parent].child < first_new {
      last = replace(edit @groups[parent].child, u32(@groups.size))
      @groups.push(Group {
        parent,
        sibling: if last < first_of_character { 0 } else { last },
        times,
      })
    }

    child = @groups[parent].child
    @groups[child].size += 1
    @group_of[keyword] = child
  }

  for child in first_new..@groups.size {
    edit rest = @groups[@groups[child].parent].span
    span = Span { start: rest.end - @groups[child].size, end: rest.end }
    rest.end = span.start
    @groups[child].span = span
  }
}

// Lists the meetings of the groups that this character has just split off.
fn Plan.add_step(edit self, character: u8, first_new: Size) {
  (first_meeting, first_finish, first_tiered) = (@meetings.size, @finishes.size, @tiered.size)
  var pair_count = 0
  for index in first_new..@groups.size {
    group = @groups[index]
    rest = @groups[group.parent].span
    pair_count += group.span.size() * Span { start: rest.start, end: group.span.start }.size()
    if group.sibling != 0 { @tiered.push(u32(index)) }
    if group.parent == 0 {
      @finishes.push(Finish { members: group.span, times: group.times })
    } else if rest.size() > 0 {
      @meetings.push(Meeting { faster: group.span, slower: rest, gain: group.times })
    }
  }

  @steps.push(Step {
    character,
    settled: @groups[0].span.end,
    finishes: Span { start: u32(first_finish), end: u32(@finishes.size) },
    meetings: Span { start: u32(first_meeting), end: u32(@meetings.size) },
    tiered: Span { start: u32(first_tiered), end: u32(@tiered.size) },
    pair_count,
  })
}
