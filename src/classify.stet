// The two reports on a text's words: a line for each word, or a count for each keyword.

import ./table { Table }

pub inline fn add_line(edit output: List<u8>, reserved: Table, word: [u8]) {
  claim output == old output + label_for(reserved, word) + word + ['\n']

  if reserved.find(word) is none { output.extend("other\t") } else { output.extend("keyword\t") }
  output.extend(word)
  output.push('\n')
}

spec fn label_for(reserved: Table, word: [u8]) -> [u8] {
  is_keyword = any held in reserved.slots { held is some(keyword) and keyword.bytes == word }
  if is_keyword { "keyword\t".bytes } else { "other\t".bytes }
}

pub type Counts { by_slot: List<Int>, others: Int = 0 }

pub fn Counts.new(reserved: Table) -> Counts {
  Counts { by_slot: List.filled(reserved.slots.size, 0) }
}

pub inline fn Counts.add(edit self, reserved: Table, word: [u8]) {
  if reserved.find(word) is some(slot) { @by_slot[slot] += 1 } else { @others += 1 }
}

// Lists the keywords that were seen, with the commonest first, and then the totals.
pub fn Counts.report(self, reserved: Table) -> Text {
  var seen = List<(Int, Str)>()
  for slot, held in reserved.slots {
    if held is some(keyword) and @by_slot[slot] > 0 { seen.push((@by_slot[slot], keyword)) }
  }

  seen.sort_by(((count, keyword)) => (-count, keyword))
  var report = ""
  for (count, keyword) in seen { report.add("{count}\t{keyword}\n") }
  report.add("{@by_slot.sum().with_noun("keyword")} and {@others.with_noun("other word")}\n")
  report
}
