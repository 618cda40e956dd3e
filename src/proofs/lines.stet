// What the proofs in lines.stet need.

part of lines

spec fn Patterns.pattern(self, id: PatternId) -> [u8] {
  (@rows[id][..] + @tails[id][..])[..@sizes[id]]
}

spec fn pattern_part(index: Int, labeled: u8, marked: u8) -> [u8] {
  if has_bit(labeled, index) {
    label = if has_bit(marked, index) { "keyword\t" } else { "other\t" }
    label.bytes.map(character => literal | character) + [u8(index)]
  } else if has_bit(marked, index) {
    [u8(index)]
  } else {
    []
  }
}

spec fn pattern_up_to(end: Int, labeled: u8, marked: u8) -> [u8] {
  if end <= 0 {
    []
  } else {
    pattern_up_to(end - 1, labeled, marked) + pattern_part(end - 1, labeled, marked)
  }
}

// What `is_well_formed` says of a stride's bits.
spec fn can_occur(labeled: u8, marked: u8) -> Bool {
  (every k in 1..8 {
    if has_bit(marked, k) and not has_bit(labeled, k) {
      has_bit(labeled, k - 1) or has_bit(marked, k - 1)
    }
  })
    and (every later in 0..8 {
      every start in 0..8 {
        if start < later
            and has_bit(labeled, start)
            and (has_bit(labeled, later) or has_bit(marked, later)) {
          has_bit(marked, start + 1) and not has_bit(labeled, start + 1)
        }
      }
    })
}

// The bits that come before these have their patterns, with ids below `next_id`.
spec fn Patterns.is_made_up_to(self, next_labeled: Int, next_marked: Int, next_id: Int) -> Bool {
  every labeled: u8 {
    every marked: u8 {
      is_done = labeled < next_labeled or (labeled == next_labeled and marked < next_marked)
      id = @ids[256 * Int(marked) + labeled]
      if is_done and can_occur(labeled, marked) {
        id < next_id and @pattern(id) == pattern_up_to(stride, labeled, marked)
      }
    }
  }
}

spec fn filled_byte(code: u8, bytes: [u8; 16]) -> u8 {
  if code >= literal { code - literal } else { bytes[code % 16] }
}

spec fn filled_in(pattern: [u8], bytes: [u8; 16]) -> [u8] {
  pattern.map(code => filled_byte(code, bytes))
}

spec fn byte_of(mask: u64, step: Int) -> u8 {
  require 0 <= step < 8
  claim every k in 0..8 { has_bit(result, k) == has_bit(mask, stride * step + k) }

  u8((mask >> (stride * step)) & 255)
}

// These are the bits of the `count` bytes from `first` on.
spec fn are_bits_of(
  labeled: u64,
  marked: u64,
  count: Int,
  text: Window,
  is_keyword: Flags,
  first: Int,
) -> Bool {
  0 <= first
    and first + count <= text.block_count * block_size
    and (every k in 0..count { has_bit(labeled, k) == has_place(text.starts, first + k) })
    and (every k in 0..count {
      has_bit(marked, k) == (has_place(text.follows, first + k) or is_keyword[first + k] != 0)
    })
}

proof fn pattern_makes_the_parts(
  all: Complete,
  text: Window,
  is_keyword: Flags,
  block: Int,
  step: Int,
  labeled: u64,
  marked: u64,
  id: PatternId,
) {
  require is_well_formed(text, is_keyword) and 0 <= step < block_size / stride
  require are_bits_of(labeled, marked, block_size, text, is_keyword, block * block_size)
  require id == all.patterns.ids[256 * Int(byte_of(marked, step)) + byte_of(labeled, step)]

  spec from = block * block_size + step * stride
  claim parts_up_to(from + stride, text, is_keyword)
    == parts_up_to(from, text, is_keyword)
      + filled_in(all.patterns.pattern(id), text.bytes_at<16>(from))

  (own_labeled, own_marked) = (byte_of(labeled, step), byte_of(marked, step))
  prove are_bits_of(own_labeled, own_marked, stride, text, is_keyword, from)
  prove can_occur(own_labeled, own_marked)
  fills_in_each_part(
    stride,
    own_labeled,
    own_marked,
    text,
    is_keyword,
    from,
    text.bytes_at<16>(from),
  )
}

proof fn fills_in_each_part(
  count: Int,
  labeled: u8,
  marked: u8,
  text: Window,
  is_keyword: Flags,
  from: Int,
  bytes: [u8; 16],
) {
  require is_well_formed(text, is_keyword) and 0 <= count <= stride
  require are_bits_of(labeled, marked, stride, text, is_keyword, from)
  require every k in 0..stride { bytes[k] == text.bytes[from + k] }
  claim parts_up_to(from + count, text, is_keyword)
    == parts_up_to(from, text, is_keyword) + filled_in(pattern_up_to(count, labeled, marked), bytes)

  if count == 0 { return }
  fills_in_each_part(count - 1, labeled, marked, text, is_keyword, from, bytes)
  prove filled_in(pattern_part(count - 1, labeled, marked), bytes)
    == part_at(text, is_keyword, from + count - 1)
}
