// The usual upper and lower case spellings of a keyword. Only the ASCII letters have a case.

import ./keywords { Keyword }

// Returns the keyword as it's listed, in small letters, in capitals, and with one capital. Some of
// those may be the same.
pub fn spellings(keyword: Keyword) -> List<Keyword> {
  claim every word: Keyword { result.has(word) == is_spelling(word, keyword) }

  small = keyword.lower_ascii()
  [keyword, Keyword(small), Keyword(keyword.upper_ascii()), Keyword(capitalize(small))]
}

// Returns every spelling once, in sorted order, as if the list had had them all.
pub fn expand(listed: [Keyword]) -> List<Keyword> {
  claim every word: Keyword {
    result.has(word) == any keyword in listed { is_spelling(word, keyword) }
  }

  claim every i in 1..result.size { result[i - 1] < result[i] }

  var all = List<Keyword>()
  for at, keyword in listed {
    invariant every word: Keyword {
      all.has(word) == any done in listed[..at] { is_spelling(word, done) }
    }

    all.append(spellings(keyword))
  }

  all.sort()
  all.dedup()
  all
}

// The first letter needn't be the first character.
fn capitalize(text: Str) -> Text {
  first = text.bytes.find_where(byte => byte.is_letter()) else return text
  text[..=first].upper_ascii() + text[first + 1..]
}

pub spec fn is_spelling(word: [u8], keyword: [u8]) -> Bool {
  word == keyword
    or has_capitals(word, keyword, :no_letter)
    or has_capitals(word, keyword, :every_letter)
    or has_capitals(word, keyword, :first_letter)
}

spec type Capitals = no_letter | every_letter | first_letter

// The word is the keyword with just these letters as capitals, and every other byte as it was.
spec fn has_capitals(word: [u8], keyword: [u8], capitals: Capitals) -> Bool {
  word.size == keyword.size and every i in 0..keyword.size {
    is_capital = match capitals {
      :no_letter => false
      :every_letter => true
      :first_letter => every j in 0..i { keyword[j] is not 'a'..='z' | 'A'..='Z' }
    }

    word[i] == match keyword[i] {
      'a'..='z' if is_capital => keyword[i] - 'a' + 'A'
      'A'..='Z' if not is_capital => keyword[i] - 'A' + 'a'
      else => keyword[i]
    }
  }
}
