// What an international bank account number looks like.
import ./shapes { may_have }

pub const min_characters = 15
const max_characters = 34
const group_size = 4

fn is_character(byte: u8) -> Bool { byte is 'A'..='Z' | '0'..='9' }

// The rule as it's written in NOTES.md. Only claims use this.
pub spec fn is_iban(word: [u8]) -> Bool {
  word.size >= 15
    and 11 <= character_count(word) - 4 <= 30
    and (every at in 0..2 { word[at] is 'A'..='Z' })
    and (every at in 2..4 { word[at].is_digit() })
    and word[word.size - 1] != ' '
    and ((every byte in word { byte is 'A'..='Z' | '0'..='9' }) or is_in_groups(word))
    and number_after(number_after(0, word[4..]), word[..4]) % 97 == 1
}

spec fn character_count(text: [u8]) -> Int { text.count(byte => byte != ' ') }

spec fn is_in_groups(word: [u8]) -> Bool {
  every at, byte in word {
    if at % 5 == 4 { byte == ' ' } else { byte is 'A'..='Z' | '0'..='9' }
  }
}

// The number that's made by writing this text after another.
spec fn number_after(before: Int, text: [u8]) -> Int {
  claim if before >= 0 { result >= 0 }

  last = text.last() else return before
  number = number_after(before, text[..text.size - 1])
  match last {
    '0'..='9' => number * 10 + Int(last) - 48
    'A'..='Z' => number * 100 + Int(last) - 55
    else => number
  }
}

// Returns how many of the text's first bytes some IBAN begins with, leaving its check aside.
pub fn extent(text: [u8]) -> Size {
  claim result <= text.size
  claim every word: [u8] {
    if is_iban(word) and may_have(text, word, 0) { result >= min(word.size, text.size) }
  }

  is_grouped = text.get(group_size) == ' '
  var characters = 0
  for at, byte in text {
    invariant characters == character_count(text[..at]) and characters <= max_characters

    fits = match at {
      0 | 1 => byte is 'A'..='Z'
      2 | 3 => byte.is_digit()
      _ if is_grouped and at % (group_size + 1) == group_size => byte == ' '
      else => is_character(byte)
    }

    if not fits or characters == max_characters { return at }
    if byte != ' ' { characters += 1 }
  }

  text.size
}

// Returns true if an IBAN ends at `end`, which is within the text's extent.
pub fn ends_at(text: [u8], end: Size) -> Bool {
  claim if end < text.size and is_iban(text[..end]) and text[end] is not 'A'..='Z' | '0'..='9' {
    result
  }

  is_character(text[end - 1])
    and not is_character(text[end])
    and text[..end].count(byte => byte != ' ') >= min_characters
    and passes_check(text[..end])
}

fn passes_check(iban: [u8]) -> Bool {
  claim if iban.size >= 4 {
    result == (number_after(number_after(0, iban[4..]), iban[..4]) % 97 == 1)
  }

  rest = remainder_after(0, iban[group_size..])
  remainder = remainder_after(rest, iban[..group_size])
  prove remainder == number_after(number_after(0, iban[4..]), iban[..4]) % 97
  remainder == 1
}

// Carries on a long division by 97, in which A to Z are 10 to 35.
fn remainder_after(before: Int, text: [u8]) -> Int {
  claim every number: Int {
    if number >= 0 and number % 97 == before { result == number_after(number, text) % 97 }
  }

  var remainder = before
  for byte in text {
    if not is_character(byte) { continue }
    value = Int(if byte.is_digit() { byte - '0' } else { byte - 'A' + 10 })
    remainder = (remainder * (if value < 10 { 10 } else { 100 }) + value) % 97
  }

  remainder
}
