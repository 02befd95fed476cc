// What an international bank account number looks like.

pub const min_characters = 15
const max_characters = 34
const group_size = 4

fn is_character(byte: u8) -> Bool { byte is 'A'..='Z' | '0'..='9' }

// Returns how many of the text's first bytes some IBAN begins with, leaving its check aside.
pub fn extent(text: [u8]) -> Size {
  is_grouped = text.get(group_size) == ' '
  var characters = 0
  for at, byte in text {
    fits = match at {
      0 | 1 => byte is 'A'..='Z'
      2 | 3 => byte.is_digit()
      _ if is_grouped and at % (group_size + 1) == group_size => byte == ' '
      else => is_character(byte)
    }

    if not fits or characters == max_characters { return at }
    if byte != ' ' { characters += 1 }
  }

  text.size
}

// Returns true if an IBAN ends at `end`, which is within the text's extent.
pub fn ends_at(text: [u8], end: Size) -> Bool {
  is_character(text[end - 1])
    and not is_character(text[end])
    and text[..end].count(byte => byte != ' ') >= min_characters
    and passes_check(text[..end])
}

fn passes_check(iban: [u8]) -> Bool {
  remainder_after(remainder_after(0, iban[group_size..]), iban[..group_size]) == 1
}

// Carries on a long division by 97, in which A to Z are 10 to 35.
fn remainder_after(before: Int, text: [u8]) -> Int {
  var remainder = before
  for byte in text {
    number = Int(byte.to_digit(36) else continue)
    remainder = (remainder * (if number < 10 { 10 } else { 100 }) + number) % 97
  }

  remainder
}
