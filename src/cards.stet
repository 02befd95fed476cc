// What a payment card's number looks like.

pub const min_digits = 13
const max_digits = 19
const first_group = 4
const max_group = 6

// Returns how many of the text's first bytes some card begins with, leaving the Luhn check aside.
pub fn extent(text: [u8]) -> Size {
  var digits = 0, group = 0
  for at, byte in text {
    is_grouped = digits < at
    fits = match at {
      0 => byte is '2'..='6'
      1 => byte.is_digit() and (text[0] != '2' or byte >= '2')
      _ if byte.is_digit() => group < max_group or not is_grouped
      else => byte is ' ' | '-' and group > 0 and (at == first_group or is_grouped)
    }

    if not fits or digits == max_digits { return at }
    if byte.is_digit() { digits += 1 }
    group = if byte.is_digit() { group + 1 } else { 0 }
  }

  text.size
}

// Returns true if a card ends at `end`, which is within the text's extent.
pub fn ends_at(text: [u8], end: Size) -> Bool {
  text[end - 1].is_digit()
    and not text[end].is_digit()
    and text[..end].count(byte => byte.is_digit()) >= min_digits
    and passes_luhn(text[..end])
}

fn passes_luhn(card: [u8]) -> Bool {
  var sum = 0, is_doubled = false
  for byte in reverse card {
    digit = Int(byte.to_digit(10) else continue)
    sum += if is_doubled { digit * 2 % 10 + digit / 5 } else { digit }
    is_doubled = not is_doubled
  }

  sum % 10 == 0
}
