// What a payment card's number looks like.
import ./shapes { may_have }

pub const min_digits = 13
const max_digits = 19
const first_group = 4
const max_group = 6
pub const tag_digits = 4

// The rule as it's written in NOTES.md. Only claims use this.
pub spec fn is_card(word: [u8]) -> Bool {
  word.size >= 13
    and 13 <= digit_count(word) <= 19
    and (every at in 0..4 { word[at].is_digit() })
    and 22 <= 10 * (Int(word[0]) - 48) + (Int(word[1]) - 48) <= 69
    and word[word.size - 1].is_digit()
    and ((every byte in word { byte.is_digit() }) or is_in_groups(word))
    and luhn_sum(word, false) % 10 == 0
}

spec fn digit_count(text: [u8]) -> Int { text.count(byte => byte.is_digit()) }

spec fn is_in_groups(word: [u8]) -> Bool {
  word.get(4) is some(' ' | '-')
    and (every at in 1..word.size {
      word[at].is_digit() or (word[at] is ' ' | '-' and word[at - 1].is_digit())
    })
    and every end in 7..=word.size {
      any at in end - 7..end { not word[at].is_digit() }
    }
}

spec fn luhn_sum(text: [u8], is_last_doubled: Bool) -> Int {
  last = text.last() else return 0
  rest = text[..text.size - 1]
  if not last.is_digit() { return luhn_sum(rest, is_last_doubled) }
  term = (Int(last) - 48) * (if is_last_doubled { 2 } else { 1 })
  luhn_sum(rest, not is_last_doubled) + (if term > 9 { term - 9 } else { term })
}

// Returns how many of the text's first bytes some card begins with, leaving the Luhn check aside.
pub fn extent(text: [u8]) -> Size {
  claim result <= text.size
  claim every word: [u8] {
    if is_card(word) and may_have(text, word, 0) { result >= min(word.size, text.size) }
  }

  var digits = 0, group = 0
  for at, byte in text {
    invariant digits == digit_count(text[..at]) and digits <= max_digits
    invariant (digits < at) == (at > first_group and not text[first_group].is_digit())
    invariant 0 <= group <= at and every earlier in at - group..at { text[earlier].is_digit() }
    invariant if at > 0 and text[at - 1].is_digit() { group > 0 }

    is_grouped = digits < at
    fits = match at {
      0 => byte is '2'..='6'
      1 => byte.is_digit() and (text[0] != '2' or byte >= '2')
      _ if byte.is_digit() => group < max_group or not is_grouped
      else => byte is ' ' | '-' and group > 0 and (at == first_group or is_grouped)
    }

    prove every word: [u8] {
      if is_card(word) and may_have(text, word, 0) and at < word.size {
        fits and digits < max_digits
      }
    } by {
      prove word[..at] == text[..at] and word[at] == byte
      count_join(word[..at], word[at..], each => each.is_digit())
      prove digits < max_digits
      prove if is_grouped { word[4] == text[4] and is_in_groups(word) }
      prove if group >= 6 and byte.is_digit() {
        every earlier in at + 1 - 7..at + 1 { word[earlier].is_digit() }
      }
    }

    if not fits or digits == max_digits { return at }
    if byte.is_digit() { digits += 1 }
    group = if byte.is_digit() { group + 1 } else { 0 }
  }

  text.size
}

// Returns true if a card ends at `end`, which is within the text's extent.
pub fn ends_at(text: [u8], end: Size) -> Bool {
  claim if end < text.size and is_card(text[..end]) and not text[end].is_digit() { result }

  text[end - 1].is_digit()
    and not text[end].is_digit()
    and text[..end].count(byte => byte.is_digit()) >= min_digits
    and passes_luhn(text[..end])
}

// Returns how many of a card's last bytes its last four digits take up, with any joins.
pub fn tail_size(card: [u8]) -> Size {
  claim 0 < result <= card.size and digit_count(card[card.size - result..]) == 4

  var digits = 0
  for at, byte in reverse card {
    if byte.is_digit() { digits += 1 }
    if digits == tag_digits { return card.size - at }
  }

  panic("a card has at least 13 digits")
}

fn passes_luhn(card: [u8]) -> Bool {
  claim result == (luhn_sum(card, false) % 10 == 0)

  var sum = 0, is_doubled = false
  for at, byte in reverse card {
    invariant sum + luhn_sum(card[..at], is_doubled) == luhn_sum(card, false)

    digit = Int(byte.to_digit(10) else continue)
    sum += if is_doubled { digit * 2 % 10 + digit / 5 } else { digit }
    is_doubled = not is_doubled
  }

  sum % 10 == 0
}
