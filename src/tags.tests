// The masker's tests of the tags that --last-four adds.
import ./helpers { rules_of, test_key }
import ./masker { Masker, Rules }
import ./masker_checks {
  TextPart, check, check_gaps, expect_subsequence, join, mask, shown_of, usual_list,
}
import ./masking_list { Entry }
import ./plain

const tag_list = "field account\ndigits 8\ncard\niban\n"

fn without_tags(text: Str) -> Text {
  parts = text.split_text("[ends:").list()
  parts[0] + parts[1..].map(part => part["1881]".size..]).join("")
}

// Checks a text with --last-four and without it.
fn check_tags(list: Str, text: Str, expected: Str) {
  check(list, text, expected, shows_last_four: true)
  check(list, text, without_tags(expected))
}

test "a card's stand-in is followed by its last four digits, however it's grouped" {
  (text, expected) = each(
    ("card 4012888888881881 declined", "card «4012888888881881»[ends:1881] declined"),
    (
      "4012 8888 8888 1881, 4012-8888-8888-1881, 3782 822463 10005.",
      "«4012888888881881»[ends:1881], «4012888888881881»[ends:1881], «378282246310005»[ends:0005].",
    ),
    ("4000 1234 5678 8 ok", "«4000123456788»[ends:6788] ok"),
    ("4000 12345 6-7 8-8 ok", "«4000123456788»[ends:6788] ok"),
    ("4000 0000 0000 0000 006", "«4000000000000000006»[ends:0006]"),
  )

  check_tags(tag_list, "{text}\n", "{expected}\n")
}

test "only what the card entry finds gets a tag" {
  check_tags(
    tag_list,
    "account=12345678 /accounts/87654321 GB29 NWBK 6016 1331 9268 19, 4012888888881882\n",
    "account=«12345678» /accounts/«87654321» «GB29NWBK60161331926819», 4012888888881882\n",
  )

  check_tags("digits 16\n", "card 4012888888881881\n", "card «4012888888881881»\n")
}

test "a card gets no tag if another entry hides any of its last four digits" {
  (entry, text, expected) = each(
    ("field pan", "pan=4012888888881881", "pan=«4012888888881881»"),
    ("field pan", `pan="4012 8888 8888 1881"`, `pan="«4012888888881881»"`),
    ("line pan", "pan: 4012888888881881 x", "pan: «4012888888881881 x»"),
    ("secret 4012888888881881", "4012888888881881", "«4012888888881881»"),
    ("secret 8 1", "4012 8888 8888 1881", "«4012888888881881»"),
    ("secret 1 pin", "4012888888881881 pin", "«4012888888881881»«1 pin»"),
    ("secret x4012888888881", "x4012888888881881", "«x4012888888881»«4012888888881881»"),
    ("digits 16", "4012888888881881", "«4012888888881881»"),
    ("digits 4", "4000 1234 5678 8", "«4000123456788»"),
    ("prefix 4012", "4012-8888-8888-1881", "«4012888888881881»"),
    ("iban", "GB91 4000 1234 5678 8", "«GB914000123456788»"),
  )

  check_tags("card\n{entry}\n", "{text}\n", "{expected}\n")
}

test "a card keeps its tag if other entries only hide its earlier digits, or what's next to it" {
  (entry, text, expected) = each(
    ("field pan", "pan=4012 8888 8888 1881", "pan=«4012888888881881»[ends:1881]"),
    ("secret x401288888888", "x4012888888881881", "«x401288888888»«4012888888881881»[ends:1881]"),
    ("secret 8888", "4012 8888 8888 1881", "«4012888888881881»[ends:1881]"),
    ("secret ,x", "4012888888881881,x", "«4012888888881881»[ends:1881]«,x»"),
    ("digits 4", "3782 822463 10005", "«378282246310005»[ends:0005]"),
    ("digits 16", "4012 8888 8888 1881", "«4012888888881881»[ends:1881]"),
  )

  check_tags("card\n{entry}\n", "{text}\n", "{expected}\n")
}

test "cards that overlap and end at different places get no tags" {
  check_tags(
    "card\n",
    "4000 0000 0000 4244 1111 1111 1111\n",
    "«4000000000004244»«4244111111111111»\n",
  )
}

test "a card gets no tag if the number after it may be a part of it" {
  (text, expected) = each(
    ("4012 8888 8888 1881 18.50", "«401288888888188118».50"),
    ("4111 1111 1111 1111 003", "«4111111111111111003»"),
    ("5555 5555 5555 4444 02/29", "«5555555555554444»«55555555444402»/29"),
    ("4012 8888 8888 1881 12/29", "«4012888888881881»[ends:1881] 12/29"),
    ("4012888888881881 18.50", "«4012888888881881»[ends:1881] 18.50"),
  )

  check_tags(usual_list, "{text}\n", "{expected}\n")
}

test "cards that overlap and end at the same place keep their tag" {
  check_tags(usual_list, "4003 4222 2222 2222 2 ok\n", "«40034222222222222»[ends:2222] ok\n")
}

test "a card keeps its tag after one that has lost its own" {
  check_tags(
    usual_list,
    "4111 1111 1111 1111 003, 4012 8888 8888 1881\n",
    "«4111111111111111003», «4012888888881881»[ends:1881]\n",
  )
}

test "a tag never spells a secret" {
  check_tags("card\nsecret {each("6788", "88")}\n", "4000 1234 5678 8\n", "«4000123456788»\n")
}

test "a tag waits for as long as its digits may be the start of another value" {
  (text, expected) = each(
    ("pay 4012888888881881", "pay "),
    ("pay 4012888888881881,", "pay «4012888888881881»[ends:1881],"),
    ("pay 4012888888881881 p", "pay «4012888888881881»"),
    ("pay 4012888888881881 pi", "pay «4012888888881881»"),
    ("pay 4012888888881881 pin", "pay «4012888888881881»«81 pin»"),
    ("pay 4012888888881881 paid", "pay «4012888888881881»[ends:1881] paid"),
  )

  check_tags("card\nsecret 81 pin\n", text, expected)
}

test "a card that's hidden because of a gap gets no tag" {
  (text, expected) = each(
    ("pay |4012888888881881\n", "pay «4012888888881881»\n"),
    ("pay 4012 8888 |8888 1881\n", "pay «4012888888881881»\n"),
    ("pay 4012888888881881|\n", "pay «4012888888881881»\n"),
    ("pay 4012888888881881 p|aid\n", "pay «4012888888881881»«81 paid»\n"),
    ("pay 4012888888881881,|x\n", "pay «4012888888881881»[ends:1881],«x»\n"),
    ("|x\n4012888888881881\n", "«x»\n«4012888888881881»[ends:1881]\n"),
  )

  check_gaps("card\nsecret 81 pin\n", text, expected, shows_last_four: true)
}

// Generated texts

// The parts of cards, and of the values that can overlap their last digits.
table CardPart | text: Str {
  unbroken     | "4012888888881881"
  grouped      | "4000 1234 5678 8"
  overlapped   | "4000 0000 0000 4244"
  overlapping  | " 1111 1111 1111"
  longer       | " 003"
  group        | "4242 "
  country      | "GB91 "
  field        | "pin="
  quote        | "\""
  letter       | "x"
  space        | " "
  comma        | ","
  newline      | "\n"
}

CardPart is TextPart {
  fn spelling(self) -> Str { @text }
}

const neighbors: List<Text> = [
  "field pin\n",
  "secret 1881,x\n",
  "secret x40128888888818\n",
  "secret 0000\n",
  "secret 6788\n",
  "digits 16\n",
  "digits 4\n",
  "iban\n",
  "prefix 4012\n",
  "prefix 8 x\n",
]

// Each neighbor is in about a quarter of the lists, so that most cards keep their tags.
fn list_of_neighbors(choices: [u8]) -> Text {
  var list = "secret other\n"
  for at, choice in choices {
    if choice % 4 == 1 { list.add(neighbors[at]) }
  }

  list
}

test "cards are tagged as the plain version does, however the writes are divided" (
  choices: [u8; 10],
  parts: [CardPart; 12],
) {
  list = list_of_neighbors(choices) + "card\n"
  text = "{join(parts)}\n"
  expect mask(rules_of(list, true), text.bytes.chunks(each(1, 7, text.size)).list()).bytes
    == plain.mask(masking_list.parse(list), text, shows_last_four: true)
}

// This knows which digits are the card, as neither the masker nor the plain version can.
test "whatever numbers are next to a card, it has no tag but its own" (digits: [u8; 26]) {
  (rules, entries) = (rules_of("card\n", true), masking_list.parse("card\n"))
  pool = digits.map(digit => "{digit % 10}").join("")
  start = "4{pool[..each(11, 14, 17)]}"
  card = List
      .filled_by(10, last => "{start}{last}")
      .first_where(number => mask(rules, ["{number}\n".bytes]).contains("["))
    else panic("one passes")
  grouped = card.bytes.chunks(4).map(group => copy group).join(" ").utf8_lossy()

  // One of the ten digits makes a neighbor and some of the card's groups pass the check.
  for digit in 0..10 {
    for text in [
      "{grouped} {pool[18..18 + digits[25] % 6]}{digit}\n",
      "5{pool[20..22]}{digit} {grouped}\n",
    ] {
      output = mask(rules, text.bytes.chunks(1).list())
      expect output.count("[ends:") == output.count("[ends:{card.last_bytes(4)}]")
      expect output.bytes == plain.mask(entries, text, shows_last_four: true)
    }
  }
}

test "a secret that's any part of a card's line takes its tag just when the plain version says" {
  text = "x{each("4012888888881881", "4000 1234 5678 8", "4000-0000-0000-4244 1111 1111 1111")},y\n"
  for start in 0..text.size - 1 {
    for end in start + 1..text.size {
      entries =
        Set.of([Entry { kind: :card, text: "" }, Entry { kind: :secret, text: text[start..end] }])
      expect mask(Rules.new(entries, test_key, true), text.bytes.chunks(1).list()).bytes
        == plain.mask(entries, text, shows_last_four: true)
    }
  }
}

test "after every byte and gap, the output without its tags is the output without the option" (
  choices: [u8; 10],
  texts: [[CardPart; 5]; 3],
) {
  list = list_of_neighbors(choices) + each("card\n", "")
  (tagging, rules) = (rules_of(list, true), rules_of(list))
  var tagger = Masker.new(), masker = Masker.new(), at_once = Masker.new()
  for parts in texts {
    text = join(parts)
    var tagged = List<u8>()
    for byte in text.bytes {
      output = tagger.feed(tagging, [byte])
      expect without_tags(output.utf8_lossy()).bytes == masker.feed(rules, [byte])
      expect list.contains("card") or not output.contains("[ends:")
      tagged.extend(output)
    }

    expect at_once.feed(tagging, text) == tagged
    tagger.note_gap()
    masker.note_gap()
    at_once.note_gap()
  }
}

// These may be in tags or not.
fn digits_shown(list: Str, parts: [Text]) -> List<u8> {
  shown_of(rules_of(list, true), parts).filter(byte => byte.is_digit())
}

test "with tags too, adding a shape never shows a digit that was hidden or held back" (
  choices: [u8; 10],
  parts: [[CardPart; 6]; 2],
) {
  texts = parts.map(part => join(part[..]))
  list = list_of_neighbors(choices) + each("card\n", "")
  for count in 1..=2 {
    before = digits_shown(list, texts[..count])
    for entry in ["card\n", "iban\n", "digits 4-16\n", "prefix 4012\n"] {
      expect_subsequence(digits_shown(list + entry, texts[..count]), before)
    }
  }
}
