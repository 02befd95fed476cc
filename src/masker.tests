import ./examples { test_key, with_stand_ins }
import ./plain

fn rules_of(list: Str, shows_last_four: Bool = false) -> Rules {
  Rules.new(masking_list.parse(list), test_key, shows_last_four)
}

fn mask(rules: Rules, writes: [[u8]]) -> Text {
  var masker = Masker.new(), output = List<u8>()
  for write in writes { output.append(masker.feed(rules, write)) }
  output.utf8_lossy()
}

// Checks the output for the whole text, for a byte at a time, and for every division into two.
fn check(list: Str, text: Str, expected: Str, shows_last_four: Bool = false) {
  rules = rules_of(list, shows_last_four)
  output = with_stand_ins(expected)
  expect mask(rules, text.bytes.chunks(1).list()) == output
  for at in 0..=text.size {
    expect mask(rules, [text.bytes[..at], text.bytes[at..]]) == output
  }
}

test "a secret is replaced wherever it is, always by the same stand-in" {
  check("secret hunter2\n", "hunter2, xhunter2x Hunter2\n", "«hunter2», x«hunter2»x Hunter2\n")
  check("secret pässe\n", "é pässe\n", "é «pässe»\n")
}

test "overlapping secrets are both fully covered" {
  check("secret abcd\nsecret cdef\n", "-abcdef-", "-«abcd»«cdef»-")
  check("secret aba\n", "-ababa-", "-«aba»«aba»-")
  check("secret abcd\nsecret bc\nsecret ab\nsecret cd\n", "-abcd-abc-", "-«abcd»-«ab»«bc»-")
}

test "an ending that might start a secret is held back, and no more than that" {
  check("secret hunter2\n", "a hunt", "a ")
  check("secret hunter2\n", "a hunts", "a hunts")
  check("secret hunter2\n", "a hunter2", "a «hunter2»")
  check("secret ab\nsecret abc\n", "-ab", "-")
  check("secret abcd\nsecret cdef\n", "-abcde", "-«abcd»")
}

// Checks a line, in which «» marks what has to be masked.
fn check_line(list: Str, marked: Str) {
  check(list, "{marked.replace("«", "").replace("»", "")}\n", "{marked}\n")
}

const labels = "field account\nfield token\nfield Authorization\nline Cookie\n"

test "a field's value is masked in each usual format" {
  check_line(
    labels,
    each(
      "account=«12345678» ok",
      "Paid from Account: «12345678».",
      "GET /pay?account=«1234»&TOKEN=«a.b-c==»&to=x",
      "Pay(from_account=«1234», accessToken = «abc»)",
      `{"account":«1234»,"token" : "«a b»","n":1}`,
      "\{'account': '«12 34»'} params[token] => «abc»;x",
      `msg="sent token=«abc»" level=info`,
      `token=«Some("abc»") token="«a\"b\\»" x`,
      `body="{\"token\":\"«a \\\" b»\",\"account\":«12»}"`,
      "token=«abc»\r",
    ),
  )
}

test "a label with no value changes nothing" {
  check_line(labels, each("the account is closed", "accounts=2", `token="" account=,x token=`))
  check(labels, "token=\nnext\n", "token=\nnext\n")
}

test "a value with no clear end is masked to the end of its line" {
  check_line(
    labels,
    each(`token="«a b c»`, `"account": «["1", "2"], "n": 1}»`, "cookie: «a=1; b=2» \r"),
  )
}

test "a carriage return doesn't end a line" {
  check_line(labels, each("Cookie: \r«a=1»", "Cookie: «a\rb»", "Cookie:\r"))
}

test "the token after Bearer or Basic is masked too" {
  check_line(
    labels,
    each(
      "Authorization: «Bearer» «abc» ok",
      "Authorization:\t«Bearer»\t«abc»",
      "token=«authorization:basic» «abc»",
    ),
  )
}

test "a field's value is masked in CSV, where quotes are doubled" {
  check_line(
    labels,
    each(
      `7,"{""account"":""«12345678»"",""n"":1}"`,
      `7,"account=""«12 345678»"" ok"`,
      `7,"{""account"":""«a \""b\""»"",""token"":""«c\\»""}"`,
      `account=""«a" b"»`,
      `{"account":"","n":"x"}`,
      `7,"{""account"":"""",""n"":1}"`,
      "account=\"\"\r",
    ),
  )
}

const quoting_list = "field password\nfield account\nsecret hunter2\ncard\n"

test "a field's value is masked in SQL, where quotes are doubled" {
  check_line(
    quoting_list,
    each(
      "EXEC('UPDATE u SET password=''«s3cret»'' WHERE account=''«12345678»''')",
      `password='«it''s»' password="«ab""cd»" password=''«it''''s»'' ok`,
      `{'password': '', 'n': 'x'}`,
      `7,"account=""«12 345678»"""`,
    ),
  )
}

test "a field's value is masked in JSON that's nested more than once" {
  check_line(
    quoting_list,
    each(
      `{\\\"password\\\":\\\"«a\\\\\\\"b c»\\\",\\\"account\\\":\\\"«12345678»\\\"}`,
      `\\"password\\":\\"«two words»\\" ok`,
      `{"m":"account=\"«12345678»\""}`,
    ),
  )
}

test "a quoted value runs to a closing like its opening, or else to the end of its line" {
  check_line(
    quoting_list,
    each(
      `password=\\"«a\\' b»\\" ok`,
      "password=''«two words»\r",
      `password=\\"«two words»` + "\r",
      `password=\\"«a account=\\\"1 2\\\" b»\\" ok`,
    ),
  )
}

test "the word after Token is masked too" {
  check_line(labels, "Authorization: «Token» «abc123» ok")
}

test "every scheme is treated as Bearer is, in any case" {
  scheme = each("Bearer", "Basic", "Token", "Negotiate", "NTLM", "DPoP", "ApiKey")
  for name in ["{scheme}", scheme.lower_ascii(), scheme.upper_ascii()] {
    check_line(labels, "Authorization: «{name}» «abc» ok")
  }
}

fn check_colored(marked: Str) { check_line(labels, marked.replace("␛", "\u{1b}")) }

test "a field's value is masked in a colored log" {
  check_colored(
    each(
      "␛[3maccount␛[0m␛[2m=␛[0m␛[1;35m«12345678»␛[0m ok",
      "account=␛[1;35m«12345678»␛[0m",
      "account=«12␛[1;35m34»␛[m.␛[0;0m)",
      `␛[34;1m"account"␛[0m: ␛[0;32m"«12 34»"␛[0m`,
      "Authorization: ␛[1m«Bearer»␛[0;0m␛[m ␛[1m«abc»␛[0m ok",
      "Cookie␛[0m: ␛[1m«a=1; b=2␛[0m»",
    )
  )
}

test "what only begins like a color code counts as any other bytes do" {
  check_colored(
    each("account␛[2K=1", "account=«␛[2K12» x", "account=«12␛[1»;3;x", "Cookie: «␛[1;»")
  )
}

test "an unfinished color code is only held back where it may be a value" {
  check(labels, "account\u{1b}[1;", "account\u{1b}[1;")
  check(labels, "account=\u{1b}[1;", "account=")
  check(labels, "account=\u{1b}[1;m", "account=\u{1b}[1;m")
}

test "a label inside another value is still found" {
  check(labels, "token=\"a account=\"1 2\" x\n", "token=\"«a account=»\"«1 2»\" x\n")
  check_line(labels, "token=«account:» «1234»")
}

test "a field and a secret can overlap, and a value has one stand-in as either" {
  list = "field pin\nsecret 1234\nsecret 78 kept\nsecret pin=9\n"
  check_line(list, `pin=«1234» «1234» pin="«1234»" pin=«012345»`)
  check(list, "pin=5678 kept pin=90\n", "pin=«5678»«78 kept» «pin=9»«90»\n")
}

test "a value is held back until it ends" {
  check(labels, "account=1234", "account=")
  check(labels, "account=1234 ", "account=«1234» ")
  check(labels, `token="a b`, `token="`)
}

test "a closing quote is held back until it's clear that it isn't written twice" {
  (text, expected) = each(
    (`token="a"`, `token="`),
    (`token="a",`, `token="«a»",`),
    ("token=''a'''", "token=''"),
    ("token=''a''')", "token=''«a»''')"),
    (`token=\"a\"`, `token=\"«a»\"`),
    (`token=\\"a\\"`, `token=\\"«a»\\"`),
  )

  check(labels, text, expected)
}

// Checks a text in which | marks each gap, whole and a byte at a time.
fn check_gaps(list: Str, text: Str, expected: Str, shows_last_four: Bool = false) {
  rules = rules_of(list, shows_last_four)
  for write_size in [1, text.size] {
    var masker = Masker.new(), output = List<u8>()
    for at, part in text.split('|').list() {
      if at > 0 { masker.note_gap() }
      for write in part.bytes.chunks(write_size) { output.append(masker.feed(rules, write)) }
    }

    expect output.utf8_lossy() == with_stand_ins(expected)
  }
}

test "the rest of a line after a gap gets one stand-in, along with what was held back" {
  (text, expected) = each(
    ("one\n|two\nthree\n", "one\n«two»\nthree\n"),
    ("x ab|y pin=1 abcd\r\nabcd\n", "x «aby pin=1 abcd\r»\n«abcd»\n"),
    ("pin=\"1 2|3\" x\n", "pin=\"«1 23\" x»\n"),
    ("x |y|z\n", "x «yz»\n"),
    ("x abcde|y\n", "x «abcd»«cdey»\n"),
    ("x ab|\n", "x «ab»\n"),
    ("x |\ny\n|\n", "x \ny\n\n"),
    ("x |y", "x "),
  )

  check_gaps("field pin\nsecret abcd\nsecret cdef\n", text, expected)
}

test "bytes that aren't text pass through" {
  var masker = Masker.new()
  expect masker.feed(rules_of("secret a\n"), [0, 0xff, '\r', '\n']) == [0, 0xff, '\r', '\n']
}

// With so few letters, secrets often overlap.
type Letter = a | b | c

data Word { first: Letter, rest: List<Letter> }

fn spell(letters: [Letter]) -> Text { letters.map(letter => letter.name).join("") }

test "secrets are masked as the plain version does, however the writes are divided" (
  words: List<Word>,
  writes: List<List<Letter>>,
) {
  secrets = words.map(word => word.first.name + spell(word.rest.first_items(3)))
  entries = Set.of(secrets.map(text => Entry { kind: :secret, text }))
  texts = writes.map(letters => spell(letters)) + ["\n"]
  expect mask(Rules.new(entries, test_key), texts.map(text => text.bytes)).bytes
    == plain.mask(entries, texts.join(""))
}

// The parts that fields are made of, which generated texts put together in any order.
table Part   | text: Str {
  label      | "pin"
  line_label | "Cookie"
  equals     | "="
  field      | "pin="
  quote      | "\""
  apostrophe | "'"
  backslash  | "\\"
  bracket    | "["
  comma      | ","
  period     | "."
  space      | " "
  scheme     | "Bearer"
  digit      | "1"
  carriage   | "\r"
  newline    | "\n"
  line_field | "cookie:"
  escaped    | "\\\""
  tab        | "\t"
  closing    | "]"
  color      | "\u{1b}[1;35m"
  code_start | "\u{1b}["
  code_end   | "m"
  two_quotes | `""`
  semicolon  | ";"
  two_single | "''"
  nested     | `\\"`
  deeper     | `\\\"`
}

fn join(parts: [Part]) -> Text { parts.map(part => part.text).join("") }

const mixed_list = "field pin\nline cookie\nsecret 1 1\nsecret =\"1\nsecret 11\n"

test "the output so far doesn't depend on how the writes were divided" (
  parts: List<Part>,
  size: u8,
) {
  rules = rules_of(mixed_list)
  text = join(parts)
  expect mask(rules, text.bytes.chunks(Int(size) % 9 + 1).list()) == mask(rules, [text.bytes])
}

test "a new masker can take over after any newline" (first: List<Part>, second: List<Part>) {
  rules = rules_of(mixed_list)
  line = join(first) + "\n"
  rest = join(second)
  expect mask(rules, [line.bytes, rest.bytes])
    == mask(rules, [line.bytes]) + mask(rules, [rest.bytes])
}

table Field | text: Str {
  bare      | "pin=ZZ"
  quoted    | `"pin": "Z, Z"`
  nested    | `\"pin\":\"Z Z\"`
  in_csv    | `""pin"":""Z, \""Z\"" Z""`
  in_sql    | "pin='Z'' Z'"
  in_exec   | "pin=''Z'''' Z''"
  deeper    | `\\\"pin\\\":\\\"Z\\\\\\\" Z\\\"`
  scheme    | "PIN: Bearer ZZ"
  line      | "Cookie: Z; Z"
}

test "nothing around a field makes its value show" (
  before: List<Part>,
  field: Field,
  after: List<Part>,
) {
  text = "{join(before)}{field.text}{join(after)}\n"
  expect not mask(rules_of(mixed_list), [text.bytes]).contains("Z")
}

// How a text is written between quotes: with its own doubled, as in SQL, or escaped, as in JSON.
type Escaping = doubling | backslashes

fn Escaping.of(self, text: Str, quote: Str) -> Text {
  match self {
    :doubling => text.replace(quote, quote.repeat(2))
    :backslashes => text.replace(`\`, `\\`).replace(quote, "\\{quote}")
  }
}

// This takes its answer from the encoders, and not from any rule about where a value ends.
test "any quoted value is masked whole, in a string that's inside others" (parts: [Part; 6]) {
  quote = each(`"`, "'")
  (escaping, depth) = each((Escaping.doubling, each(0..=1)), (Escaping.backslashes, each(0..=5)))
  value = "Z{join(parts).replace("\n", "")}Z"

  // A backslash is an escape between any quotes, so it's written twice.
  written = escaping.of(if escaping is :doubling { value.replace(`\`, `\\`) } else { value }, quote)
  var marked = "{quote}account{quote}: {quote}«{written}»{quote} ok"
  for _ in 0..depth { marked = "log({quote}{escaping.of(marked, quote)}{quote})" }

  text = "{marked.replace("«", "").replace("»", "")}\n"
  expect mask(rules_of("field account\n"), text.bytes.chunks(each(1, text.size)).list())
    == with_stand_ins("{marked}\n")
}

table Color | code: Str {
  plain     | ""
  reset     | "\u{1b}[m"
  purple    | "\u{1b}[1;35m"
  two       | "\u{1b}[0m\u{1b}[38;5;208m"
}

test "color codes around a label, its separator or its value never make the value show" (
  colors: [Color; 10],
) {
  field = each(
    "|pin|=|ZZ|",
    `|"|pin|"|:| |"|Z, Z|"|`,
    `|\"|pin|\"|:|\"|Z Z|\"|`,
    `|""|pin|""|:|""|Z, Z|""|`,
    "|pin|=|''|Z, Z|''|",
    `|\\\"|pin|\\\"|:|\\\"|Z Z|\\\"|`,
    "[|pin|]| |=|>| |[|Z, Z|]|",
    "|PIN|:| |Bearer| |ZZ|",
    "|pin|:|NTLM| |ZZ|",
    "|Cookie|:| |Z|;| |Z|",
  )

  var text = ""
  for at, part in field.split('|').list() { text.add("{part}{colors[at % colors.size].code}") }
  expect not mask(rules_of(mixed_list), "{text}\n".bytes.chunks(1).list()).contains("Z")
}

fn expect_as_plain(rules: Rules, entries: Set<Entry>, text: [u8], write_size: Int) {
  expect mask(rules, text.chunks(write_size).list()) == plain.mask(entries, text).utf8_lossy()
}

test "fields are masked as the plain version does, however the writes are divided" (
  parts: [Part; 24],
  size: u8,
) {
  entries = masking_list.parse(mixed_list)
  expect_as_plain(rules_of(mixed_list), entries, "{join(parts)}\n", Int(size) % 9 + 1)
}

test "every short value ends where the plain version says" {
  (rules, entries) = (rules_of(mixed_list), masking_list.parse(mixed_list))
  opening = each("pin=", `pin="`, "pin='", `pin=\"`, `pin=""`, "pin=Basic", "cookie:")
  var values: List<Text> = [""]
  for _ in 0..5 {
    values = values.flat_map(value => [`\`, `"`, " ", "x"].map(last => value + last))
  }

  for value in values { expect_as_plain(rules, entries, "{opening}{value} y\n", 1) }
}

test "every short run of quotes and backslashes has the effect that the plain version says" {
  (rules, entries) = (rules_of(mixed_list), masking_list.parse(mixed_list))
  quote = each(`"`, "'")
  opening = each("", "{quote}x", "{quote}{quote}x", "\\\\{quote}")
  var values: List<Text> = [""]
  for _ in 0..7 {
    values = values.flat_map(value => [`\`, quote, "x"].map(last => value + last))
  }

  for value in values { expect_as_plain(rules, entries, "pin={opening}{value}\n", 1) }
}

test "values at several depths can overlap, and each ends where the plain version says" (
  quotes: [(Bool, Bool, u8); 10],
) {
  var text = ""
  for (has_label, is_single, count) in quotes {
    quote = `\`.repeat(count % 5) + if is_single { "'" } else { `"` }
    text.add(if has_label { "pin={quote}a " } else { "b{quote}" })
  }

  ending = each("\n", "\r\r\npin=1 b\\\\\"\n")
  expect_as_plain(rules_of(mixed_list), masking_list.parse(mixed_list), text + ending, 1)
}

test "every byte has the effect that the plain version says, in each part of a field" {
  (rules, entries) = (rules_of(mixed_list), masking_list.parse(mixed_list))
  field = each(
    "pin=ab c",
    "pin=Bearer a b",
    `pin="a\"b" c`,
    `pin=\"a\" b`,
    `pin=""a\""b"" c`,
    "pin='a",
    "pin='a''b' c",
    "pin=''a''''b'' c",
    `pin=\\"a\\\"b\\" c`,
    "pin=[a b",
    "cookie: a b",
    "pin\u{1b}[1;2m=\u{1b}[1;2ma\u{1b}[1;2m b",
    "pin=Basic\u{1b}[;m a",
    "cookie:\u{1b}[;ma",
  ).bytes

  for at in 0..=field.size {
    for byte in 0..256 {
      expect_as_plain(rules, entries, concat([field[..at], [u8(byte)], field[at..], "\n"]), 1)
    }
  }
}

const shape_list = """
  field account
  field iban
  field token
  secret pw-1234
  digits 8
  digits 10-11
  card
  iban
  prefix eyJ
  prefix sk_live_

  """

test "a run of digits is masked if it has a listed length, whatever else touches it" {
  marked = each(
    "account=«12345678» GET /accounts/«12345678»/tx <no>«12345678»</no> a%3D«12345678» ␛[1m«12345678»␛[0m",
    "1234567 123456789 «1234567890» «12345678901» 123456789012 ACC«12345678»x",
  )

  check_line(shape_list, marked.replace("␛", "\u{1b}"))
}

test "a run of digits is held back for as long as it may end at a listed length" {
  lengths = each(("4", 4, 4), ("10-11", 10, 11), ("4-64", 4, 64))
  size = each(1..=66)
  run = "7".repeat(size)
  (list, least, most) = ("digits {lengths.0}\n", lengths.1, lengths.2)
  check(list, "a {run}", if size <= most { "a " } else { "a {run}" })
  check(list, "{run}.", if least <= size <= most { "«{run}»." } else { "{run}." })
}

test "a match can overlap a secret, and gets no stand-in inside a field's value" {
  check(
    shape_list,
    "pw-12345678 account=12345678|x\n",
    "«pw-1234»«12345678» account=«12345678|x»\n",
  )
}

test "a card is masked, and has one stand-in however it's grouped" {
  (text, expected) = each(
    (
      "4111111111111111, 4111 1111 1111 1111, 4111-1111-1111-1111, 3782 822463 10005.",
      "«4111111111111111», «4111111111111111», «4111111111111111», «378282246310005».",
    ),
    ("paid 4111 1111 1111 1111 12/29", "paid «4111111111111111» 12/29"),
    ("paid 4111 1111 1111 1111 003", "paid «4111111111111111003»"),
    ("7 4111-1 11111 11111-1x", "7 «4111111111111111»x"),
    (`account="4111 1111 1111 1111"`, `account="«4111111111111111»"`),
    (`account="4111 1111 1111 1111 x"`, `account="«4111 1111 1111 1111 x»"`),
  )

  check(shape_list, "{text}\n", "{expected}\n")
}

test "what's nearly a card is left alone" {
  check_line(
    shape_list,
    each(
      "4111111111111112, 04111111111111111, 41 11 1111 1111 1111, 1799402400002, 20270108100004",
      "4111  1111 1111 1111, 4111 1111111 11111, 41111 111 1111 1111, 411 1111 1111 1111 1",
    ),
  )
}

test "a secret that's a card only keeps its own stand-in where it's no match" {
  check(
    "card\nsecret 4111-1111-1111-1111\n",
    "4111-1111-1111-1111 04111-1111-1111-1111\n",
    "«4111111111111111» 0«4111-1111-1111-1111»\n",
  )
}

test "the start of a card is held back, and no more than that" {
  held =
    each("", "2", "22", "69", "4111 ", "4111-123456", "4111 1111 1111 1111 ", "4111111111111111")
  shown = each(
    "21",
    "70",
    "411 ",
    "41111 ",
    "4111  ",
    "4111 1234567",
    "4111 1111 1111 1112 111 ",
    "4".repeat(20),
  )
  check("card\n", "{shown},{held}", "{shown},")
  check("card\n", shown, shown)
}

test "an IBAN is masked, and has one stand-in however it's grouped" {
  (text, expected) = each(
    (
      "to GB29NWBK60161331926819, iban: GB29 NWBK 6016 1331 9268 19 EUR",
      "to «GB29NWBK60161331926819», iban: «GB29NWBK60161331926819» EUR",
    ),
    (`{"iban":"GB29 NWBK 6016 1331 9268 19"}`, `{"iban":"«GB29NWBK60161331926819»"}`),
    ("IBAN7GB29NWBK60161331926819x", "IBAN7«GB29NWBK60161331926819»x"),
    ("BE68 5390 0754 7034 EUR", "«BE68539007547034» EUR"),
    ("NO73ABC9876ABC9 NO73 ABC9 876A BC9", "«NO73ABC9876ABC9» «NO73ABC9876ABC9»"),
    ("NO33 ABC9 876A BC98 76AB C987 6ABC 9876 AB 1", "«NO33ABC9876ABC9876ABC9876ABC9876AB» 1"),
    ("NO33ABC9876ABC9876ABC9876ABC9876AB", "«NO33ABC9876ABC9876ABC9876ABC9876AB»"),
  )

  check(shape_list, "{text}\n", "{expected}\n")
}

test "what's nearly an IBAN is left alone" {
  check_line(
    shape_list,
    each(
      "GB28NWBK60161331926819, GB29NWBK60161331926819Z, gb29nwbk60161331926819",
      "GB29 NWBK60161331926819, GB29NWBK 6016 1331 9268 19, GB29 NWBK 6016 1331 926819",
      "GB29-NWBK-6016-1331-9268-19, GB29  NWBK 6016 1331 9268 19, GB29 NWBK 6016 1331 926 819",
      // These pass the check, but have 14 and 35 characters.
      "NO53ABC9876ABC, NO53 ABC9 876A BC, NO40ABC9876ABC9876ABC9876ABC9876ABC",
      "NO40 ABC9 876A BC98 76AB C987 6ABC 9876 ABC",
    ),
  )
}

test "the start of an IBAN is held back, and no more than that" {
  held = each("", "G", "GB2", "GB29 ", "GB29 NWBK 6", "GB29NWBK60161331926819")
  shown = each("G2", "GB ", "GB2 ", "GB29  ", "GB29 NW ", "GB29NWBK ", "GB29{"0".repeat(31)}")
  check("iban\n", "{shown},{held}", "{shown},")
  check("iban\n", shown, shown)
}

test "a prefix is masked with the run after it, if that has eight characters" {
  check_line(
    shape_list,
    each(
      "bad jwt «eyJhbGci.eyJzdWIi.c2ln-_x». token=«eyJhbGci.eyJzdWIi.c2ln-_x»",
      `"«sk_live_12345678»" sk_live_abcdefg. keyJar`,
      "k«eyJ-._~+/=a»..., «eyJ.......a», eyJ........, EYJabcdefgh",
    ),
  )
}

test "of two prefixes, the one that begins first only wins if its own run is long enough" {
  list = "prefix ab\nprefix x:abcd\n"
  check_line(list, each("x:«abcd123456»", "x:«abcd1234567».", "«x:abcd12345678»"))
  check(list, "ab1234567x:abcd12345678\n", "«ab1234567x»«x:abcd12345678»\n")
}

test "a token is held back from the start of its prefix until its run ends" {
  check("prefix eyJ\n", "a {each("e", "eyJ", "eyJ1", "eyJ12345678", "eyJ12345678...")}", "a ")
  check("prefix eyJ\n", "a eyj eyJ1 eyJ12345678 ", "a eyj eyJ1 «eyJ12345678» ")
}

// The parts that matches are made of. Many of the ways to join them pass a check.
table Fragment | text: Str {
  card_start   | "4111 1111 "
  card_end     | "1111 1111"
  card         | "378282246310005"
  group        | "4242 "
  hyphenated   | "2200-"
  iban_start   | "GB29 NWBK 6016 "
  iban_end     | "1331 9268 19"
  iban         | "NO9386011117947"
  country      | "BE68"
  capital      | "X"
  digit        | "0"
  digits       | "5678"
  space        | " "
  hyphen       | "-"
  period       | "."
  prefix       | "eyJ"
  long_prefix  | "x:eyJa"
  letters      | "abc"
  field        | "pin="
  quote        | "\""
  newline      | "\n"
}

fn joined(fragments: [Fragment]) -> Text { fragments.map(fragment => fragment.text).join("") }

const old_entries = "field pin\nsecret 11 11\nsecret 4111 1111 1111 1111\nsecret c5\n"

const shape_entries: List<Text> = [
  "digits 4\n", "digits 8-21\n", "card\n", "iban\n", "prefix eyJ\n", "prefix x:eyJa\n",
  "prefix 2200\n",
]

fn list_with(choices: [Bool]) -> Text {
  var list = copy old_entries
  for at, is_chosen in choices {
    if is_chosen { list.add(shape_entries[at]) }
  }

  list
}

test "shapes are masked as the plain version does, however the writes are divided" (
  choices: [Bool; 7],
  fragments: [Fragment; 16],
  size: u8,
) {
  list = each(list_with(choices), list_with([true; 7]))
  expect_as_plain(
    rules_of(list),
    masking_list.parse(list),
    "{joined(fragments)}\n",
    Int(size) % 9 + 1,
  )
}

test "cards of any size and grouping are masked as the plain version does" (
  first: u8,
  digits: [u8; 18],
  joins: [u8; 20],
) {
  (rules, entries) = (rules_of("card\n"), masking_list.parse("card\n"))
  number = (Int(first) % 60 + 15).zero_pad(2) + digits.map(digit => "{digit % 10}").join("")
  var grouped = ""
  for at, digit in number.bytes {
    if at == 4 or (at > 4 and joins[at] % 4 == 1) {
      grouped.add(if joins[at] < 128 { " " } else { "-" })
    }

    grouped.push(digit)
  }

  // One of the ten last digits passes the check.
  for text in [number, grouped] {
    for size in 11..=text.size {
      for last in 0..10 { expect_as_plain(rules, entries, "{text[..size]}{last}\n", 1) }
    }
  }
}

test "IBANs of any size and grouping are masked as the plain version does" {
  (rules, entries) = (rules_of("iban\n"), masking_list.parse("iban\n"))
  account = "0123456789ABCDEFGHIJKLMNOPQRSTUVWXYZ".last_bytes(each(10, 11, 12, 13, 28, 29, 30, 31))
  for check_digits in 0..100 {
    iban = "AZ{check_digits.zero_pad(2)}{account}"
    grouped = iban.bytes.chunks(4).map(group => copy group).join(" ")
    expect_as_plain(rules, entries, concat([iban, ",", grouped, "\n"]), 1)
  }
}

test "every byte has the effect that the plain version says, in each part of a match" {
  (line, text) = each(
    ("digits 4-5\n", "1234"),
    ("card\n", "4222222222222"),
    ("card\n", "3782 822463-10005"),
    ("iban\n", "NO9386011117947"),
    ("iban\n", "NO93 8601 1117 947"),
    ("prefix ey\n", "ey1234567"),
  )

  (rules, entries) = (rules_of(line), masking_list.parse(line))
  for at in 0..=text.size {
    for byte in 0..256 {
      for rest in [text[at..], text[min(at + 1, text.size)..]] {
        expect_as_plain(rules, entries, concat([text[..at], [u8(byte)], rest, "\n"]), 1)
      }
    }
  }
}

test "with shapes, the output so far doesn't depend on the writes, and a newline settles it" (
  choices: [Bool; 7],
  first: [Fragment; 6],
  second: [Fragment; 6],
) {
  rules = rules_of(list_with(choices))
  (line, rest) = (joined(first) + "\n", joined(second))
  expect mask(rules, (line + rest).bytes.chunks(1).list())
    == mask(rules, [line.bytes]) + mask(rules, [rest.bytes])
}

test "the start of a match is hidden along with the rest of its line after a gap" {
  (text, expected) = each(
    ("pay 4111 1111 |x y\nz\n", "pay «4111 1111 x y»\nz\n"),
    ("ref 1234|5 GB29NWBK60161331926819\n", "ref «12345 GB29NWBK60161331926819»\n"),
    ("to GB29 NW|,\n", "to «GB29 NW,»\n"),
    ("jwt eyJab| x\n", "jwt «eyJab x»\n"),
    ("ref 12345678|\n", "ref «12345678»\n"),
    ("pay 4111 1111 |1111 1111\n", "pay «4111111111111111»\n"),
  )

  check_gaps(shape_list, text, expected)
}

// Returns the bytes that show of these parts, which have gaps between them.
fn shown_of(list: Str, parts: [Text]) -> Text {
  var masker = Masker.new(), output = List<u8>()
  for part in parts {
    output.append(masker.feed(rules_of(list), part))
    masker.note_gap()
  }

  output.utf8_lossy().split('[').map(text => text.cut_last(']').1 else text).join("")
}

test "adding a shape never shows anything that was hidden or held back" (
  choices: [Bool; 7],
  parts: [[Fragment; 6]; 2],
) {
  texts = parts.map(part => joined(part[..]))
  list = list_with(choices)
  for count in 1..=2 {
    before = shown_of(list, texts[..count])
    for entry in shape_entries {
      var rest = before.bytes
      for byte in shown_of(list + entry, texts[..count]).bytes {
        expect rest.has(byte)
        rest = rest[rest.find_or_end(byte) + 1..]
      }
    }
  }
}

const tag_list = "field account\ndigits 8\ncard\niban\n"

fn without_tags(text: Str) -> Text {
  parts = text.split_text("[ends:").list()
  parts[0] + parts[1..].map(part => part["1881]".size..]).join("")
}

// Checks a text with --last-four and without it.
fn check_tags(list: Str, text: Str, expected: Str) {
  check(list, text, expected, shows_last_four: true)
  check(list, text, without_tags(expected))
}

test "a card's stand-in is followed by its last four digits, however it's grouped" {
  (text, expected) = each(
    ("card 4012888888881881 declined", "card «4012888888881881»[ends:1881] declined"),
    (
      "4012 8888 8888 1881, 4012-8888-8888-1881, 3782 822463 10005.",
      "«4012888888881881»[ends:1881], «4012888888881881»[ends:1881], «378282246310005»[ends:0005].",
    ),
    ("4000 1234 5678 8 ok", "«4000123456788»[ends:6788] ok"),
    ("4000 12345 6-7 8-8 ok", "«4000123456788»[ends:6788] ok"),
    ("4000 0000 0000 0000 006", "«4000000000000000006»[ends:0006]"),
  )

  check_tags(tag_list, "{text}\n", "{expected}\n")
}

test "only what the card entry finds gets a tag" {
  check_tags(
    tag_list,
    "account=12345678 /accounts/87654321 GB29 NWBK 6016 1331 9268 19, 4012888888881882\n",
    "account=«12345678» /accounts/«87654321» «GB29NWBK60161331926819», 4012888888881882\n",
  )

  check_tags("digits 16\n", "card 4012888888881881\n", "card «4012888888881881»\n")
}

test "a card gets no tag if another entry hides any of its last four digits" {
  (entry, text, expected) = each(
    ("field pan", "pan=4012888888881881", "pan=«4012888888881881»"),
    ("field pan", `pan="4012 8888 8888 1881"`, `pan="«4012888888881881»"`),
    ("line pan", "pan: 4012888888881881 x", "pan: «4012888888881881 x»"),
    ("secret 4012888888881881", "4012888888881881", "«4012888888881881»"),
    ("secret 8 1", "4012 8888 8888 1881", "«4012888888881881»"),
    ("secret 1 pin", "4012888888881881 pin", "«4012888888881881»«1 pin»"),
    ("secret x4012888888881", "x4012888888881881", "«x4012888888881»«4012888888881881»"),
    ("digits 16", "4012888888881881", "«4012888888881881»"),
    ("digits 4", "4000 1234 5678 8", "«4000123456788»"),
    ("prefix 4012", "4012-8888-8888-1881", "«4012888888881881»"),
    ("iban", "GB91 4000 1234 5678 8", "«GB914000123456788»"),
  )

  check_tags("card\n{entry}\n", "{text}\n", "{expected}\n")
}

test "a card keeps its tag if other entries only hide its earlier digits, or what's next to it" {
  (entry, text, expected) = each(
    ("field pan", "pan=4012 8888 8888 1881", "pan=«4012888888881881»[ends:1881]"),
    ("secret x401288888888", "x4012888888881881", "«x401288888888»«4012888888881881»[ends:1881]"),
    ("secret 8888", "4012 8888 8888 1881", "«4012888888881881»[ends:1881]"),
    ("secret ,x", "4012888888881881,x", "«4012888888881881»[ends:1881]«,x»"),
    ("digits 4", "3782 822463 10005", "«378282246310005»[ends:0005]"),
    ("digits 16", "4012 8888 8888 1881", "«4012888888881881»[ends:1881]"),
  )

  check_tags("card\n{entry}\n", "{text}\n", "{expected}\n")
}

test "cards that overlap and end at different places get no tags" {
  check_tags(
    "card\n",
    "4000 0000 0000 4244 1111 1111 1111\n",
    "«4000000000004244»«4244111111111111»\n",
  )
}

test "a card gets no tag if the number after it may be a part of it" {
  (text, expected) = each(
    ("4012 8888 8888 1881 18.50", "«401288888888188118».50"),
    ("4111 1111 1111 1111 003", "«4111111111111111003»"),
    ("5555 5555 5555 4444 02/29", "«5555555555554444»«55555555444402»/29"),
    ("4012 8888 8888 1881 12/29", "«4012888888881881»[ends:1881] 12/29"),
    ("4012888888881881 18.50", "«4012888888881881»[ends:1881] 18.50"),
  )

  check_tags(quoting_list, "{text}\n", "{expected}\n")
}

test "cards that overlap and end at the same place keep their tag" {
  check_tags(quoting_list, "4003 4222 2222 2222 2 ok\n", "«40034222222222222»[ends:2222] ok\n")
}

test "a card keeps its tag after one that has lost its own" {
  check_tags(
    quoting_list,
    "4111 1111 1111 1111 003, 4012 8888 8888 1881\n",
    "«4111111111111111003», «4012888888881881»[ends:1881]\n",
  )
}

test "a tag never spells a secret" {
  check_tags("card\nsecret {each("6788", "88")}\n", "4000 1234 5678 8\n", "«4000123456788»\n")
}

test "a tag waits for as long as its digits may be the start of another value" {
  (text, expected) = each(
    ("pay 4012888888881881", "pay "),
    ("pay 4012888888881881,", "pay «4012888888881881»[ends:1881],"),
    ("pay 4012888888881881 p", "pay «4012888888881881»"),
    ("pay 4012888888881881 pi", "pay «4012888888881881»"),
    ("pay 4012888888881881 pin", "pay «4012888888881881»«81 pin»"),
    ("pay 4012888888881881 paid", "pay «4012888888881881»[ends:1881] paid"),
  )

  check_tags("card\nsecret 81 pin\n", text, expected)
}

test "a card that's hidden because of a gap gets no tag" {
  (text, expected) = each(
    ("pay |4012888888881881\n", "pay «4012888888881881»\n"),
    ("pay 4012 8888 |8888 1881\n", "pay «4012888888881881»\n"),
    ("pay 4012888888881881|\n", "pay «4012888888881881»\n"),
    ("pay 4012888888881881 p|aid\n", "pay «4012888888881881»«81 paid»\n"),
    ("pay 4012888888881881,|x\n", "pay «4012888888881881»[ends:1881],«x»\n"),
    ("|x\n4012888888881881\n", "«x»\n«4012888888881881»[ends:1881]\n"),
  )

  check_gaps("card\nsecret 81 pin\n", text, expected, shows_last_four: true)
}

// The parts of cards, and of the values that can overlap their last digits.
table CardPart | text: Str {
  unbroken     | "4012888888881881"
  grouped      | "4000 1234 5678 8"
  overlapped   | "4000 0000 0000 4244"
  overlapping  | " 1111 1111 1111"
  longer       | " 003"
  group        | "4242 "
  country      | "GB91 "
  field        | "pin="
  quote        | "\""
  letter       | "x"
  space        | " "
  comma        | ","
  newline      | "\n"
}

const neighbors: List<Text> = [
  "field pin\n",
  "secret 1881,x\n",
  "secret x40128888888818\n",
  "secret 0000\n",
  "secret 6788\n",
  "digits 16\n",
  "digits 4\n",
  "iban\n",
  "prefix 4012\n",
  "prefix 8 x\n",
]

// Each neighbor is in about a quarter of the lists, so that most cards keep their tags.
fn list_of_neighbors(choices: [u8]) -> Text {
  var list = "secret other\n"
  for at, choice in choices {
    if choice % 4 == 1 { list.add(neighbors[at]) }
  }

  list
}

fn card_text(parts: [CardPart]) -> Text { parts.map(part => part.text).join("") }

test "cards are tagged as the plain version does, however the writes are divided" (
  choices: [u8; 10],
  parts: [CardPart; 12],
) {
  list = list_of_neighbors(choices) + "card\n"
  text = "{card_text(parts)}\n"
  expect mask(rules_of(list, true), text.bytes.chunks(each(1, 7, text.size)).list()).bytes
    == plain.mask(masking_list.parse(list), text, shows_last_four: true)
}

// This knows which digits are the card, as neither the masker nor the plain version can.
test "whatever numbers are next to a card, it has no tag but its own" (digits: [u8; 26]) {
  (rules, entries) = (rules_of("card\n", true), masking_list.parse("card\n"))
  pool = digits.map(digit => "{digit % 10}").join("")
  start = "4{pool[..each(11, 14, 17)]}"
  card = List
      .filled_by(10, last => "{start}{last}")
      .first_where(number => mask(rules, ["{number}\n".bytes]).contains("["))
    else panic("one passes")
  grouped = card.bytes.chunks(4).map(group => copy group).join(" ").utf8_lossy()

  // One of the ten digits makes a neighbor and some of the card's groups pass the check.
  for digit in 0..10 {
    for text in [
      "{grouped} {pool[18..18 + digits[25] % 6]}{digit}\n",
      "5{pool[20..22]}{digit} {grouped}\n",
    ] {
      output = mask(rules, text.bytes.chunks(1).list())
      expect output.count("[ends:") == output.count("[ends:{card.last_bytes(4)}]")
      expect output.bytes == plain.mask(entries, text, shows_last_four: true)
    }
  }
}

test "a secret that's any part of a card's line takes its tag just when the plain version says" {
  text = "x{each("4012888888881881", "4000 1234 5678 8", "4000-0000-0000-4244 1111 1111 1111")},y\n"
  for start in 0..text.size - 1 {
    for end in start + 1..text.size {
      entries =
        Set.of([Entry { kind: :card, text: "" }, Entry { kind: :secret, text: text[start..end] }])
      expect mask(Rules.new(entries, test_key, true), text.bytes.chunks(1).list()).bytes
        == plain.mask(entries, text, shows_last_four: true)
    }
  }
}

test "after every byte and gap, the output without its tags is the output without the option" (
  choices: [u8; 10],
  texts: [[CardPart; 5]; 3],
) {
  list = list_of_neighbors(choices) + each("card\n", "")
  (tagging, rules) = (rules_of(list, true), rules_of(list))
  var tagger = Masker.new(), masker = Masker.new(), at_once = Masker.new()
  for parts in texts {
    text = card_text(parts)
    var tagged = List<u8>()
    for byte in text.bytes {
      output = tagger.feed(tagging, [byte])
      expect without_tags(output.utf8_lossy()).bytes == masker.feed(rules, [byte])
      expect list.contains("card") or not output.contains("[ends:")
      tagged.extend(output)
    }

    expect at_once.feed(tagging, text) == tagged
    tagger.note_gap()
    masker.note_gap()
    at_once.note_gap()
  }
}

// Returns the digits that show of these parts, in tags or not. The parts have gaps between them.
fn digits_shown(list: Str, parts: [Text]) -> List<u8> {
  rules = rules_of(list, true)
  var masker = Masker.new(), output = List<u8>()
  for part in parts {
    output.append(masker.feed(rules, part))
    masker.note_gap()
  }

  text = "[masked:]{output.utf8_lossy()}"
  text.split_text("[masked:")
    .flat_map(rest => (rest.cut(']').1 else "").bytes.filter(byte => byte.is_digit()))
}

test "with tags too, adding a shape never shows a digit that was hidden or held back" (
  choices: [u8; 10],
  parts: [[CardPart; 6]; 2],
) {
  texts = parts.map(part => card_text(part[..]))
  list = list_of_neighbors(choices) + each("card\n", "")
  for count in 1..=2 {
    before = digits_shown(list, texts[..count])
    for entry in ["card\n", "iban\n", "digits 4-16\n", "prefix 4012\n"] {
      var rest = before[..]
      for digit in digits_shown(list + entry, texts[..count]) {
        expect rest.has(digit)
        rest = rest[rest.find_or_end(digit) + 1..]
      }
    }
  }
}
