// Helpers that the tests of several modules share.
import ./masker { Rules }
import ./masking_list
import ./stand_ins { StandIns }

pub const test_key: stand_ins.Key = List.filled(stand_ins.key_size, u8('k'))

// Replaces each «value» with its stand-in.
pub fn with_stand_ins(pattern: Str) -> Text {
  var text = ""
  for part in pattern.split_text("»") {
    (shown, hidden) = part.cut_text("«")
    text.add(shown)
    if hidden is some(value) { text.add(StandIns.new(test_key).of(value)) }
  }

  text
}

pub fn rules_of(list: Str, shows_last_four: Bool = false) -> Rules {
  Rules.new(masking_list.parse(list), test_key, shows_last_four)
}
