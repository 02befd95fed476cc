// A stand-in is a keyed hash of its value. Account numbers are few enough to try them all, so
// without the key a reader could work out what each one hides.
import codec
import sha256

pub const key_size = 32

pub type Key = List<u8> where it.size == key_size

const hash_size = 8

pub type StandIns { keyed: sha256.Hmac }

pub fn StandIns.new(key: Key) -> StandIns { StandIns { keyed: sha256.Hmac.new(key) } }

pub fn StandIns.of(self, value: [u8]) -> Text {
  // Its size says nothing about the value.
  claim result.size == "[masked:0123456789abcdef]".size

  var hash = copy @keyed
  hash.add(value)
  "[masked:{codec.hex(hash.digest().to_send()[..hash_size])}]"
}

// The answer is from Python's hmac module. If it changed, so would every copy.
expect StandIns.new(List.filled(key_size, u8('k'))).of("12345678") == "[masked:843709cc500d082e]"
