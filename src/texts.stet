// How texts are told apart.
import codec
import sha256
import unicode

pub fn digest(bytes: [u8]) -> Text { codec.hex(sha256.sha256(bytes)) }

// The name is the text's digest.
pub spec fn is_named(text: [u8], name: Str) -> Bool {
  digest(text) returns _ and digest(text) == name
}

// Documents are duplicates if they differ only in spacing and line breaks. Blank ones, such as
// pictures that had no text to extract, have nothing in common, so each is told apart by its id.
pub fn fingerprint(id: Str, text: Str) -> Text {
  words = unicode.words(text)
  digest(if words.is_empty() { "\n{id}" } else { words.join(" ") })
}

expect fingerprint("a", "settle  at\r\n2M\n") == fingerprint("b", "settle at 2M")
expect fingerprint("a", "owed: -500") != fingerprint("a", "owed: 500")
expect fingerprint("a", "") != fingerprint("b", "")
