// Text as a clerk sees it. What's pasted from a phone or a spreadsheet often has odd spaces, or
// characters that don't show at all.
import unicode

pub fn looks_blank(text: Str) -> Bool {
  text.is_blank() or text.chars.all(it => it.is_space() or unicode.is_default_ignorable(it))
}

// Two texts have the same key if they differ only in case, in the kind or length of their spaces,
// or in what doesn't show. It's their words in lower case, with one space between each two.
pub fn key_of(text: Str) -> Text {
  // An import compares each waybill with every other, so the usual kind has to be quick.
  if is_plain(text) { return text.lower_ascii() }
  var shown = ""
  for letter in text.chars {
    if not unicode.is_default_ignorable(letter) { shown.push_char(letter) }
  }

  unicode.name_key(unicode.words(shown).join(" "))
}

// Whether it's words of ASCII, with one space between each two.
fn is_plain(text: Str) -> Bool {
  var last: u8 = ' '
  for byte in text.bytes {
    if byte is not ' '..='~' or (byte == ' ' and last == ' ') { return false }
    last = byte
  }

  last != ' '
}

test "no key depends on the case of A to Z, or on which way it was made" (text: Text) {
  expect key_of(text) == key_of(text.upper_ascii())
  expect key_of(text) == key_of("{text}\u{200e}")
}
