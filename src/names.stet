// Which spellings stand for one student, or for one type of evaluation.
import unicode

// Spellings that match have the same key. Mail programs restyle punctuation as it's typed.
pub fn key(name: Str) -> Text {
  var plain = ""
  for char in name.chars {
    plain.push_char(match char {
      '\u{2018}' | '\u{2019}' | '\u{2bc}' => '\''
      '\u{2010}' | '\u{2011}' | '\u{2013}' => '-'
      else => char
    })
  }

  unicode.name_key(plain)
}
