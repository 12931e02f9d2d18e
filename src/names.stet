// Which spellings stand for one student, or for one type of evaluation.
import unicode

// Spellings that match have the same key. Mail programs restyle punctuation as it's typed.
pub fn key(name: Str) -> Text {
  var plain = ""
  for char in name.chars {
    plain.push_char(match char {
      '\u{2018}' | '\u{2019}' | '\u{2bc}' => '\''
      '\u{2010}' | '\u{2011}' | '\u{2013}' => '-'
      else => char
    })
  }

  unicode.name_key(plain)
}

// An ID keeps apart two students who share a name. It's empty if none was given.
pub data StudentName { typed: Text, id: Text = "" }

pub fn StudentName.shown(self) -> Text { with_id(@typed, @id) }

pub fn StudentName.key(self) -> Text { key(with_id(first_name_first(@typed), @id)) }

fn with_id(name: Str, id: Str) -> Text {
  if id.is_empty() { name } else { "{name} ({id})" }
}

// Turns "Chen, Maya" into "Maya Chen". A number that's typed as the report shows an ID stays last.
fn first_name_first(typed: Str) -> Text {
  (name, id) = split_off_id(typed) else (typed, "")
  [last, first] = name.split(',').list() else return typed
  with_id("{first.trim()} {last.trim()}".trim(), id)
}

fn split_off_id(typed: Str) -> (Str, Str)? {
  (name, some(id)) = (try typed.strip_suffix(")")).cut_last('(') else return none
  if id.bytes.any(byte => byte.is_digit()) { (name, id) } else { none }
}
