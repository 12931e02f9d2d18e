// Which spellings stand for one student, or for one type of evaluation, and which only look
// alike.
import text_search
import unicode

// Spellings that match have the same key. Mail programs restyle punctuation as it's typed.
pub fn key(name: Str) -> Text {
  var plain = ""
  for char in name.chars {
    plain.push_char(match char {
      '\u{2018}' | '\u{2019}' | '\u{2bc}' => '\''
      '\u{2010}' | '\u{2011}' | '\u{2013}' => '-'
      else => char
    })
  }

  unicode.name_key(plain)
}

// Returns the runs of letters, without their case or accents. The marks that are left are vowels,
// as in Hindi, so they don't end a word.
pub fn words(text: Str) -> Set<Text> {
  folded = text_search.fold(key(text))
  runs = unicode.split_where(folded, char => {
    not unicode.is_letter(char) and unicode.category(char) is not :nonspacing_mark | :spacing_mark
  })

  Set.of(runs.filter(run => not run.is_empty()).map(run => copy run))
}

// An ID keeps apart two students who share a name. It's empty if none was given.
pub data StudentName { typed: Text, id: Text = "" }

pub fn StudentName.shown(self) -> Text { with_id(@typed, @id) }

pub fn StudentName.key(self) -> Text { key(with_id(first_name_first(@typed), @id)) }

// The words of a name, and the key of its ID, whichever line that was on.
pub data NameParts { words: Set<Text>, id: Text }

pub fn StudentName.parts(self) -> NameParts {
  (name, typed_id) = split_off_id(@typed) else (@typed[..], "")
  NameParts { words: words(name), id: key(if @id.is_empty() { typed_id } else { @id }) }
}

// The words that may name the student. What passes for an ID may have a nickname too, if it has a
// space, as in "Robert Jones (Bobby, grade 3)".
pub fn StudentName.naming_words(self) -> Set<Text> {
  match split_off_id(@typed) {
    some((name, id)) if not id.trim().has(' ') => words(name)
    else => words(@typed)
  }
}

// Whether two students may be one child.
pub fn NameParts.looks_like(self, other: NameParts) -> Bool {
  if @id != "" and other.id != "" { return @id == other.id }
  @words.has_all(other.words) or other.words.has_all(@words)
}

fn with_id(name: Str, id: Str) -> Text {
  if id.is_empty() { name } else { "{name} ({id})" }
}

// Turns "Chen, Maya" into "Maya Chen". A number that's typed as the report shows an ID stays last.
fn first_name_first(typed: Str) -> Text {
  (name, id) = split_off_id(typed) else (typed, "")
  [last, first] = name.split(',').list() else return typed
  with_id("{first.trim()} {last.trim()}".trim(), id)
}

fn split_off_id(typed: Str) -> (Str, Str)? {
  (name, some(id)) = (try typed.strip_suffix(")")).cut_last('(') else return none
  if id.bytes.any(byte => byte.is_digit()) { (name, id) } else { none }
}
