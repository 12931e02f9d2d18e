// Which spellings stand for one student, or for one type of evaluation, and which only look
// alike.
import text_search
import unicode

// Spellings that match have the same key. Mail programs restyle punctuation as it's typed.
pub fn key(name: Str) -> Text {
  var plain = ""
  for char in name.chars {
    plain.push_char(match char {
      '\u{2018}' | '\u{2019}' | '\u{2bc}' => '\''
      '\u{2010}' | '\u{2011}' | '\u{2013}' => '-'
      else => char
    })
  }

  unicode.name_key(plain)
}

// Returns the runs of letters, without their case or accents. The marks that are left are vowels,
// as in Hindi, so they don't end a word.
pub fn words(text: Str) -> Set<Text> {
  folded = text_search.fold(key(text))
  runs = unicode.split_where(folded, char => {
    not unicode.is_letter(char) and unicode.category(char) is not :nonspacing_mark | :spacing_mark
  })

  Set.of(runs.filter(run => not run.is_empty()).map(run => copy run))
}

// A student's name, and the ID that keeps apart two who share one. The ID may be on a Student ID
// line, or typed at the end of the Student line. Each is empty if it wasn't given.
pub type StudentName {
  pub readonly shown: Text,  // as the report prints it, such as "Ruiz, Ana (8)"
  pub readonly key: Text,    // the same for each spelling of one student, such as "ana ruiz (8)"
  without_id: Text,          // the Student line, up to any typed ID
  typed_id: Text,
  id_line: Text,
}

// This is the only place where a name is taken apart.
pub fn StudentName.new(student_line: Str, id_line: Str = "") -> StudentName {
  (without_id, typed_id) = split_off_id(student_line) else (student_line, "")

  // "Chen, Maya" is Maya Chen, and a typed ID stays last.
  in_order = match without_id.split(',').list() {
    [last, first] => with_id("{first.trim()} {last.trim()}".trim(), typed_id)
    else => copy student_line
  }

  StudentName {
    shown: with_id(student_line, id_line),
    key: key(with_id(in_order, id_line)),
    without_id,
    typed_id,
    id_line,
  }
}

// Parentheses with no digit are more often a nickname.
fn split_off_id(student_line: Str) -> (Str, Str)? {
  (name, some(id)) = (try student_line.strip_suffix(")")).cut_last('(') else return none
  if id.bytes.any(byte => byte.is_digit()) { (name, id) } else { none }
}

fn with_id(name: Str, id: Str) -> Text {
  if id.is_empty() { name } else { "{name} ({id})" }
}

// Takes in another spelling of the same student. The first one is still shown, but only a Student
// ID line can tell that the letters in "Ana Ruiz (AB)" are an ID.
pub fn StudentName.learn_from(edit self, other: StudentName) {
  if @id_line == "" and other.id_line != "" { self = StudentName { ..other, shown: @shown } }
}

// What's compared to tell who looks alike: the words of a name, and the key of its ID.
pub data Likeness { words: Set<Text>, id: Text }

pub fn StudentName.likeness(self) -> Likeness {
  Likeness { words: words(@without_id), id: key(if @id_line == "" { @typed_id } else { @id_line }) }
}

// Whether two students may be one child.
pub fn Likeness.looks_like(self, other: Likeness) -> Bool {
  if @id != "" and other.id != "" { return @id == other.id }
  @words.has_all(other.words) or other.words.has_all(@words)
}

// The words that may name the student. What passes for an ID may have a nickname too, if it has a
// space, as in "Robert Jones (Bobby, grade 3)".
pub fn StudentName.naming_words(self) -> Set<Text> {
  if @typed_id.trim().has(' ') { words("{@without_id} {@typed_id}") } else { words(@without_id) }
}

// What the claims mean by a name that was read from this Student line.
pub spec fn StudentName.is_from(self, student_line: Str) -> Bool {
  @shown == if @id_line == "" { student_line } else { "{student_line} ({@id_line})" }
}
