// Most of these file some mail, so that they also check how the caseload uses the names.
import ./page { first_page }
import ./report
import ./sample_mail { email, event_counts, gather, gather_students }
import ./samples

// Which spellings are one student.

test "a name's case and the way its accents are typed don't make another student" {
  caseload = gather_students(["José Ruiz", "JOSE\u{301} Ruiz", "Ana Ruiz"])
  expect event_counts(caseload) == [("José Ruiz", 2), ("Ana Ruiz", 1)]
  expect caseload.doubts.is_empty()
}

test "nor does anything that a mail program swaps in as the name is typed" {
  apostrophe = each("'", "\u{2018}", "\u{2019}", "\u{2bc}")
  hyphen = each("-", "\u{2010}", "\u{2011}", "\u{2013}")
  space = each(" ", "  ", "\u{a0}", " \u{200b}")
  restyled = "Jo{hyphen}Ann{space}D{apostrophe}Arcy"
  caseload = gather_students(["Jo-Ann D'Arcy", restyled, "Jo-Ann Darcy", "JoAnn D'Arcy"])
  expect event_counts(caseload) == [("Jo-Ann D'Arcy", 2), ("Jo-Ann Darcy", 1), ("JoAnn D'Arcy", 1)]
}

const first_names: List<Text> = ["Lee", "Mary Jo", "Margaret (Maya)"]
const last_names: List<Text> = ["Lee", "de la Cruz", "Mary Jo"]
const ids: List<Text> = ["", "7", "A,B"]

type Choice = Int where 0 <= it <= 2
type Layout = first_name_first | comma | tight_comma | loose_comma
data Spelling { first: Choice, last: Choice, id: Choice, layout: Layout }

fn Spelling.name(self) -> Text {
  (first, last) = (first_names[@first], last_names[@last])
  match @layout {
    :first_name_first => "{first} {last}"
    :comma => "{last}, {first}"
    :tight_comma => "{last},{first}".upper_ascii()
    :loose_comma => "{last} , {first}"
  }
}

test "each child has one record, under the first spelling, whichever name comes first" (
  spellings: List<Spelling>,
) {
  var body = "", expected = Map<(Choice, Choice, Choice), (Text, Int)>()
  for spelling in spellings {
    id = ids[spelling.id]
    body += "Student: {spelling.name()}\nStudent ID: {id}\nConsent signed: 10/5/2026\n"
    shown = if id == "" { spelling.name() } else { "{spelling.name()} ({id})" }
    expected.get_or_insert((spelling.first, spelling.last, spelling.id), (shown, 0)).1 += 1
  }

  expect event_counts(gather([email("5 Oct 2026", body)])) == expected.values()
}

fn is_one_student(first: Str, second: Str) -> Bool {
  gather_students([first, second]).students.size == 1
}

test "only one comma swaps a name" {
  expect not is_one_student("Chen, Maya", each("Chen Maya", "Maya, Chen"))
  expect not is_one_student("Chen, Al, Jr.", each("Al, Jr. Chen", "Jr. Chen, Al", "Al Chen"))
}

test "an ID may still be typed as the report shows it" {
  name = each("Ruiz, Ana", "Ana Ruiz")
  expect is_one_student("Ruiz, Ana (8)", "{name}\nStudent ID: 8")
  expect not is_one_student("Ruiz, Ana (8)", each("{name}\nStudent ID: 7", "{name}"))
}

test "a student keeps their first spelling when a Student ID line comes later" {
  expect event_counts(gather_students(["Ana Ruiz (AB)", "RUIZ, Ana\nStudent ID: ab"]))
    == [("Ana Ruiz (AB)", 2)]
}

// Whom `--student` finds.

test "a student is found by any spelling that a Student line would match" {
  caseload = gather_students(["Ben Okafor", "Zoë O'Neil"])
  name = each("Zoë O'Neil", "o’neil, ZOE\u{308}", " Zoë \u{a0}O'Neil ", "*Zo\u{ad}ë O'Neil*")
  expect caseload.find(name)?.name.shown == "Zoë O'Neil"
}

test "and by nothing less" {
  caseload = gather_students(["Maya Chen", "Ana Ruiz\nStudent ID: 8", ","])
  name = each("Maya", "Chen Maya", "Maya Chen (8)", "Ana Ruiz", "8", "", "Maya Chen Student: Al")
  expect caseload.find(name) is none
}

test "a student with an ID is found as the report shows them" {
  (name, id) = (each("Ana Ruiz", "Ruiz, Ana"), each("8", "AB", "8, 9", "8 (new)"))
  caseload = gather_students([name, "{name}\nStudent ID: 7", "{name}\nStudent ID: {id}"])
  shown = "{name} ({id})"
  expect caseload.find(shown.upper_ascii())?.name.shown == shown
  expect caseload.find(name)?.name.shown == name
  expect caseload.find("ruiz, ana (7)")?.name.shown == "{name} (7)"
}

test "a Student line's match wins over another student who's shown the same way" {
  (on_its_line, typed) = ("Ruiz, Ana\nStudent ID: AB", "Ruiz, Ana (AB)")
  caseload = gather_students([on_its_line, typed])
  expect caseload.students.size == 2 and caseload.find(typed)?.name == StudentName(typed)
}

// Who looks alike.

test "an ID with no digit is one, whether or not its Student ID line comes first" {
  (typed, on_its_line) = ("Ana Ruiz (AB)", "Ana Ruiz\nStudent ID: AB")
  (first, second) = each((typed, on_its_line), (on_its_line, typed))
  (other, is_alike) = each(("Anna Ruiz\nStudent ID: ab", true), ("Ana Ruiz\nStudent ID: CD", false))
  caseload = gather_students([first, second, other])
  expect caseload.has_look_alike(caseload.students.values()[0]) == is_alike
}

test "a student who's split by an ID that's given both ways has a look-alike" {
  caseload = gather_students(["Maya Chen (1042)", "Maya Chen (1042)\nStudent ID: 1042"])
  expect caseload.has_look_alike(caseload.students.values()[each(0, 1)])
}

// No two of these are the same word, and each has two spellings.
pub table Word | spelling: Str | respelling: Str {
  jose         | "José"        | "JOSE"
  nunez        | "Núñez"       | "nun\u{303}ez"
  yildiz       | "Yıldız"      | "YILDIZ"
  ann          | "Ann"         | "ann"
  anna         | "Anna"        | "ÁNNA"
  ram          | "राम"         | "राम"
  rima         | "रीमा"        | "रीमा"
  initial      | "J"           | "j"
}

pub table Punctuation | between: Str | end: Str {
  spaces              | " "          | ""
  commas              | ", "         | "."
  hyphens             | "-"          | ""
  apostrophes         | "’"          | ""
  nickname            | " ("         | ")"
}

pub type Words = List<Word> where it.size <= 3
pub data Phrase { words: Words, is_respelled: Bool, punctuation: Punctuation }

pub fn Phrase.text(self) -> Text {
  if @words.is_empty() { return "#1" }
  words = @words.map(word => if @is_respelled { word.respelling } else { word.spelling })
  words.join(@punctuation.between) + @punctuation.end
}

pub table Id | spelling: Str | respelling: Str {
  seven      | "7"           | " 7 "
  lettered   | "Ann8"        | "ANN8"
}

pub data Pupil { name: Phrase, id: Id?, has_id_line: Bool }

pub fn Pupil.lines(self) -> Text {
  id = @id else return "Student: {@name.text()}\n"
  if @has_id_line {
    return "Student: {@name.text()}\nStudent ID: {id.spelling}\n"
  }

  "Student: {@name.text()} ({id.respelling})\n"
}

fn Pupil.is_within(self, other: Pupil) -> Bool {
  @name.words.all(word => other.name.words.has(word))
}

test "a page is an all-clear exactly when no other student looks like the child" (
  child: Pupil,
  other: Pupil,
) {
  body = [child, other].map(pupil => pupil.lines() + "Meeting: 3/1/2027\n").join("")
  load = gather([email("5 Oct 2026", body)])
  look_alike = match (child.id, other.id) {
    (some(one), some(another)) => one == another
    else => child.is_within(other) or other.is_within(child)
  }

  is_split = load.students.size == 2 and look_alike
  written = first_page(load)
  expect written.verdict == if is_split { :unsure } else { :clear }
  expect written.text.ends_with("may be under another name. See the report without --student.\n")
    == is_split
  expect report.write(samples.district(), load, 10).verdict == :clear
}

// Which words may name a student. other_names.tests has what a page does with them.

test "words are runs of letters, without their case or accents" {
  expect words("O’Neil-NÚÑEZ, Zoe\u{308} (8)") == words("o neil nunez zoe")
  expect words("रीमा J.2").keys() == ["रीमा", "j"]
}

test "an ID's letters don't name a student, unless it's on the Student line and has a space" {
  expect StudentName(each("Al (OT7)", "Al ( OT7 )")).naming_words().keys() == ["al"]
  expect StudentName("Al", "PT 8").naming_words().keys() == ["al"]
  expect StudentName("Al (Bud, grade 3)").naming_words().keys() == ["al", "bud", "grade"]
}
