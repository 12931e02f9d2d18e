import ./names { Phrase, Pupil }
import ./page { first_page, form_dates }
import ./sample_mail { email, gather, gather_students }

const students: List<Text> = [
  "Maya Lee Chen (1)",
  "Maya Chen (2)",
  "Okafor, Ben J. (AB)",
  "Zoë O'Neil (OT7)",
  "Al\nStudent ID: PT 8",
  "7",
  "Robert Jones (Bobby, grade 3)",
  "王 芳",
]

fn screen_for_maya(text: Str) -> Text {
  load = gather_students(students)
  OtherNames(load, load.find(students[0]) else panic("she's on file")).screen(text)
}

test "another student's name is withheld, however it's spelled" {
  text = each(
    "Speech, with Ben Okafor",
    "as OKAFOR, Ben's",
    "ben.okafor2015@home.example",
    "OT (zoe\u{308} o’neil)",
    "Maya Chen and Al",
    "Speech, with 王 芳",
  )
  expect screen_for_maya(text) == "withheld"
}

test "so is part of one, a nickname, or a word that the child's own name shares" {
  text = each("okafor@school.example", "with Zoe", "Bobby’s group", "maya.chen@home.example")
  expect screen_for_maya(text) == "withheld"
}

test "a word that's only the child's isn't, and nor is an initial, an ID or part of a word" {
  text = each("Lee's speech", "Form J", "OT", "PT", "Functional", "Tier 7", "")
  expect screen_for_maya(text) == text
}

type Pupils = List<Pupil> where it.size <= 3

test "a page shows a type exactly when it names no other student, even in part" (
  others: Pupils,
  typed: Phrase,
) {
  (label, wording) = each(
    ("Consent signed", "evaluation"),
    ("Evaluation completed", "eligibility decision"),
    ("Found eligible", "IEP"),
  )
  form = "Student: Ann Lee\nEvaluation type: {typed.text()}\n{label}: {each(form_dates)}\n"
  body = form + others.map(other => other.lines() + "Meeting: 3/1/2027\n").join("")
  load = gather([email("5 Oct 2026", body)])

  // An initial only names a student whose name has nothing more.
  is_named = others.any(other => {
    has_only_initials = other.name.words.all(word => word is :initial)
    other.name.words.any(
      word => typed.words.has(word) and (word is not :initial or has_only_initials)
    )
  })

  shown = if is_named { "withheld" } else { typed.text() }
  expect first_page(load).text.contains("  {wording} ({shown}), ")
}
