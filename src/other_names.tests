import zone
import extra/mbox
import ./samples { on }
import ./typed_line { Details }

const students: List<Text> = [
  "Maya Lee Chen (1)",
  "Maya Chen (2)",
  "Okafor, Ben J. (AB)",
  "Zoë O'Neil (OT7)",
  "Al\nStudent ID: PT 8",
  "7",
  "Robert Jones (Bobby, grade 3)",
  "王 芳",
]

fn screen_for_maya(text: Str) -> Text {
  body = students.map(name => "Student: {name}\nMeeting: 3/1/2027\n").join("")
  var load = Caseload.new(on("2026-10-05"), on("2026-10-05"), zone.Zone.new_utc(), Details.empty())
  load.add(mbox.Message { bytes: concat(["Date: 5 Oct 2026 09:00 +0000\n\n", body]) })
  OtherNames(load, load.find(students[0]) else panic("she's on file")).screen(text)
}

test "another student's name is withheld, however it's spelled" {
  text = each(
    "Speech, with Ben Okafor",
    "as OKAFOR, Ben's",
    "ben.okafor2015@home.example",
    "OT (zoe\u{308} o’neil)",
    "Maya Chen and Al",
    "Speech, with 王 芳",
  )
  expect screen_for_maya(text) == "withheld"
}

test "so is part of one, a nickname, or a word that the child's own name shares" {
  text = each("okafor@school.example", "with Zoe", "Bobby’s group", "maya.chen@home.example")
  expect screen_for_maya(text) == "withheld"
}

test "a word that's only the child's isn't, and nor is an initial, an ID or part of a word" {
  text = each("Lee's speech", "Form J", "OT", "PT", "Functional", "Tier 7", "")
  expect screen_for_maya(text) == text
}
