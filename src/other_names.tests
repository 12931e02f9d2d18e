import zone
import extra/mbox
import ./samples { on }
import ./typed_line { Details }

fn screen_for_maya(text: Str) -> Text {
  students = ["Maya Chen (1)", "Maya Chen (2)", "Maya", "Okafor, Ben (AB)", "Zoë O'Neil", "Al", "7"]
  body = students.map(name => "Student: {name}\nMeeting: 3/1/2027\n").join("")
  var load = Caseload.new(on("2026-10-05"), on("2026-10-05"), zone.Zone.new_utc(), Details.empty())
  load.add(mbox.Message { bytes: concat(["Date: 5 Oct 2026 09:00 +0000\n\n", body]) })
  OtherNames(load, load.find("Maya Chen (1)") else panic("she's on file")).screen(text)
}

test "another student's name is withheld, however it's spelled" {
  text = each(
    "Speech, with Ben Okafor",
    "as OKAFOR, Ben's",
    "ben.okafor2015@home.example",
    "OT (zoe\u{308} o’neil)",
    "Maya Chen and Al",
  )
  expect screen_for_maya(text) == "withheld"
}

test "the child's own name isn't, and nor is part of a name or of a word" {
  text = each("maya.chen@home.example", "okafor@school.example", "Functional", "Tier 7", "")
  expect screen_for_maya(text) == text
}
