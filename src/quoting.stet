// A reply repeats the messages before it. If their summaries were read again, a "Thanks!" could put
// a canceled meeting back, and a withdrawal in a parent's own words would pass for a consent.

// How many lines after "From:" the "Subject:" of a repeated header may be. Recipients can wrap.
const header_reach = 12

// A quote may name another student, so a line has to stay in its place to end the summary above it.
const quote_marker = "[quoted text]"

// Returns the text without the earlier messages. A forward keeps the one message that it passes on.
pub fn own_text(subject: Str, text: Str) -> Text {
  var lines = List<Str>()
  for line in text.lines() {
    if line.trim().starts_with(">") {
      if lines.last() != quote_marker { lines.push(quote_marker) }
    } else if not line.is_blank() {
      lines.push(line)
    }
  }

  var headers_allowed = if is_forward(subject) { 1 } else { 0 }
  for at in 0..lines.size {
    if not starts_header(lines[at..]) { continue }
    if headers_allowed == 0 { return lines[..at].join("\n") }
    headers_allowed -= 1
  }

  lines.join("\n")
}

fn is_forward(subject: Str) -> Bool { label_of(subject) is "fw" | "fwd" }

// Outlook doesn't mark quoted lines, but puts the earlier message's header above them.
fn starts_header(lines: [Str]) -> Bool {
  if label_of(lines[0]) != "from" { return false }
  for line in lines[1..].first_items(header_reach) {
    label = label_of(line)
    if label == "subject" { return true }
    if label is "from" | "student" { return false }
  }

  false
}

// Returns what's before a colon, in lower case and without the asterisks that mean bold.
fn label_of(line: Str) -> Text {
  (label, some(_)) = line.cut(':') else return ""
  label.trim_chars(ascii_set(" \t*")).lower_ascii()
}
