// A reply repeats the messages before it. If their summaries were read again, a "Thanks!" could put
// a canceled meeting back, and a withdrawal in a parent's own words would pass for a consent.
import ./typed_line { Details, Omission }

// How many lines after "From:" the "Subject:" of a repeated header may be. Recipients can wrap.
const header_reach = 12

// `set_aside` has the lines that aren't counted, but may be news. What a reply surely quotes isn't
// there, since it repeats mail that the coordinator already has.
pub data Body { own: Text, set_aside: List<Text> = [] }

// Separates the sender's text from the earlier messages. A forward keeps the one message that it
// passes on.
pub fn split(subject: Str, text: Str, details: Details) -> Body {
  purpose = purpose_of(subject)
  lines = text.lines().filter(line => not line.is_blank())
  header_start = earlier_message_start(lines, purpose)
  own_end = unmarked_quote_start(lines[..header_start], purpose, details)
  marker = Omission.quote.marker
  var own = List<Str>(), set_aside = List<Text>()
  for at, line in lines {
    is_quoted = at >= header_start or is_marked(line)
    if at < own_end and not is_quoted {
      own.push(line)
      continue
    }

    if at < own_end and own.last() != marker { own.push(marker) }
    if is_quoted and purpose is :reply { continue }
    set_aside.push(line.trim_chars(ascii_set("> \t")))
  }

  Body { own: own.join("\n"), set_aside }
}

type Purpose = reply | forward | new

// A mail server may put a tag such as [EXTERNAL] first.
fn purpose_of(subject: Str) -> Purpose {
  match label_of(subject).split(']').last()?.trim() else "" {
    "re" => :reply
    "fw" | "fwd" => :forward
    else => :new
  }
}

fn is_marked(line: Str) -> Bool { line.trim().starts_with(">") }

fn earlier_message_start(lines: [Str], purpose: Purpose) -> Size {
  var headers_allowed = if purpose is :forward { 1 } else { 0 }
  for at in 0..lines.size {
    if not starts_header(lines[at..]) { continue }
    if headers_allowed == 0 { return at }
    headers_allowed -= 1
  }

  lines.size
}

// Some programs only say who wrote the earlier message. The line that does may wrap once.
fn unmarked_quote_start(lines: [Str], purpose: Purpose, details: Details) -> Size {
  for at, line in lines {
    if is_marked(line) or lines[at + 1..].first_items(2).any(is_marked) { continue }
    if line.trim().ends_with("wrote:") or purpose is :reply and names_a_sender(line, details) {
      return at
    }
  }

  lines.size
}

// In any language, a quote opens with an address in angle brackets. A detail may hold one too.
fn names_a_sender(line: Str, details: Details) -> Bool {
  line.split('<').any(piece => piece.cut('>') is (address, some(_)) and address.has('@'))
    and typed_line.read(line, details).may_name_student()
}

// Outlook doesn't mark quoted lines, but puts the earlier message's header above them.
fn starts_header(lines: [Str]) -> Bool {
  if label_of(lines[0]) != "from" { return false }
  for line in lines[1..].first_items(header_reach) {
    label = label_of(line)
    if label == "subject" { return true }
    if label is "from" | "student" { return false }
  }

  false
}

// Returns what's before a colon, in lower case and without the asterisks that mean bold.
fn label_of(line: Str) -> Text {
  (label, some(_)) = line.cut(':') else return ""
  label.trim_chars(ascii_set(" \t*")).lower_ascii()
}
