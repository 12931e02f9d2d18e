// Turns the body of an HTML message into lines of text.
import html
import html/appearance { StyleSheet }
import ./typed_line { Details, Omission }

// `is_unfinished` means that something that's left out was never closed, and so may have taken more
// than was meant.
pub data Converted { text: Text, has_struck_text: Bool = false, is_unfinished: Bool = false }

table separator(tag: Str) -> Str {
  "br" or "p" or "div" or "pre" or "hr" or "blockquote" => "\n"
  "table" or "tr" or "ul" or "ol" or "li"      => "\n"
  "h1" or "h2" or "h3" or "h4" or "h5" or "h6" => "\n"
  "td" or "th"                                 => " "
  else                                         => ""
}

fn is_struck(tag: html.Tag, sheet: StyleSheet) -> Bool {
  if tag.name is "s" | "strike" | "del" { return true }
  from_sheet = sheet.style_for(tag.name, tag.get("class") else "")
  not html.is_void(tag.name)
    and appearance.read_style(tag.get("style") else "", none, from_sheet).is_struck
}

// As in plain text, each line of a quote starts with ">". What's struck out was taken back.
pub fn convert(source: Str, details: Details) -> Converted {
  var shown = "", unstruck = "", quote_depth = 0, keeps_line_breaks = false
  var sheet = StyleSheet.new()
  var unshown: Text? = none          // the open style, script or title
  var strike = "", strike_depth = 0  // the outermost struck tag, and how many such tags are open
  for token in html.tokenizer(source) {
    piece: Text = match token {
      :start(tag) => {
        if tag.name == "blockquote" { quote_depth += 1 }
        if tag.name == "pre" { keeps_line_breaks = true }
        if tag.name is "style" | "script" | "title" { unshown = tag.name }
        if strike_depth == 0 and is_struck(tag, sheet) {
          (strike, strike_depth) = (tag.name, 1)
        } else if strike_depth > 0 and tag.name == strike {
          strike_depth += 1
        }

        separator(tag.name)
      }
      :end(name) => {
        if name == "blockquote" and quote_depth > 0 { quote_depth -= 1 }
        if name == "pre" { keeps_line_breaks = false }
        if name == unshown { unshown = none }
        if name == strike and strike_depth > 0 { strike_depth -= 1 }
        separator(name)
      }
      :text(css) if unshown is not none => {
        if unshown == "style" { sheet.add(css) }
        continue
      }
      :text(words) => if keeps_line_breaks { words } else { words.replace("\n", " ") }
      :comment(_) => continue
    }

    line_break = if quote_depth > 0 { "\n>" } else { "\n" }
    lines = piece.replace("\n", line_break)
    is_taken_back = strike_depth > 0 and token is :text(_)
    shown.add(lines)
    unstruck.add(if is_taken_back { line_break.repeat(piece.count("\n")) } else { lines })
  }

  has_struck_text = shown != unstruck
  Converted {
    text: if has_struck_text { mark_struck_names(shown, unstruck, details) } else { unstruck },
    has_struck_text,
    is_unfinished: strike_depth > 0 or unshown is not none,
  }
}

// A struck line that may name another student still has to end the summary above it. The two texts
// have the same number of lines.
fn mark_struck_names(shown: Str, unstruck: Str, details: Details) -> Text {
  var lines = unstruck.split('\n').list()
  for at, typed in shown.split('\n').list() {
    if typed_line.has_words(lines[at]) or lines[at].starts_with(">") { continue }
    line = typed_line.read(typed, details)
    if line.may_name_student() or line.label() is some(:student) {
      lines[at] = Omission.struck.marker
    }
  }

  lines.join("\n")
}
