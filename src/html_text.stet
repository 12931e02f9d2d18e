// Turns the body of an HTML message into lines of text.
import html

// A blockquote holds an earlier message, and what's struck out was taken back.
table is_left_out(tag: Str) -> Bool {
  "style" or "script" or "title" or "blockquote" or "s" or "strike" or "del" => true
  else => false
}

table separator(tag: Str) -> Str {
  "br" or "p" or "div" or "pre" or "hr" or "blockquote" => "\n"
  "table" or "tr" or "ul" or "ol" or "li"      => "\n"
  "h1" or "h2" or "h3" or "h4" or "h5" or "h6" => "\n"
  "td" or "th"                                 => " "
  else                                         => ""
}

pub fn convert(source: Str) -> Text {
  var text = "", left_out_depth = 0, keeps_line_breaks = false
  for token in html.tokenizer(source) {
    match token {
      :start(tag) => {
        // As in plain text, this line shows that there was a quote.
        if tag.name == "blockquote" and left_out_depth == 0 { text.add("\n>") }
        if is_left_out(tag.name) { left_out_depth += 1 }
        if tag.name == "pre" { keeps_line_breaks = true }
        text.add(separator(tag.name))
      }
      :end(name) => {
        if is_left_out(name) and left_out_depth > 0 { left_out_depth -= 1 }
        if name == "pre" { keeps_line_breaks = false }
        text.add(separator(name))
      }
      :text(words) => if left_out_depth == 0 {
        text.add(if keeps_line_breaks { words } else { words.replace("\n", " ") })
      }
      :comment(_) => {}
    }
  }

  text
}
