// Turns the body of an HTML message into lines of text.
import html

// What's struck out was taken back.
table is_left_out(tag: Str) -> Bool {
  "style" or "script" or "title" or "s" or "strike" or "del" => true
  else => false
}

table separator(tag: Str) -> Str {
  "br" or "p" or "div" or "pre" or "hr" or "blockquote" => "\n"
  "table" or "tr" or "ul" or "ol" or "li"      => "\n"
  "h1" or "h2" or "h3" or "h4" or "h5" or "h6" => "\n"
  "td" or "th"                                 => " "
  else                                         => ""
}

// As in plain text, each line of a quote starts with ">".
pub fn convert(source: Str) -> Text {
  var text = "", left_out_depth = 0, quote_depth = 0, keeps_line_breaks = false
  for token in html.tokenizer(source) {
    piece: Text = match token {
      :start(tag) => {
        if tag.name == "blockquote" { quote_depth += 1 }
        if is_left_out(tag.name) { left_out_depth += 1 }
        if tag.name == "pre" { keeps_line_breaks = true }
        separator(tag.name)
      }
      :end(name) => {
        if name == "blockquote" and quote_depth > 0 { quote_depth -= 1 }
        if is_left_out(name) and left_out_depth > 0 { left_out_depth -= 1 }
        if name == "pre" { keeps_line_breaks = false }
        separator(name)
      }
      :text(_) if left_out_depth > 0 => continue
      :text(words) => if keeps_line_breaks { words } else { words.replace("\n", " ") }
      :comment(_) => continue
    }

    text.add(if quote_depth > 0 { piece.replace("\n", "\n>") } else { piece })
  }

  text
}
