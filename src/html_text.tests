fn converted(source: Str) -> Converted { convert(source, Details.empty()) }

fn lines_of(source: Str) -> List<Text> {
  converted(source).text
    .lines()
    .map(line => line.words().list().join(" "))
    .filter(line => line != "")
}

test "each way to lay out a summary" {
  source = each(
    "<p><b>Student:</b> Jos&eacute;\r\nRuiz</p><p>Meeting: 1/20/<span>2027</span></p>",
    "Student: José Ruiz<BR>Meeting: 1/20/2027<!-- a comment -->",
    "<table><tr><th>Student:<td>José Ruiz<tr><th>Meeting:<td>1/20/2027</table>",
    "<style>p \{ margin: 0 }</style><pre>Student: José Ruiz\nMeeting: 1/20/2027</pre>",
    "</s><div>Student: José Ruiz</div>Meeting: <s>1/19/2027</s> 1/20/2027",
  )
  expect lines_of(source) == ["Student: José Ruiz", "Meeting: 1/20/2027"]
}

test "quotes are marked, however deep" {
  expect lines_of("a<blockquote>b<blockquote>c</blockquote>d</blockquote>e")
    == ["a", ">b", ">c", ">d", "e"]
}

test "each block is a line of its own" {
  tag = each("p", "div", "li", "tr", "h1", "h2", "h3", "h4", "h5", "h6")
  expect lines_of("a<{tag}>b</{tag}>c") == ["a", "b", "c"]
}

test "what's struck out, or isn't shown, is left out" {
  tag = each("s", "strike", "del", "style", "script", "title")
  expect lines_of("a<{tag}>b</{tag}>c") == ["ac"]
}

test "what's left out and never closed may have taken too much" {
  expect converted(
    "a<{each("s", "style", "li style='text-decoration: line-through'")}>b"
  ).is_unfinished
  expect not converted("a<s>b</s><br style='text-decoration: line-through'>c").is_unfinished
}
