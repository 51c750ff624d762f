// Lays text out as whole lines that fit a terminal.
import unicode
import unicode/wrapping

const width = 78

pub type Page { pub readonly lines: List<Text> = [] }

pub fn Page.new() -> Page { Page {} }

// Adds a line, or several, without wrapping.
pub fn Page.line(edit self, text: Str) {
  for line in text.lines() { @lines.push(line) }
}

// Leaves one blank line after what's there, however often it's called.
pub fn Page.gap(edit self) {
  if @lines.last() is some(last) and not last.is_empty() { @lines.push("") }
}

// Adds wrapped text, with the prefix before its first line and the rest indented to match.
pub fn Page.item(edit self, prefix: Str, text: Str) {
  indent = " ".repeat(unicode.display_width(prefix))
  rows =
    wrapping.at_spaces(text, F64(width - indent.size), word => F64(unicode.display_width(word)))
  for at, row in rows {
    @lines.push(if at == 0 { "{prefix}{row}" } else { "{indent}{row}" })
  }
}

// The text's own line breaks are only those of the source code, so they're dropped.
pub fn Page.paragraph(edit self, text: Str) {
  @gap()
  @item("", text.replace("\n", " "))
}

pub fn Page.heading(edit self, title: Str) {
  @gap()
  @line("=== {title} ".pad_end(width, '='))
}

// Adds an item with a signed number before it.
pub fn Page.scored(edit self, points: Int, text: Str) {
  sign = if points > 0 { "+" } else { "" }
  @marked("{sign}{points}", text)
}

// Adds an item that tells of a difference in style.
pub fn Page.queried(edit self, text: Str) { @marked("?", text) }

// Adds an item with nothing in the margin.
pub fn Page.unmarked(edit self, text: Str) { @marked("", text) }

// The three kinds of item share this margin, so that they line up.
fn Page.marked(edit self, mark: Str, text: Str) { @item("{mark.pad_start(5)}  ", text) }

// Joins items as in "a, b and c".
pub fn listed(items: [Text], conjunction: Str = "and") -> Text {
  if items.size < 2 { return items.join("") }
  "{items[..items.size - 1].join(", ")} {conjunction} {items[items.size - 1]}"
}

test "long items wrap under their prefix" {
  var page = Page.new()
  page.scored(3, "word ".repeat(15))
  page.gap()
  page.paragraph("Two\nlines.")
  expect page.lines == ["   +3 {" word".repeat(14)}", "       word", "", "Two lines."]
}

test "scored, queried and unmarked items line up" {
  var page = Page.new()
  page.scored(-12, "One")
  page.queried("Two")
  page.unmarked("Three")
  expect page.lines == ["  -12  One", "    ?  Two", "       Three"]
}

expect listed(["a"]) == "a"
expect listed(["a", "b", "c"], "or") == "a, b or c"
