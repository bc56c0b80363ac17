// Output, as whole lines that fit a terminal.
import unicode
import unicode/wrapping

const width = 78

pub type Page { pub readonly lines: List<Text> = [] }

pub fn Page.new() -> Page { Page {} }

pub fn Page.say(edit self, text: Str) { @item("", text) }

// Wraps the text, with its later lines indented as far as the label reaches.
pub fn Page.item(edit self, label: Str, text: Str) {
  indent = unicode.display_width(label)
  rows = wrapping.at_spaces(text, F64(width - indent), word => F64(unicode.display_width(word)))
  for at, row in rows {
    @lines.push(if at == 0 { label + row } else { " ".repeat(indent) + row })
  }
}

// Adds a line as it is, however long.
pub fn Page.line(edit self, text: Str) { @lines.push(text) }

// Ends a paragraph, if one is open.
pub fn Page.gap(edit self) {
  if @lines.last() is some(last) and last != "" { @lines.push("") }
}

test "a long item hangs from its label, and gaps don't pile up" {
  var page = Page.new()
  page.gap()
  page.item("  1. ", "word ".repeat(15))
  page.gap()
  page.gap()
  expect page.lines == ["  1." + " word".repeat(14), "     word", ""]
}
