// Small helpers for writing English to a terminal.
import unicode/wrapping

const page_width = 80

// As in "Ada", "Ada and Bea" or "Ada, Bea and Cal".
pub fn listed(items: [Text]) -> Text {
  last = items.last() else return ""
  if items.size == 1 { last } else { "{items[..items.size - 1].join(", ")} and {last}" }
}

pub fn capitalized(text: Str) -> Text {
  first = text.first_bytes(1)
  first.upper_ascii() + text[first.size..]
}

// Wraps the text to the page, and indents each line.
pub fn paragraph(text: Str, indent: Size = 0) -> Text {
  wrapping
    .at_spaces(text, F64(page_width - indent), word => F64(word.size))
    .map(line => " ".repeat(indent) + line)
    .join("\n")
}

test "a list reads as English" {
  expect listed(["a"]) == "a" and listed(["a", "b"]) == "a and b"
  expect capitalized(listed(["a", "b", "c"])) == "A, b and c"
}

test "a paragraph fits the page" {
  expect paragraph("la ".repeat(30), 4).lines().map(line => line.size) == [78, 18]
}
