// Edits to a script's text. Each touches only a few tokens, so that the edits for different lists
// can all be made, even within one expression.

pub data Edit {
  file: Size,
  start: Size,
  end: Size,
  text: Text,
  order: Int,  // which of the insertions at one offset comes first
}

pub fn sorted(edits: [Edit]) -> List<Edit> {
  edits.sorted_by(each => (each.file, each.start, each.end, each.order))
}

// Returns the source from `start` to `end`, with the edits made. They have to lie within that, and
// mustn't overlap.
pub fn apply(source: Str, edits: [Edit], start: Size, end: Size) -> Text {
  var edited = "", at = start
  for each in sorted(edits) {
    edited.add(source[at..each.start])
    edited.add(each.text)
    at = each.end
  }

  edited + source[at..end]
}

test "edits are made by position, and insertions at one offset by their order" {
  edits = [
    Edit { file: 0, start: 6, end: 6, text: ")", order: 0 },
    Edit { file: 0, start: 4, end: 5, text: "\{", order: 0 },
    Edit { file: 0, start: 4, end: 4, text: "(", order: 2 },
    Edit { file: 0, start: 5, end: 6, text: "}", order: 0 },
    Edit { file: 0, start: 4, end: 4, text: "f", order: 1 },
  ]
  expect apply("x = []\ny", edits, 0, 6) == "x = f(\{})"
}
