// Replaces parts of a file, and keeps the rest.

// Puts `replacement` in place of the bytes from `start` up to `end`.
pub data Edit { start: Size, end: Size, replacement: List<u8> }

// The edits have to be in order, and mustn't overlap.
pub fn apply(original: [u8], edits: [Edit]) -> List<u8> {
  var output = List<u8>(), copied = 0
  for change in edits {
    output.extend(original[copied..change.start])
    output.extend(change.replacement)
    copied = change.end
  }

  output.extend(original[copied..])
  output
}

test "edits replace, insert and remove" {
  edits = [
    Edit { start: 1, end: 2, replacement: copy "BB".bytes },
    Edit { start: 2, end: 2, replacement: copy "+".bytes },
    Edit { start: 3, end: 5, replacement: [] },
  ]

  expect apply("abcdef", edits) == "aBB+cf".bytes
}
