// Replaces parts of a file, and keeps the rest.

// Puts `replacement` in place of the bytes from `start` up to `end`.
pub data Edit { start: Size, end: Size, replacement: List<u8> } where start <= end

spec fn growth(change: Edit) -> Int { change.replacement.size - (change.end - change.start) }

// How far the edits before a byte move it.
spec fn shift(edits: [Edit], at: Int) -> Int {
  edits.sum(change => if change.end <= at { growth(change) } else { 0 })
}

spec fn is_untouched(edits: [Edit], at: Int) -> Bool {
  every change in edits { at < change.start or change.end <= at }
}

// Each byte that no edit covers is still there in its place, and only the replacements are new.
pub spec fn keeps_the_rest(original: [u8], edits: [Edit], output: [u8]) -> Bool {
  output.size == original.size + edits.sum(growth) and every at in 0..original.size {
    if is_untouched(edits, at) { output.get(at + shift(edits, at)) == original[at] }
  }
}

// The edits have to be in order, and mustn't overlap.
pub fn apply(original: [u8], edits: [Edit]) -> List<u8> {
  require edits.all(change => change.end <= original.size)
  claim keeps_the_rest(original, edits, result)

  var output = List<u8>(), copied = 0
  for done, change in edits {
    invariant every earlier in edits[..done] { earlier.end <= copied }
    invariant output.size == copied + edits[..done].sum(growth)
    invariant every at in 0..copied {
      if is_untouched(edits[..done], at) {
        output.get(at + shift(edits[..done], at)) == original[at]
      }
    }

    output.extend(original[copied..change.start])
    output.extend(change.replacement)
    copied = change.end
  }

  output.extend(original[copied..])
  output
}

test "edits replace, insert and remove" {
  edits = [
    Edit { start: 1, end: 2, replacement: copy "BB".bytes },
    Edit { start: 2, end: 2, replacement: copy "+".bytes },
    Edit { start: 3, end: 5, replacement: [] },
  ]

  expect apply("abcdef", edits) == "aBB+cf".bytes
}
