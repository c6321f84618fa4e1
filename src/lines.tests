type Refused { message: Text }

Refused is Shown {
  fn text(self) -> Text { @message }
}

// Every line is accepted but one that says `bad`.
fn lines_in(text: Str) -> List<Line> {
  var seen = List<Line>()
  read(text, line => {
    if line.content == "bad" { fail Refused { message: "it's bad" } }
    seen.push(line)
  })

  seen
}

test "a line keeps its number and indentation, past comments and a byte-order mark" {
  expect lines_in("\u{feff}a \r\n\n  # b\n#\n \t#c d\n") == [
    Line { number: 1, indent: "", content: "a" },
    Line { number: 5, indent: " \t", content: "#c d" },
  ]
}

test "the first mistake wins, whoever finds it" {
  expect lines_in("a\nbad\n\u{a0}b") fails Mistake { line_number: 2, message: "it's bad" }
  expect lines_in("a\n\u{a0}b\nbad") fails Mistake { line_number: 2, message: odd_space }
}
