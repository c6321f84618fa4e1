import ./lines { Mistake }
import ./samples { Name, joined, studio }

// Every place exists but `missing`, and is where it says.
fn parsed(text: Str) -> Answers {
  parse(text, vocabulary.parse(studio), place => {
    if place == "missing" { fail Problem.no_such_place }
    place_at(place)
  })
}

fn line_for(text: Str, sidecar: Str, listed: Str) -> Int? {
  parsed(text).find(place_at(sidecar), listed)?.line_number
}

fn choice_in(answer: Str) -> Choice? { parsed("/\n\t{answer}").find(["a.xmp"], "Wrap")?.choice }

test "an answer is a keyword's whole current path, (drop) or (keep)" {
  expect choice_in("Wrap -> Poses") == Choice.keyword(0)
  expect choice_in("wrap->poses | SWADDLED") == Choice.keyword(2)
  expect choice_in("Wrap -> (Drop)") == Choice.drop
  expect choice_in("Wrap  ->  (keep) ") == Choice.keep
}

test "comments, blank lines, CR LF and a byte-order mark are passed over" {
  text = "\u{feff}# Mine\r\ns \r\n\r\n#\r\n  # Wrap -> (keep)\r\n\t#handmade -> (drop)\r\n"
  expect line_for(text, "s/a.xmp", "#handmade") == 6
  expect line_for(text, "s/a.xmp", "# Wrap") is none
  expect line_for("", "s/a.xmp", "Wrap") is none
}

test "the left side is the whole word or path" {
  text = "s\n  Props | froggy -> (drop)\n  Wrap -> (drop)\n  Props|| -> (drop)"
  expect line_for(text, "s/a.xmp", each("Props|Froggy", " PROPS |Froggy")) == 2
  expect line_for(text, "s/a.xmp", "Props||") == 4
  expect line_for(text, "s/a.xmp", each("Props", "Froggy", "Props|Froggy|Old", "Old|Wrap")) is none
}

test "a place holds all that's below it, and not what only begins like it" {
  text = "s/Smith\n  Wrap -> (drop)"
  expect line_for(text, each("s/Smith/a.xmp", "s/Smith/day 2/a.xmp"), "Wrap") == 2
  expect line_for(text, each("s/Smithson/a.xmp", "s/Smith.xmp", "t/s/Smith/a.xmp"), "Wrap") is none
}

type Short = List<Name> where it.size <= 3

test "the nearest place that answers a word wins" (lines: List<(Short, Name)>, sidecar: Short) {
  var text = "", nearest: (Int, Int)? = none
  for at, (place, word) in Set.of(lines).keys() {
    text.add("/{joined(place, "/")}\n  {word.name} -> (drop)\n")
    if word is :a and sidecar.first_items(place.size) == place {
      nearest = max(nearest else (0, 0), (place.size, 2 * at + 2))
    }
  }

  expect line_for(text, joined(sidecar, "/"), "a") == nearest.map(found => found.1)
}

test "the first mistake is reported with its line" {
  (text, line_number, problem) = each(
    ("# None yet\n  Wrap -> (drop)", 2, Problem.no_place_above),
    ("s\n  Wrap > (drop)", 2, Problem.no_arrow),
    ("s\n  -> (drop)", 2, Problem.empty_side),
    ("s\n  Wrap -> ", 2, Problem.empty_side),
    ("s\n\nmissing", 3, Problem.no_such_place),
    ("s\n  Wrap -> (drop)\n  wrap -> (drop)", 3, Problem.duplicate),
    ("s\n  A|B -> (drop)\nt\n  A|B -> (drop)\ns/\n  a | b -> (keep)", 6, Problem.duplicate),
  )

  expect parsed("{text}\nmissing\n  Wrap") fails Mistake(line_number, problem)
}

test "an answer can't be indented with an odd space" {
  expect parsed("s\n\u{a0}Wrap -> (drop)\nmissing\n  Wrap") fails Mistake(2, lines.odd_space)
}

test "a former path, a synonym or part of a path is no answer" {
  right = each(
    "Newborn|Posing",
    "Poses|Wrap",
    "bundled",
    "Poses|bundled",
    "Froggy",
    "Poses|Taco",
    "Poses|",
    "drop",
    "Poses -> (drop)",
  )

  expect choice_in("Wrap -> {right}") fails Mistake(2, Problem.bad_choice)
}
