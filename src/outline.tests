fn paths_in(text: Str) -> List<Text> { parse(text).map(keyword => words.path_text(keyword.path)) }

test "indentation gives each keyword its path" {
  step = each("\t", "  ", "    ")
  text = "Props\n{step}Wraps\n{step}{step}Knit\n{step}Bowls\nPoses\n{step}Wraps"
  expect paths_in(text)
    == ["Props", "Props|Wraps", "Props|Wraps|Knit", "Props|Bowls", "Poses", "Poses|Wraps"]
  expect parse(text).map(keyword => keyword.parent) == [none, 0, 1, 0, none, 4]
}

test "comments, blank lines, CR LF and a byte-order mark are passed over" {
  expect paths_in("\u{feff}# Mine\r\nProps \r\n\r\n   #\r\n\t#handmade\r\n")
    == ["Props", "Props|#handmade"]
}

test "synonyms and former names belong to the keyword that they're indented below" {
  text = "Props\n\tWraps\n\t\t\{ cloth }\n\t\tWas: Studio | Cloths\n\twas:Stuff"
  [props, wraps] = parse(text) else panic("there are two keywords")
  expect props.synonyms.is_empty() and props.former_paths.map(words.path_text) == ["Stuff"]
  expect wraps.synonyms == [Word("cloth")]
  expect wraps.former_paths.map(words.path_text) == ["Studio|Cloths"]
}

test "brackets around a whole name make it a heading" {
  text = "[Props]\n\t[old] Crate"
  expect paths_in(text) == ["Props", "Props|[old] Crate"]
  expect parse(text).map(keyword => keyword.is_heading) == [true, false]
}

test "a mistake is reported with its line" {
  expect parse("\tA") fails Mistake(1, Problem.bad_indent)
  expect parse("A\n    B\n  C") fails Mistake(3, Problem.bad_indent)
  expect parse("A\n\tB\n    C") fails Mistake(3, Problem.bad_indent)
  expect parse("A\n\u{a0}B") fails Mistake(2, lines.odd_space)
  expect parse("A\n\twas: B||C") fails Mistake(2, Problem.empty_name)
  expect parse("A\rB") fails Mistake(1, Problem.bad_character)
  expect parse("A|B") fails Mistake(1, Problem.bar_in_name)
  expect parse("A\n\t\{b") fails Mistake(2, Problem.unclosed_synonym)
  expect parse("A\nwas: B") fails Mistake(2, Problem.no_keyword_above)
  expect parse("A\n\{b}") fails Mistake(2, Problem.no_keyword_above)
  expect parse("A\n\t\{b}\n\t\tC") fails Mistake(3, Problem.below_a_note)
  expect parse("A\n\tB\n\n\tb") fails Mistake(4, Problem.duplicate)
}

test "a former name can't be a path that's still in use" {
  former = each("Approved", "print|approved")
  text = "Print\n\tPortfolio only\n\t\twas: {former}\n\tApproved"
  expect parse(text) fails Mistake(3, Problem.still_in_use)

  // Another branch may use the name, and a keyword may change just its capitals.
  expect paths_in("Poses\n\tSwaddled\n\t\twas: Wrap\nProps\n\tWrap\n\t\twas: wrap").size == 4
}

// One keyword of a generated outline. It's at most one level below the one before.
type Node { depth: u8, is_heading: Bool, has_synonym: Bool, has_former: Bool, has_comment: Bool }

test "a generated outline reads back as its keywords" (nodes: List<Node>) {
  step = each("\t", "   ")
  var text = "", expected = List<Keyword>(), above = List<Size>()
  for id, node in nodes {
    above.truncate(Int(node.depth) % (above.size + 1))
    indent = step.repeat(above.size)
    path = (above[..] + [id]).map(at => Word("Name {at}"))
    var keyword = Keyword { path, parent: above.last(), is_heading: node.is_heading }
    text.add(if node.is_heading { "{indent}[Name {id}]\n" } else { "{indent}Name {id}\n" })
    if node.has_comment { text.add("# Name {id}\n\n") }
    if node.has_synonym {
      text.add("{indent}{step}\{Other {id}}\n")
      keyword.synonyms.push(Word("Other {id}"))
    }

    if node.has_former {
      text.add("{indent}{step}was: Old|Name {id}\n{indent}{step}was: Old {id}\n")
      keyword.former_paths = [[Word("Old"), Word("Name {id}")], [Word("Old {id}")]]
    }

    expected.push(keyword)
    above.push(id)
  }

  expect parse(text) == expected
}

test "a second byte-order mark isn't part of the first keyword" {
  expect paths_in("\u{feff}\u{feff}Props") == ["Props"]
}
