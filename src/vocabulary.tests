import ./samples { studio }

fn Vocabulary.listed(self, ids: [Id]) -> Text {
  ids.map(id => words.path_text(@keywords[id].path)).join(", ")
}

fn placed(path: Str, text: Str = studio) -> Text {
  vocabulary = parse(text)
  match vocabulary.place(words.split_path(path)) {
    :found(id, rest) => words.path_text(vocabulary.keywords[id].path + rest)
    :ambiguous(ids) => "ambiguous: {vocabulary.listed(ids)}"
    :leftover(id) => "leftover: {vocabulary.listed([id])}"
    :stray(ids) => "stray: {vocabulary.listed(ids)}"
    :unknown => "unknown"
  }
}

test "a word fits by a name, a synonym or a former name" {
  vocabulary = parse(studio)
  expect vocabulary.listed(vocabulary.fits(Word("FROGGY"))) == "Poses|Froggy"
  expect vocabulary.listed(vocabulary.fits(Word("bundled"))) == "Poses|Swaddled"
  expect vocabulary.listed(vocabulary.fits(Word("Yes"))) == "Permissions|Print allowed"
  expect vocabulary.listed(vocabulary.fits(Word("Wrap"))) == "Poses|Swaddled, Props|Wrap"
  expect vocabulary.fits(Word("Newborn")).is_empty()
}

test "a keyword that goes by one word twice fits it once" {
  expect parse("Wrap\n  \{wrap}\n  was: Old|Wrap").fits(Word("wrap")) == [0]
}

test "a current path means itself, in the vocabulary's spelling" {
  expect placed("props | WRAP") == "Props|Wrap"
  expect placed("Wrap", "Wrap\nProps\n  Wrap") == "Wrap"
  expect placed("Props|Blanket", "Props\n  Wrap\n    \{blanket}\n  Blanket") == "Props|Blanket"
}

test "a renamed or moved parent takes its children along" {
  expect placed("Stuff|Wrap|Knit") == "Props|Wrap|Knit"
  expect placed("Newborn|Posing|Wrap") == "Poses|Swaddled"
  expect placed("Containers|Basket|Wicker") == "Props|Baskets|Wicker"
  expect placed("Clients|Okafor|2026") == "People|Families|Okafor|2026"
}

test "a path of one word is a bare keyword" {
  expect placed("Wicker") == "Props|Baskets|Wicker"
  expect placed("Wrap") == "ambiguous: Poses|Swaddled, Props|Wrap"
  expect placed("Wrap", "Cloth\n  \{wrap}\nProps\n  Wrap") == "ambiguous: Cloth, Props|Wrap"
}

test "the end of a former path needs the rest of it, or to be one of the keyword's names" {
  expect placed("Yes") == "leftover: Permissions|Print allowed"
  expect placed("Permissions|Yes") == "stray: Permissions|Print allowed"
  expect placed("Posing") == "leftover: Poses"
  expect placed("Posing|Froggy") == "stray: Poses|Froggy"
  expect placed("Posing|Taco") == "stray: Poses"

  text = "Props\n  Baskets\n    was: Old|Basket\n    was: Old|Baskets\n"
  expect placed("Baskets", text) == "Props|Baskets"
  expect placed("Basket", text + each("    \{basket}", "    was: BASKET")) == "Props|Baskets"
}

test "the end of a former path is no rival to a name in a longer path" {
  text = "Props\n  was: Stuff\n  Bowl\n  Dish\n    was: Old|Bowl\n    was: Old|Stuff"
  expect placed("Stuff|Bowl", text) == "Props|Bowl"
  expect placed("Stuff|Blue", text) == "Props|Blue"
  expect placed("Stuff", text) == "ambiguous: Props, Props|Dish"
}

test "an old parent is a leftover unless every former path leads it to the same keyword" {
  text = "Props\n  was: Stuff\n  Hats\n    \{caps}\n  Bonnet\n"
  expect placed("Hats", text + "    was: Stuff|Hats|Frilly") == "Props|Hats"
  expect placed("Caps", text + "    was: Stuff|Caps|Frilly") == "Props|Hats"
  expect placed("Caps", text + "    was: Old|CAPS|Frilly") == "leftover: Props|Hats"
  expect placed("Hats", text + "    was: Old|Caps|Frilly") == "Props|Hats"

  stray = each("Hats|Frilly", "Old|Hats|Frilly", "Props|Hats|Hats|Frilly")
  expect placed("Hats", text + "    was: Stuff|Hats|Lace\n    was: {stray}")
    == "leftover: Props|Hats"
}

test "a `was:` line with the word alone outweighs its being an old parent" {
  text = "Yes\n  was: Release|Print|Yes\nProducts\n  Canvas\n    was: Print"
  expect placed("Print", text) == "Products|Canvas"
}

test "a first word that fits two branches needs a later word to settle it" {
  expect placed("Wrap|Blue") == "ambiguous: Poses|Swaddled, Props|Wrap"
  expect placed("Wrap|Knit") == "Props|Wrap|Knit"
}

test "a longer path moves only where the vocabulary says that it went" {
  expect placed("Release|Print|Yes") == "Permissions|Print allowed"
  expect placed("Release|Print|No") == "stray: Permissions|No sharing"
  expect placed("Stuff|Wicker") == "stray: Props|Baskets|Wicker"
  expect placed("Wicker|Brown") == "stray: Props|Baskets|Wicker"
  expect placed("Places|Studio") == "unknown"
  expect placed("") == "unknown"
}

test "a synonym just before unknown words offers its keyword, and no other that it fits" {
  text = "Poses\n  Swaddled\n    \{wrap}\nProps\n  Wrap"
  expect placed("Poses|wrap|Blue|Knit", text) == "stray: Poses|Swaddled"

  shared = "Poses\n  Swaddled\n    \{wrap}\n  Taco\n    \{wrap}"
  expect placed("Poses|wrap|Blue", shared) == "ambiguous: Poses|Swaddled, Poses|Taco"
}

test "a synonym brings unknown words along if a name or a `was:` line leads there too" {
  text = "Poses\n  Swaddled\n    \{wrap}\n    \{swaddled}\n    was: "
  expect placed("Poses|swaddled|Blue", text + "Old") == "Poses|Swaddled|Blue"
  expect placed("Poses|wrap|Blue", text + each("Wrap", "Poses|Wrap")) == "Poses|Swaddled|Blue"
  expect placed("Poses|wrap|Blue", text + "Old|Wrap") == "stray: Poses|Swaddled"
}

test "a path that was split in two is ambiguous, until a child tells the two apart" {
  text = "Hats\n  was: Old|Knits\n  Bonnet\nWraps\n  was: Old|Knits"
  expect placed("Old|Knits", text) == "ambiguous: Hats, Wraps"
  expect placed("Old|Knits|Blue", text) == "ambiguous: Hats, Wraps"
  expect placed("Old|Knits|Bonnet", text) == "Hats|Bonnet"
}

test "a whole former path settles what a renamed parent leaves open" {
  text = "Props\n  was: Stuff\n  Basket\n    \{bowl}\n  Bowl\n"
  expect placed("Stuff|Bowl", text) == "ambiguous: Props|Basket, Props|Bowl"
  expect placed("Stuff|Bowl", text + "    was: Stuff|Bowl") == "Props|Bowl"
}

test "a lineage runs from the top down" {
  vocabulary = parse("A\n  B\n  C\n    D")
  expect vocabulary.lineage(words.split_path("a|c|d")) == [0, 2, 3]
  expect vocabulary.lineage(words.split_path("A|D")) == [0]
  expect vocabulary.lineage(words.split_path("C|D")).is_empty()
}
