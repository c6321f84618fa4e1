import ./samples { Line, Name, Names, gallery, joined, studio, tree_text }

// Both lists are written with commas between their items.
type Photo { paths: Text = "", flat: Text = "" }

fn items(list: Str) -> List<Str> {
  if list.is_empty() { [] } else { list.split_text(", ").list() }
}

fn Photo.words(self) -> List<Word> { items(@flat).map(word => Word(word)) }

fn Photo.plan(self, text: Str = studio) -> Plan {
  Plan(vocabulary.parse(text), items(@paths).map(words.split_path), @words())
}

fn Photo.updated(self, text: Str = studio) -> Photo {
  plan = @plan(text)
  Photo {
    paths: plan.paths.map(words.path_text).join(", "),
    flat: plan.flat_list(@words()).map(word => word.text).join(", "),
  }
}

fn Photo.asked(self) -> List<(Doubt, Text)> {
  @plan().questions.map(question => (question.doubt, question.text))
}

test "a moved path takes its flat words along" {
  expect Photo { paths: "Newborn|Posing|Wrap", flat: "Newborn, Posing, Wrap, sepia" }.updated()
    == Photo { paths: "Poses|Swaddled", flat: "sepia, Poses, Swaddled" }
}

test "an old parent stays while another path needs it" {
  photo = Photo { paths: "Newborn|Posing|Froggy, Newborn|Age", flat: "Newborn, Posing, Froggy" }
  expect photo.updated()
    == Photo { paths: "Poses|Froggy, Newborn|Age", flat: "Newborn, Froggy, Poses" }
}

test "an old name stays while another branch uses it" {
  expect Photo { paths: "Poses|Wrap, Props|Wrap", flat: "Poses, Props, Wrap" }.updated()
    == Photo { paths: "Poses|Swaddled, Props|Wrap", flat: "Poses, Props, Wrap, Swaddled" }
}

test "paths that merge are listed once, in the vocabulary's spelling" {
  expect Photo { paths: "Stuff|Wrap, props|wrap", flat: "wrap, WRAP" }.updated()
    == Photo { paths: "Props|Wrap", flat: "Wrap, Props" }
}

test "a bare word that fits one keyword gets its path" {
  expect Photo { flat: "Props, wicker, Basket" }.updated()
    == Photo { paths: "Props|Baskets|Wicker", flat: "Props, Wicker, Baskets" }
}

test "a heading is neither added to the flat list nor taken from it" {
  text = "[Props]\n  was: Stuff\n  Wrap"
  expect Photo { paths: "Stuff|Wrap", flat: "Stuff, Wrap" }.updated(text)
    == Photo { paths: "Props|Wrap", flat: "Wrap" }
  expect Photo { flat: "Props, Wrap" }.updated(text)
    == Photo { paths: "Props|Wrap", flat: "Props, Wrap" }
}

test "a synonym finds its keyword, and stays" {
  expect Photo { flat: "bundled" }.updated()
    == Photo { paths: "Poses|Swaddled", flat: "bundled, Poses, Swaddled" }
}

const synonyms = """
  Permissions
    Print allowed
      \{printable}
      was: Release
    Portfolio only
      was: Permissions|Print allowed|Portfolio
      was: Release|Portfolio
    Expired
  """

test "an old parent's synonym goes with it, and doesn't bring it back" {
  photo = each(
    Photo {
      paths: "Permissions|Print allowed|Portfolio",
      flat: "Permissions, Print allowed, printable, Portfolio",
    },
    Photo { paths: "Release|Portfolio", flat: "Release, printable, Portfolio" },
  )

  expect photo.updated(synonyms)
    == Photo { paths: "Permissions|Portfolio only", flat: "Permissions, Portfolio only" }
}

test "an old parent's synonym that fits another keyword too stays, and is asked about" {
  text = synonyms + "\nProducts\n  Printable"
  photo = Photo { paths: "Release|Portfolio", flat: "printable" }
  expect photo.updated(text)
    == Photo { paths: "Permissions|Portfolio only", flat: "printable, Permissions, Portfolio only" }
  expect photo.plan(text).questions.map(question => question.text) == ["printable"]
}

test "a synonym on another branch isn't taken for an old parent's" {
  expect Photo { paths: "Wrap|Knit", flat: "bundled" }.updated().paths
    == "Props|Wrap|Knit, Poses|Swaddled"
}

test "a parent's synonym waits with a path that's left for review" {
  photo = Photo { paths: "Release|Expired", flat: "Release, printable, Expired" }
  expect photo.updated(synonyms) == photo
}

test "a synonym waits with a path of one word only if that fits just its keyword" {
  text = "Print allowed\n  \{printable}\n  was: Release|Print|Yes\n"
  photo = Photo { paths: "Yes", flat: "Yes, printable" }
  expect photo.updated(text) == photo
  expect photo.updated(text + "  was: Yes\nWeb allowed\n  was: Release|Web|Yes").paths
    == "Yes, Print allowed"
}

test "a bare word that fits two branches is left and asked about, whatever else the photo has" {
  photo = each(
    Photo { flat: "Wrap" },
    Photo { paths: "Props", flat: "Props, Wrap" },
    Photo { paths: "Poses|Swaddled", flat: "Poses, Swaddled, Wrap" },
  )

  expect photo.updated() == photo
  expect photo.asked() == [(Doubt.ambiguous_word, "Wrap")]
}

test "the end of a former path is left and asked about, whatever else the photo has" {
  photo = each(
    Photo { flat: "Release, Web, Yes" },
    Photo { flat: "Release, Print, Yes" },
    Photo { paths: "Yes", flat: "Yes" },
    Photo { paths: "Permissions|Print allowed", flat: "Permissions, Print allowed, Yes" },
  )

  expect photo.updated() == photo
  expect photo.plan().questions.map(question => question.text) == ["Yes"]
}

test "a top-level keyword that was a parent elsewhere means itself only as a path" {
  text = "Print\nAllowed\n  was: Release|Print|Yes"
  flat = Photo { flat: "print" }
  expect flat.updated(text) == flat
  expect flat.plan(text).questions.map(question => question.doubt) == [Doubt.leftover_word]

  tagged = Photo { paths: "print", flat: "print" }
  expect tagged.updated(text) == Photo { paths: "Print", flat: "Print" }
  expect tagged.plan(text).questions.is_empty()
}

test "an old parent's synonym isn't bare, so it goes even if it could be a leftover" {
  text = synonyms + "\n    was: Old|Printable|Lapsed"
  photo = Photo { paths: "Release|Portfolio", flat: "printable" }
  expect photo.updated(text)
    == Photo { paths: "Permissions|Portfolio only", flat: "Permissions, Portfolio only" }
  expect photo.plan(text).questions.is_empty()
  expect Photo { flat: "printable" }.updated(text) == Photo { flat: "printable" }
}

test "a word that a path accounts for isn't bare" {
  photo = each(Photo { paths: "Props|Wrap", flat: "Wrap" }, Photo { flat: "Wrap, Knit" })
  expect photo.asked().is_empty()
}

test "a doubtful path is left with its flat words" {
  photo = Photo { paths: "Release|Print|No, Wrap", flat: "Release, Print, No, Wrap" }
  expect photo.updated() == photo
  expect photo.asked() == [(Doubt.stray_path, "Release|Print|No"), (Doubt.ambiguous_path, "Wrap")]
}

test "the keywords that a doubtful path runs through are in the flat list too" {
  expect Photo { paths: "Props|Froggy", flat: "Froggy" }.updated()
    == Photo { paths: "Props|Froggy", flat: "Froggy, Props" }
  expect Photo { paths: "Props|Froggy", flat: "Stuff" }.updated()
    == Photo { paths: "Props|Froggy", flat: "Props" }
  text = "Props\n  Basket\n    \{bowl}\n  Dish\n    \{bowl}"
  expect Photo { paths: "Props|Bowl" }.updated(text) == Photo { paths: "Props|Bowl", flat: "Props" }
}

test "what the vocabulary doesn't have is kept and listed" {
  photo = Photo { paths: "Places|Home, Clients|Okafor", flat: "Home, Clients, Okafor, sepia" }
  expect photo.updated() == Photo {
    paths: "Places|Home, People|Families|Okafor",
    flat: "Home, Okafor, sepia, People, Families",
  }

  expect photo.plan().unknown == ["Places|Home", "People|Families|Okafor", "sepia"]
}

test "a second update changes nothing" (lines: List<Line>, paths: List<Names>, flat: List<Name>) {
  text = tree_text(lines)
  photo = Photo { paths: paths.map(path => joined(path, "|")).join(", "), flat: joined(flat, ", ") }
  once = photo.updated(text)
  expect once.updated(text) == once
  expect Set.of(once.plan(text).questions) == Set.of(photo.plan(text).questions)
}

fn Photo.spare(self, text: Str = gallery) -> Text {
  @plan(text).spare_synonyms(vocabulary.parse(text)).keys().join(", ")
}

test "the synonyms of each keyword that the new paths run through are spare" {
  photo = each(
    Photo { paths: "Poses|Swaddled" },
    Photo { paths: "Newborn|Posing|Wrap|Tight" },
    Photo { flat: "bundled" },
  )

  expect photo.spare() == "positions, bundled, cocoon"
  expect Photo { paths: "Release|Print|Yes" }.spare() == "rights"
}

test "what's left for review counts only for the keywords that it runs through" {
  expect Photo { paths: "Props|Froggy" }.spare() == "accessories"
  expect Photo { paths: "Newborn|Posing|Baskets" }.spare() == ""
  expect Photo { flat: "cocoon" }.spare() == ""
  expect Photo { paths: "Props|Wrap, cocoon" }.spare() == "accessories, cocoon"
}

test "a synonym isn't spare if it names a keyword that's on the photo, or that doesn't share it" {
  text = "Props\n  \{extras}\n  \{PROPS}\nProducts\n  Extras"
  expect Photo { paths: each("Props, Products", "Props, Products|Extras") }.spare(text) == ""

  shared = text + "\n    \{extras}"
  expect Photo { paths: "Props, Products" }.spare(shared) == "extras"
  expect Photo { paths: "Props, Products|Extras" }.spare(shared) == ""
}

test "a synonym isn't spare if it's a parent on one of the photo's paths" {
  expect Photo { paths: "Props|Wrap, Cocoon|Froggy" }.spare() == "accessories"
  text = "Props\n  \{extras}\n[Extras]\n  Album" + each("", "\n  \{extras}")
  expect Photo { paths: "Props, Extras|Album" }.spare(text) == ""
}

// Carries out answers, which have commas between them, and then lets the flat list follow.
fn Photo.answered(self, lines: Str, text: Str = studio) -> Photo {
  tree = vocabulary.parse(text)
  all = answers.parse(".\n  {lines.replace(", ", "\n  ")}", tree, _ => [])
  given = changes_for(@plan(text), all, [])
  answered = Answered(tree, items(@paths).map(words.split_path), @words(), given, Set())
  photo = Photo {
    paths: answered.paths.map(words.path_text).join(", "),
    flat: answered.flat_list(@words()).map(word => word.text).join(", "),
  }

  photo.updated(text)
}

test "an answered path is replaced where it stands, and its words follow" {
  photo = Photo { paths: "Props|Froggy, People", flat: "Props, Froggy, People" }
  expect photo.answered("Props|Froggy -> Poses|Froggy")
    == Photo { paths: "Poses|Froggy, People", flat: "Froggy, People, Poses" }
  expect photo.answered("Props|Froggy -> People") == Photo { paths: "People", flat: "People" }
  expect photo.answered("Props|Froggy -> (keep)") == photo
}

test "a dropped path takes the words and synonyms that no other path needs" {
  photo = Photo {
    paths: "Poses|Swaddled|Taco, Poses|Froggy",
    flat: "Poses, Swaddled, bundled, Taco",
  }

  expect photo.answered("Poses|Swaddled|Taco -> (drop), Taco -> (keep)")
    == Photo { paths: "Poses|Froggy", flat: "Poses, Froggy" }
}

test "an answered flat word brings its keyword's path, as a bare keyword does" {
  expect Photo { flat: "cloth, sepia" }.answered("cloth -> Props|Wrap")
    == Photo { paths: "Props|Wrap", flat: "sepia, Props, Wrap" }
  expect Photo { flat: "cloth, wool" }.answered("cloth -> Props|Wrap, wool -> Props|Wrap|Knit")
    == Photo { paths: "Props|Wrap|Knit", flat: "Props, Wrap, Knit" }
  text = "Props\n  \{extras}\nProducts\n  Extras"
  expect Photo { flat: "extras" }.answered("extras -> Props", text)
    == Photo { paths: "Props", flat: "extras, Props" }
}

test "a flat word's keyword gets its own path if the one through it is dropped" {
  photo = Photo { paths: "Props|Froggy", flat: "Props, gear" }
  expect photo.answered("gear -> Props") == Photo { paths: "Props|Froggy", flat: "Props" }
  expect photo.answered("gear -> Props, Props|Froggy -> (drop)")
    == Photo { paths: "Props", flat: "Props" }
}

test "a dropped word stays where it is if a new path needs it" {
  expect Photo { flat: "Wrap, cloth, sepia" }.answered("Wrap -> (drop), cloth -> Props|Wrap")
    == Photo { paths: "Props|Wrap", flat: "Wrap, sepia, Props" }
}

test "an answer to a path in a flat list leaves the current path alone" {
  photo = Photo { paths: "Poses|Froggy", flat: "Poses, Froggy, Poses|Froggy" }
  expect photo.answered("Poses|Froggy -> (drop)")
    == Photo { paths: "Poses|Froggy", flat: "Poses, Froggy" }
  expect photo.answered("Poses|Froggy -> People")
    == Photo { paths: "Poses|Froggy, People", flat: "Poses, Froggy, People" }
}
