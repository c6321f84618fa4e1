import ./layout
import ./samples {
  Line, Name, Names, bag, gallery, joined, photo, photo_of_paths, studio, tree_text, xmp,
}

// One keyword of a generated reorganization. A parent is an earlier keyword, or the top level.
type Node {
  old_parent: u8,
  new_parent: u8?,
  is_renamed: Bool,
  has_synonym: Bool,
  is_on_photo: Bool,
}

type Tree { nodes: List<Node> }

fn Tree.parent(self, id: Int, is_new: Bool) -> Int? {
  node = @nodes[id]
  choice =
    Int(if is_new { node.new_parent else node.old_parent } else { node.old_parent }) % (id + 1)
  if choice == id { none } else { choice }
}

fn Tree.name(self, id: Int, is_new: Bool) -> Text {
  if is_new and @nodes[id].is_renamed { "New {id}" } else { "Old {id}" }
}

fn Tree.path(self, id: Int, is_new: Bool) -> List<Text> {
  above = if @parent(id, is_new) is some(parent) { @path(parent, is_new) } else { [] }
  above + [@name(id, is_new)]
}

// Only a keyword that was itself moved or renamed gets a `was:` line.
fn Tree.outline(self, parent: Int?, indent: Str) -> Text {
  var text = ""
  for id, node in @nodes {
    if @parent(id, true) != parent { continue }
    text.add("{indent}{@name(id, true)}\n")
    if node.has_synonym { text.add("{indent}\t\{Also {id}}\n") }
    if @parent(id, false) != parent {
      text.add("{indent}\twas: {@path(id, false).join("|")}\n")
    } else if node.is_renamed {
      text.add("{indent}\twas: {@name(id, false)}\n")
    }

    text.add(@outline(id, "{indent}\t"))
  }

  text
}

fn Tree.photo_paths(self, is_new: Bool) -> List<List<Text>> {
  List
    .filled_by(@nodes.size, id => id)
    .filter(id => @nodes[id].is_on_photo)
    .map(id => @path(id, is_new))
}

// Lightroom puts these in the flat list, for a photo's keywords and for their parents.
fn Tree.photo_synonyms(self, is_new: Bool) -> List<Text> {
  paths = @photo_paths(is_new)
  List
    .filled_by(@nodes.size, id => id)
    .filter(id => @nodes[id].has_synonym and paths.any(path => path.has(@name(id, is_new))))
    .map(id => "Also {id}")
}

test "a photo ends up as if it had been tagged in the new tree" (tree: Tree) {
  (old_paths, new_paths) = (tree.photo_paths(false), tree.photo_paths(true))
  old_words = Set.of(old_paths.flat_map(path => copy path) + tree.photo_synonyms(false))
  new_words = Set.of(new_paths.flat_map(path => copy path))
  before = photo_of_paths(old_paths, old_words.keys() + ["sepia"])
  update = Update(vocabulary.parse(tree.outline(none, "")), before)

  new_synonyms = tree.photo_synonyms(true)
  kept = old_words.keys().filter(word => new_words.has(word) or new_synonyms.has(word))
  added = new_words.keys().filter(word => not old_words.has(word))
  expect (update.contents else copy before.bytes)
    == photo_of_paths(new_paths, kept + ["sepia"] + added).bytes
  expect update.questions.is_empty()
}

// A photo whose lists needn't agree with each other, or with the vocabulary's spelling.
type Muddle { paths: List<Names>, flat: List<Name>, weighted: List<Name>?, is_shouted: Bool }

fn Muddle.text(self) -> Text {
  paths = @paths
    .map(path => joined(path, "|"))
    .map(path => if @is_shouted { path.upper_ascii() } else { path })
  weighted = @weighted.map(list => bag("lr:weightedFlatSubject", list.map(name => name.name)))
  xmp(
    bag("dc:subject", @flat.map(name => name.name))
      + (weighted else "")
      + bag("lr:hierarchicalSubject", paths.map(path => path[..]))
  )
}

test "a muddled sidecar ends up in step, and is then left alone" (
  lines: List<Line>,
  muddle: Muddle,
) {
  tree = vocabulary.parse(tree_text(lines))
  (after, _) = saved(tree, muddle.text())
  expect Update(tree, after).contents is none

  lists = sidecar.parse(after).keywords()
  for keyword in tree.keywords {
    above = "{words.path_text(keyword.path)}|"
    if keyword.is_heading
        or not lists[:paths].any(path => "{path.lower_ascii()}|".starts_with(above)) {
      continue
    }

    expect lists[:flat].has(keyword.name().text)
    if lists.get(:weighted) is some(weighted) { expect weighted.has(keyword.name().text) }
  }
}

// The text of a sidecar after a run, and that run's update.
fn saved(
  tree: Vocabulary,
  text: Str,
  given: Answers = Answers(),
  no_synonyms: Bool = false,
) -> (Text, Update) {
  update = Update(tree, text, given, no_synonyms: no_synonyms)
  contents = (update.contents else copy text.bytes).into_text() else panic("the result is UTF-8")
  (contents, update)
}

// The answers hold everywhere, and the first is on line 2.
fn answers_to(tree: Vocabulary, lines: [Text]) -> Answers {
  answers.parse("/\n  {lines.join("\n  ")}", tree, _ => [])
}

fn Update.listed(self) -> List<Text> { @questions.map(question => question.text) + @unknown }

type Reply = silent | keep | drop | keyword(u8)

// Gives a reply to each word, and then to each of the photo's paths, before and after the update.
fn reply_lines(tree: Vocabulary, update: Update, replies: [Reply; 12]) -> List<Text> {
  paths = (update.after[:paths] + update.before[:paths]).map(path => path.lower_ascii())
  var lines = List<Text>()
  for at, subject in Set.of(Name.all.map(name => copy name.name) + paths).keys() {
    right = match replies[at % replies.size] {
      :silent => continue
      :keep => "(keep)"
      :drop => "(drop)"
      :keyword(pick) => words.path_text(tree.keywords[Int(pick) % tree.keywords.size].path)
    }

    lines.push("{subject} -> {right}")
  }

  lines
}

// The added synonyms make more words fit two keywords, so that dropping a path can leave one to
// list.
fn clashing_tree(lines: [Line]) -> Vocabulary {
  vocabulary.parse("{tree_text(lines)}Other\n  \{a}\n  \{b}")
}

test "answers do the same after an earlier run, and running again changes nothing" (
  lines: List<Line>,
  muddle: Muddle,
  replies: [Reply; 12],
) {
  tree = clashing_tree(lines)
  (updated, plain) = saved(tree, muddle.text())
  given = answers_to(tree, reply_lines(tree, plain, replies))
  (answered, direct) = saved(tree, muddle.text(), given)
  later = Update(tree, updated, given)
  expect later.after == direct.after and later.answer_lines == direct.answer_lines

  again = Update(tree, answered, given)
  expect again.contents is none and again.answer_lines.is_empty()
  expect again.questions == direct.questions and Set.of(again.unknown) == Set.of(direct.unknown)
  expect Update(tree, answered).contents is none
}

test "answers settle what's listed, and take nothing else but an answered path's words" (
  lines: List<Line>,
  muddle: Muddle,
  replies: [Reply; 12],
) {
  tree = clashing_tree(lines)
  plain = Update(tree, muddle.text())
  all = reply_lines(tree, plain, replies)
  line_for = Map.of(all, line => (line.cut(' ').0, line))
  (answered, update) = saved(tree, muddle.text(), answers_to(tree, all))
  changed = plain.listed()
    .filter(text => line_for.get(text.lower_ascii()) is some(line) and not line.ends_with("(keep)"))
  expect (update.after == plain.after) == changed.is_empty()

  // Without the answers, the report would list just the same and what's kept.
  left = Update(tree, answered).listed()
  expect Set.of(update.listed())
    == Set.of(left.filter(text => not line_for.has(text.lower_ascii())))
  expect left.all(text => (line_for.get(text.lower_ascii()) else "(keep)").ends_with("(keep)"))

  gone = plain.after[:paths].filter(path => not update.after[:paths].has(path))
  expect gone == plain.after[:paths].filter(path => changed.has(path))
  for path in update.after[:paths] {
    expect plain.after[:paths].has(path)
      or update.answer_lines.any(number => all[number - 2].ends_with("-> {path}"))
  }

  on_paths = Set.of(update.after[:paths].flat_map(path => words.keys(words.split_path(path))))
  for word in plain.after[:flat] {
    if update.after[:flat].has(word) { continue }
    expect not on_paths.has(word) and (changed.has(word) or not gone.is_empty())
  }
}

test "what an answer leaves to list is answered in the same run, in each flat list" {
  tree = vocabulary.parse("Props\n  \{extras}\nProducts\n  Extras")
  text = xmp(
    bag("dc:subject", ["Props", "Taco"])
      + bag("lr:weightedFlatSubject", ["extras", "EXTRAS", "Taco"])
      + bag("lr:hierarchicalSubject", ["Props|Taco"])
  )

  dropped = Update(tree, text, answers_to(tree, ["Props|Taco -> (drop)"]))
  expect dropped.listed() == ["extras", "EXTRAS"]
  expect dropped.after[:paths].is_empty() and dropped.after[:flat].is_empty()

  update =
    Update(tree, text, answers_to(tree, ["extras -> Products|Extras", "Props|Taco -> (drop)"]))
  expect update.answer_lines == [2, 3] and update.listed().is_empty()
  expect update.after[:paths] == ["Products|Extras"]
  expect update.after[:flat] == ["Products", "Extras"]
  expect update.after[:weighted] == ["Extras", "Products"]
}

test "a heading or a synonym stays if a path from the second round of answers needs it" {
  tree = vocabulary.parse("[Props]\n  \{extras}\n  \{gear}\nExtras")
  text = photo(["Props|Taco"], ["Props", "gear", "Taco", "extras"])
  update = Update(tree, text, answers_to(tree, ["Props|Taco -> (drop)", "extras -> Props"]))
  expect update.contents == photo(["Props"], ["Props", "gear", "extras"]).bytes
}

// A slow model of --no-synonyms, for generated trees, whose synonyms are all in lower case.
fn without_synonyms(tree: Vocabulary, lists: Keywords) -> Keywords {
  paths = lists[:paths].map(path => "|{path.lower_ascii()}")
  on_photo = tree.keywords.filter(keyword => {
    above = "|{words.path_text(keyword.path).lower_ascii()}|"
    paths.any(path => "{path}|".starts_with(above))
  })

  var after = lists
  for property, items in lists {
    if property is :paths { continue }
    after[property] = items.filter(word => {
      is_synonym = on_photo.any(keyword => keyword.synonyms.any(other => other.text == word))
      is_name = on_photo.any(keyword => not keyword.is_heading and keyword.name().text == word)
      is_parent = paths.any(path => path.contains("|{word}|"))
      fits_another = tree.keywords.any(keyword => {
        names = (keyword.former_paths + [keyword.path]).map(path => path[path.size - 1].text)
        names.has(word) and not keyword.synonyms.any(other => other.text == word)
      })

      not is_synonym or is_name or is_parent or fits_another
    })
  }

  after
}

test "clearing synonyms does what the model does, and nothing puts them back" (
  lines: List<Line>,
  muddle: Muddle,
) {
  tree = clashing_tree(lines)
  plain = Update(tree, muddle.text())
  (cleared, update) = saved(tree, muddle.text(), no_synonyms: true)
  expect update.after == without_synonyms(tree, plain.after)
  expect update.questions == plain.questions and update.unknown == plain.unknown

  for no_synonyms in [false, true] {
    again = Update(tree, cleared, no_synonyms: no_synonyms)
    expect again.contents is none and Set.of(again.listed()) == Set.of(plain.listed())
  }
}

test "answers clear the same synonyms after an earlier run, and running again changes nothing" (
  lines: List<Line>,
  muddle: Muddle,
  replies: [Reply; 12],
) {
  tree = clashing_tree(lines)
  given = answers_to(tree, reply_lines(tree, Update(tree, muddle.text()), replies))
  (answered, direct) = saved(tree, muddle.text(), given, no_synonyms: true)
  expect direct.after == without_synonyms(tree, direct.after)

  for no_synonyms in [false, true] {
    (updated, _) = saved(tree, muddle.text(), no_synonyms: no_synonyms)
    later = Update(tree, updated, given, no_synonyms: true)
    expect later.after == direct.after and later.answer_lines == direct.answer_lines

    again = Update(tree, answered, given, no_synonyms: no_synonyms)
    expect again.contents is none and Set.of(again.listed()) == Set.of(direct.listed())
    expect Update(tree, answered, no_synonyms: no_synonyms).contents is none
  }
}

test "a dropped path's synonym is cleared even if it fits two keywords, as by an earlier run" {
  tree = vocabulary.parse(gallery)
  text = photo(["Props|Wrap|Knit"], ["Props", "Wrap", "cocoon", "Knit"])
  given = answers_to(tree, ["Props|Wrap|Knit -> (drop)"])
  expect Update(tree, text, given).listed() == ["cocoon"]

  (cleared, _) = saved(tree, text, no_synonyms: true)
  update = Update(tree, each(text, cleared), given, no_synonyms: true)
  expect update.contents == photo([], []).bytes and update.listed().is_empty()
}

test "a cleared synonym comes back as the name of a keyword that an answer brings" {
  tree = vocabulary.parse("Props\n  \{extras}\nProducts\n  Extras\n    \{extras}")
  text = photo(["Props"], ["extras", "Props", "album"])
  update = Update(tree, text, answers_to(tree, ["album -> Products|Extras"]), no_synonyms: true)
  expect update.after[:flat] == ["Props", "Products", "Extras"]
}

test "a word in only the weighted list is asked about too" {
  text = xmp(bag("dc:subject", ["sepia"]) + bag("lr:weightedFlatSubject", ["Wrap"]))
  update = Update(vocabulary.parse(studio), text)
  expect update.contents is none
  expect update.questions.map(question => question.text) == ["Wrap"]
}

test "a damaged sidecar is refused, or else updated once and for all" (position: u16, byte: u8?) {
  var bytes = photo(["Stuff|Wrap", "Clients|A &amp; B"], ["Stuff", "<![CDATA[Yes]]>"]).into_bytes()
  at = Int(position) % bytes.size
  if byte is some(new) { bytes[at] = new } else { bytes.truncate(at) }
  tree = vocabulary.parse(studio)
  text = bytes.utf8() else return
  update = Update(tree, text) catch _ { return }
  contents = update.contents else return
  expect Update(tree, contents.utf8() else panic("the result is UTF-8")).contents is none
}

const next_description = """
  </rdf:Description><rdf:Description xmlns:dc="http://purl.org/dc/elements/1.1/"
  xmlns:lr="http://ns.adobe.com/lightroom/1.0/" xmlns:crs="settings" crs:Exposure="1">
  """

// What can be beside a keyword list. Several look like one, or like the end of one.
table Setting | markup: Str {
  value       | "<crs:Tint>+5</crs:Tint>"
  closed      | "<crs:Crop crs:Note='a > \"b\" />' />"
  references  | "<dc:title>Caf&#233; &amp; thé 👶</dc:title\n>"
  comment     | "<!-- </dc:subject><dc:subject><rdf:Bag><rdf:li>Stuff</rdf:li> -->"
  cdata       | "<crs:Note><![CDATA[</crs:Note><dc:subject>Stuff]]></crs:Note>"
  instruction | "<?note <dc:subject> ?>"
  same_name   | "<crs:subject><rdf:Bag><rdf:li>Stuff</rdf:li></rdf:Bag></crs:subject>"
  nested      | "<crs:Look><dc:subject><rdf:Bag><rdf:li>Stuff</rdf:li></rdf:Bag></dc:subject></crs:Look>"
  description | next_description
  whitespace  | " \t\r\n"
}

table Margin | text: Str {
  compact    | ""
  unix       | "\n  "
  windows    | "\r\n\t"
}

// How a program writes one list, and what it puts before it.
type Style { settings: List<Setting>, margin: Margin, is_seq: Bool, has_prefixes: Bool }

fn Style.written(self, property: Property, items: [Str]) -> Text {
  prefix = if @has_prefixes { "rdf:" } else { "" }
  name = if @has_prefixes { property.label() } else { "{property.local}" }
  container = prefix + if @is_seq { "Seq" } else { "Bag" }
  (outer, inner) = if @has_prefixes {
    ("", "")
  } else {
    (" xmlns='{property.namespace}'", " xmlns='{layout.rdf}'")
  }

  margin = @margin.text
  lines = items.map(item => "{margin}<{prefix}li>{item}</{prefix}li>").join("")
  settings = @settings.map(setting => setting.markup).join("")
  "{settings}{margin}<{name}{outer}><{container}{inner}>{lines}{margin}</{container}></{name}{margin}>"
}

test "only the lists' items change, however a sidecar is laid out" (
  styles: [Style; 3],
  ending: List<Setting>,
) {
  order = each([0, 1, 2], [1, 2, 0], [2, 1, 0])
  files = [("Stuff|Wrap", ["Stuff", "Wrap"]), ("Props|Wrap", ["Wrap", "Props"])].map(
    ((path, flat)) => {
      lists = order.map(at => {
        property = Property.all[at]
        if property is :paths {
          styles[at].written(property, [path])
        } else {
          styles[at].written(property, flat)
        }
      })

      xmp(lists.join("") + ending.map(setting => setting.markup).join(""))
    }
  )

  expect Update(vocabulary.parse(studio), files[0]).contents == files[1].bytes
}

test "a missing list is added without disturbing its neighbors" (before: Setting, after: Setting) {
  flat = bag("dc:subject", ["Props"])
  added = bag("lr:hierarchicalSubject", ["Props"])
  expect Update(vocabulary.parse(studio), xmp("{before.markup}{flat}{after.markup}")).contents
    == xmp("{before.markup}{flat}{added}{after.markup}").bytes
}
