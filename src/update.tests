import ./samples { photo, studio }

// One keyword of a generated reorganization. A parent is an earlier keyword, or the top level.
type Node { old_parent: u8, new_parent: u8?, is_renamed: Bool, is_on_photo: Bool }
type Tree { nodes: List<Node> }

fn Tree.parent(self, id: Int, is_new: Bool) -> Int? {
  node = @nodes[id]
  choice =
    Int(if is_new { node.new_parent else node.old_parent } else { node.old_parent }) % (id + 1)
  if choice == id { none } else { choice }
}

fn Tree.name(self, id: Int, is_new: Bool) -> Text {
  if is_new and @nodes[id].is_renamed { "New {id}" } else { "Old {id}" }
}

fn Tree.path(self, id: Int, is_new: Bool) -> List<Text> {
  above = if @parent(id, is_new) is some(parent) { @path(parent, is_new) } else { [] }
  above + [@name(id, is_new)]
}

// Only a keyword that was itself moved or renamed gets a `was:` line.
fn Tree.outline(self, parent: Int?, indent: Str) -> Text {
  var text = ""
  for id, node in @nodes {
    if @parent(id, true) != parent { continue }
    text.add("{indent}{@name(id, true)}\n")
    if @parent(id, false) != parent {
      text.add("{indent}\twas: {@path(id, false).join("|")}\n")
    } else if node.is_renamed {
      text.add("{indent}\twas: {@name(id, false)}\n")
    }

    text.add(@outline(id, "{indent}\t"))
  }

  text
}

fn Tree.photo_paths(self, is_new: Bool) -> List<List<Text>> {
  List
    .filled_by(@nodes.size, id => id)
    .filter(id => @nodes[id].is_on_photo)
    .map(id => @path(id, is_new))
}

fn photo_with(paths: [List<Text>], flat: [Text]) -> Text {
  joined = paths.map(path => path.join("|"))
  photo(joined.map(path => path[..]), flat.map(word => word[..]))
}

test "a photo ends up as if it had been tagged in the new tree" (tree: Tree) {
  (old_paths, new_paths) = (tree.photo_paths(false), tree.photo_paths(true))
  old_words = Set.of(old_paths.flat_map(path => copy path))
  new_words = Set.of(new_paths.flat_map(path => copy path))
  before = photo_with(old_paths, old_words.keys() + ["sepia"])
  update = Update(vocabulary.parse(tree.outline(none, "")), before)

  kept = old_words.keys().filter(word => new_words.has(word))
  added = new_words.keys().filter(word => not old_words.has(word))
  expect (update.contents else copy before.bytes)
    == photo_with(new_paths, kept + ["sepia"] + added).bytes
  expect update.plan.questions.is_empty()
}

test "a damaged sidecar is refused, or else updated once and for all" (position: u16, byte: u8?) {
  var bytes = photo(["Stuff|Wrap", "Clients|A &amp; B"], ["Stuff", "<![CDATA[Yes]]>"]).into_bytes()
  at = Int(position) % bytes.size
  if byte is some(new) { bytes[at] = new } else { bytes.truncate(at) }
  tree = vocabulary.parse(studio)
  text = bytes.utf8() else return
  update = Update(tree, text) catch _ { return }
  contents = update.contents else return
  expect Update(tree, contents.utf8() else panic("the result is UTF-8")).contents is none
}
