// Finds what a photo's words and paths mean in the new keyword tree.
import ./outline { Keyword }
import ./words { Word }

// A keyword's position in the vocabulary.
pub type Id = Size

pub type Vocabulary {
  pub readonly keywords: List<Keyword> = [],
  // For each word's key, the keywords that go by it.
  by_word: Map<Text, List<Id>> = Map(),
  // For the keys of each current path, its keyword.
  by_path: Map<List<Text>, Id> = Map(),
}
  claim every key: Text, id: Id {
    lists(@by_word, key, id) == (id < @keywords.size and goes_by(@keywords[id], key))
  }
  claim every keys, id in @by_path { id < @keywords.size and is_path(@keywords[id].path, keys) }

// A keyword goes by its name, its synonyms and the last word of each former path.
pub spec fn goes_by(keyword: Keyword, key: Str) -> Bool {
  ends_in(keyword.path, key)
    or keyword.synonyms.any(word => word.key == key)
    or keyword.former_paths.any(path => ends_in(path, key))
}

spec fn ends_in(path: [Word], key: Str) -> Bool { path.last() is some(word) and word.key == key }

// The word means this keyword, and there's no other that it could mean.
pub spec fn Vocabulary.is_only_meaning(self, word: Word, id: Int) -> Bool {
  0 <= id < @keywords.size
    and every other, keyword in @keywords { goes_by(keyword, word.key) == (other == id) }
}

pub fn parse(text: Str) -> Vocabulary {
  var vocabulary = Vocabulary {}
  for keyword in outline.parse(text) { vocabulary.add(keyword) }
  vocabulary
}

fn Vocabulary.add(edit self, take keyword: Keyword) {
  index(edit @by_word, keys_of(keyword), @keywords.size)
  @by_path[words.keys(keyword.path)] = @keywords.size
  @keywords.push(keyword)
}

spec fn lists(by_word: Map<Text, List<Id>>, key: Str, id: Int) -> Bool {
  by_word.get(key) is some(ids) and ids.has(id)
}

fn index(edit by_word: Map<Text, List<Id>>, keys: [Text], new: Id) {
  claim every key: Text, id: Id {
    lists(by_word, key, id) == (lists(old by_word, key, id) or (id == new and keys.has(key)))
  }

  for done, added in keys {
    invariant every key: Text, id: Id {
      lists(by_word, key, id)
        == (lists(old by_word, key, id) or (id == new and keys[..done].has(key)))
    }

    by_word.get_or_insert(added, []).push_unique(new)
  }
}

fn keys_of(keyword: Keyword) -> List<Text> {
  claim every key: Text { result.has(key) == goes_by(keyword, key) }

  former_names = keyword.former_paths.map(path => path[path.size - 1])
  words.keys([keyword.name()] + keyword.synonyms + former_names)
}

// Returns every keyword that a word could mean when nothing says which branch it's on.
pub fn Vocabulary.fits(self, word: Word) -> List<Id> {
  claim every id: Id {
    result.has(id) == (id < @keywords.size and goes_by(@keywords[id], word.key))
  }

  @by_word.get(word.key) else []
}

// Returns the keywords that a path runs through as it stands, from the top down.
pub fn Vocabulary.lineage(self, path: [Word]) -> List<Id> {
  keys = words.keys(path)
  var ids = List<Id>()
  for size in 1..=path.size {
    if @by_path.get(keys[..size]) is some(id) { ids.push(id) }
  }

  ids
}

pub type Placement =
  // The path is this keyword, followed by words that the vocabulary doesn't have, if any.
  | found(Id, List<Word>)
  // It could be any of these keywords.
  | ambiguous(List<Id>)
  // One of its words belongs to these keywords, but nothing says that the path moved there.
  | stray(List<Id>)
  | unknown

pub fn Vocabulary.place(self, path: [Word]) -> Placement {
  // A path of one word is never assigned by guesswork. It's already a top-level keyword, or else it
  // has only one meaning.
  claim if path is [word] and result is :found(id, _) {
    @is_only_meaning(word, id) or (@keywords[id].path is [name] and name.key == word.key)
  }

  // Follow the path as far as the vocabulary knows it. A former path can pick up the trail again
  // after words that are gone.
  keys = words.keys(path)
  var reached = List<Id>(), meanings = List<Id>(), known = 0
  for size in 1..=path.size {
    reached = @meanings(keys[..size], reached, is_bare: path.size == 1)
    if not reached.is_empty() { (meanings, known) = (reached, size) }
  }

  rest = path[known..]
  if rest.last_where(word => not @fits(word).is_empty()) is some(word) {
    return :stray(@fits(word))
  }

  match meanings {
    [] => :unknown
    [id] => :found(id, rest)
    else => :ambiguous(meanings)
  }
}

// Returns the keywords that a path can mean, given what it means without its last word.
// Lightroom writes a keyword with no parent as a path of one word, which is as bare as a flat one.
fn Vocabulary.meanings(self, keys: [Text], parents: [Id], is_bare: Bool) -> List<Id> {
  if @by_path.get(keys) is some(current) { return [current] }
  candidates = @by_word.get(keys[keys.size - 1]) else return []
  moved = candidates.filter(id => @keywords[id].former_paths.any(former => is_path(former, keys)))

  // Nothing is above a path's first word to say which branch it's on. So if it may have been at the
  // top level, all of its meanings count, until a later word tells them apart.
  if keys.size == 1 {
    was_top = not moved.is_empty() or candidates.any(id => @keywords[id].parent is none)
    return if is_bare or was_top { candidates } else { [] }
  }

  if not moved.is_empty() { return moved }
  candidates.filter(id => @keywords[id].parent is some(parent) and parents.has(parent))
}

fn is_path(path: [Word], keys: [Text]) -> Bool {
  path.size == keys.size and every at in 0..keys.size { path[at].key == keys[at] }
}
