// Finds what a photo's words and paths mean in the new keyword tree.
part vocabulary/terms, vocabulary/lemmas

import ./outline { Keyword }
import ./words { Word, keys_in }

// A keyword's position in the vocabulary.
pub type Id = Size

pub type Vocabulary {
  pub readonly keywords: List<Keyword> = [],
  // For each word's key, the keywords that go by it.
  by_word: Map<Text, List<Id>> = Map(),
  // For the keys of each current path, its keyword.
  by_path: Map<List<Text>, Id> = Map(),
  // What `find_lost_parents` returns. That needs a Vocabulary to look paths up in, and any keyword
  // can change its answer, so this is none until `parse` has added them all.
  lost_parents: Set<Text>? = none,
}
  claim every key: Text, id: Id {
    lists(@by_word, key, id) == (id < @keywords.size and goes_by(@keywords[id], key))
  }
  claim every _, ids in @by_word { ids.all_distinct(id => id) }
  claim every keys, id in @by_path { id < @keywords.size and keys_in(@keywords[id].path) == keys }
  claim every id, keyword in @keywords {
    keyword.path.size > 0 and @by_path.get(keys_in(keyword.path)) == id
  }
  claim if @lost_parents is some(keys) {
    every key: Text { keys.has(key) == @is_lost_parent(key) }
  }

pub fn parse(text: Str) -> Vocabulary {
  var vocabulary = Vocabulary {}
  for keyword in outline.parse(text) { vocabulary.add(keyword) }
  vocabulary.lost_parents = vocabulary.find_lost_parents()
  vocabulary
}

fn Vocabulary.add(edit self, take keyword: Keyword) {
  proved require @lost_parents is none
  claim @lost_parents is none

  keys = words.keys(keyword.path)
  if keys.is_empty() or @by_path.has(keys) { panic("the outline gives each keyword its own path") }
  index(edit @by_word, keys_of(keyword), @keywords.size)
  @by_path[keys] = @keywords.size
  @keywords.push(keyword)
}

fn index(edit by_word: Map<Text, List<Id>>, keys: [Text], new: Id) {
  proved require every _, ids in by_word { ids.all_distinct(id => id) }
  claim every _, ids in by_word { ids.all_distinct(id => id) }
  claim every key: Text, id: Id {
    lists(by_word, key, id) == (lists(old by_word, key, id) or (id == new and keys.has(key)))
  }

  for done, added in keys {
    invariant every _, ids in by_word { ids.all_distinct(id => id) }
    invariant every key: Text, id: Id {
      lists(by_word, key, id)
        == (lists(old by_word, key, id) or (id == new and keys[..done].has(key)))
    }

    by_word.get_or_insert(added, []).push_unique(new)
  }
}

fn keys_of(keyword: Keyword) -> List<Text> {
  claim every key: Text { result.has(key) == goes_by(keyword, key) }

  former_names = keyword.former_paths.map(path => path[path.size - 1])
  words.keys([keyword.name()] + keyword.synonyms + former_names)
}

fn Vocabulary.find_lost_parents(self) -> Set<Text> {
  claim every key: Text { result.has(key) == @is_lost_parent(key) }

  formers = @keywords.flat_map(keyword => keyword.former_paths)
  prove every key: Text {
    @is_lost_parent(key) == formers.any(former => @is_lost_on(former, key))
  }

  Set.of(formers.flat_map(former => @lost_on(former)))
}

fn Vocabulary.lost_on(self, former: [Word]) -> List<Text> {
  claim every key: Text { result.has(key) == @is_lost_on(former, key) }

  keys = words.keys(former)
  var lost = List<Text>(), reached = List<Id>()
  for size in 1..former.size {
    invariant @are_meanings(reached, keys[..size - 1], false)

    reached = @meanings(keys[..size], reached, is_bare: false)
    prove reached.size < 2 or reached[0] != reached[1]
    prove if reached is [id] { id < @keywords.size and @can_only_mean(keys[..size], id) }
    prove @is_lost(keys[..size]) == (reached.size != 1)
    if reached.size != 1 { lost.push(keys[size - 1]) }
  }

  lost
}

// Returns every keyword that a word could mean when nothing says which branch it's on.
pub fn Vocabulary.fits(self, word: Word) -> List<Id> {
  claim every id: Id {
    result.has(id) == (id < @keywords.size and goes_by(@keywords[id], word.key))
  }

  claim result.all_distinct(id => id)
  claim result.is_empty() == @lacks(word)

  @by_word.get(word.key) else []
}

// Returns true if every keyword that the word fits has it as a synonym.
pub fn Vocabulary.is_synonym_of_all_fits(self, key: Str) -> Bool {
  claim result == @is_always_synonym(key)

  ids = @by_word.get(key) else return true
  ids.all(id => @keywords[id].has_synonym(key))
}

// Returns the one keyword that a bare word fits, if the word may be a leftover from another path.
pub fn Vocabulary.doubtful_fit(self, word: Word) -> Id? {
  claim (result is not none) == @may_be_leftover(word)
  claim if result is some(id) { @is_only_meaning(word, id) }

  [id] = @fits(word) else return none
  keyword = @keywords[id]
  if keyword.had_name(word.key) { return none }

  // The fallback never runs, since `parse` saves them. It makes the claims hold for any Vocabulary.
  lost_parents = @lost_parents else @find_lost_parents()
  if keyword.has_alone(word.key) and not lost_parents.has(word.key) { none } else { id }
}

// Returns the keyword whose whole current path this is.
pub fn Vocabulary.keyword_at(self, path: [Word]) -> Id? {
  claim every id: Id {
    (result == id) == (id < @keywords.size and is_at(@keywords[id], keys_in(path)))
  }

  @by_path.get(words.keys(path))
}

// Returns the keywords that a path runs through as it stands, from the top down.
pub fn Vocabulary.lineage(self, path: [Word]) -> List<Id> {
  claim every id: Id {
    result.has(id) == (id < @keywords.size and runs_through(path, @keywords[id]))
  }

  keys = words.keys(path)
  var ids = List<Id>()
  for done in 0..path.size {
    invariant every id: Id {
      ids.has(id)
        == (id < @keywords.size
          and @keywords[id].path.size <= done
          and runs_through(path, @keywords[id]))
    }

    if @by_path.get(keys[..done + 1]) is some(id) { ids.push(id) }
  }

  ids
}

// Returns the keywords that a path passes, even by their former names, from the top down.
pub fn Vocabulary.passed_by(self, path: [Word]) -> List<Id> {
  claim every id: Id { result.has(id) == @passes(path, id) }

  // A path of one word is a bare keyword, so it has every meaning that a flat word has.
  if path is [word] {
    if @keyword_at(path) is some(current) { return [current] }
    [id] = @fits(word) else return []
    return if @keywords[id].parent is none or @keywords[id].had_name(word.key) { [id] } else { [] }
  }

  keys = words.keys(path)
  var ids = List<Id>(), reached = List<Id>()
  for done in 0..path.size {
    // `reached` is what the path means so far.
    invariant @are_meanings(reached, keys[..done], false)
    invariant every id: Id {
      ids.has(id)
        == (id < @keywords.size and any size in 1..done + 1 { @can_only_mean(keys[..size], id) })
    }

    reached = @meanings(keys[..done + 1], reached, is_bare: false)
    prove reached.size < 2 or reached[0] != reached[1]
    if reached is [id] { ids.push(id) }
  }

  ids
}

pub type Placement =
  // The path is this keyword, followed by words that the vocabulary doesn't have, if any.
  | found(Id, List<Word>)
  // It could be any of these keywords.
  | ambiguous(List<Id>)
  // Its one word fits this keyword, but may be a leftover from another path.
  | leftover(Id)
  // One of its words belongs to these keywords, but nothing says that the path moved there.
  | stray(List<Id>)
  | unknown

pub fn Vocabulary.place(self, path: [Word]) -> Placement {
  // A path of one word is never assigned by guesswork. It's already a top-level keyword, or else it
  // has only one meaning and can't be a leftover.
  claim if path is [word] and result is :found(id, _) {
    @is_sure_meaning(word, id) or (@keywords[id].path is [name] and name.key == word.key)
  }

  // A path is found if, and only if, the vocabulary leads it to just one keyword.
  claim if result is :found(id, rest) {
    @leads_to(path, path.size - rest.size, id) and rest == path[path.size - rest.size..]
  }

  claim every known in 1..=path.size {
    every id in 0..@keywords.size {
      if @leads_to(path, known, id) {
        result is :found(found, rest) and found == id and rest == path[known..]
      }
    }
  }

  // Any other is asked about, unless the vocabulary has none of its words.
  claim (result is :unknown) == every word in path { @lacks(word) }

  keys = words.keys(path)
  if path is [word] and not @by_path.has(keys) and @doubtful_fit(word) is some(id) {
    return :leftover(id)
  }

  // Follow the path as far as the vocabulary knows it. A former path can pick up the trail again
  // after words that are gone.
  var reached = List<Id>(), meanings = List<Id>(), known = 0
  for done in 0..path.size {
    invariant 0 <= known <= done and (known == 0) == meanings.is_empty()
    invariant @are_meanings(reached, keys[..done], path.size == 1)
    invariant @are_meanings(meanings, keys[..known], path.size == 1)
    invariant known == 0 or not @lacks(path[known - 1])
    invariant every size in known + 1..done + 1 {
      every id in 0..@keywords.size { not @could_mean(keys[..size], id, path.size == 1) }
    }

    reached = @meanings(keys[..done + 1], reached, is_bare: path.size == 1)
    if not reached.is_empty() { (meanings, known) = (reached, done + 1) }
  }

  rest = path[known..]
  if rest.last_where(word => not @fits(word).is_empty()) is some(word) {
    return :stray(@fits(word))
  }

  prove every size in 1..=path.size {
    every id in 0..@keywords.size {
      if @leads_to(path, size, id) {
        size == known and meanings.has(id) and every other in meanings { other == id }
      }
    }
  }

  prove meanings.size < 2 or meanings[0] != meanings[1]
  match meanings {
    [] => :unknown
    [id] if rest.is_empty() or brings_children(@keywords[id], keys[..known]) => :found(id, rest)
    [_] => :stray(meanings)
    else => :ambiguous(meanings)
  }
}

// Given a path that leads to the keyword, returns false if it does so only as a synonym.
fn brings_children(keyword: Keyword, keys: [Text]) -> Bool {
  claim result == would_bring_children(keyword, keys)

  key = keys[keys.size - 1]
  keyword.name().key == key
    or keyword.had_name(key)
    or keyword.former_paths.any(former => is_path(former, keys))
}

// Returns the keywords that a path can mean, given what it means without its last word.
// Lightroom writes a keyword with no parent as a path of one word, which is as bare as a flat one.
fn Vocabulary.meanings(self, keys: [Text], parents: [Id], is_bare: Bool) -> List<Id> {
  proved require keys.size > 0 and @are_meanings(parents, keys[..keys.size - 1], is_bare)
  claim @are_meanings(result, keys, is_bare)
  claim every id in result {
    id < @keywords.size and goes_by(@keywords[id], keys[keys.size - 1])
  }

  if @by_path.get(keys) is some(current) { return [current] }
  key = keys[keys.size - 1]
  candidates = @by_word.get(key) else return []
  prove every id in candidates {
    @keywords[id].has_alone(key) == has_alone(@keywords[id], key)
  }

  // Nothing is above a path's first word to say which branch it's on. So if it may have been at the
  // top level, each keyword that's known by it counts, until a later word tells them apart.
  if keys.size == 1 {
    if is_bare { return candidates }
    named = candidates.filter(id => @keywords[id].has_alone(key))
    was_top = named.any(id => @keywords[id].parent is none or @keywords[id].had_name(key))
    return if was_top { named } else { [] }
  }

  moved = candidates.filter(id => @keywords[id].former_paths.any(former => is_path(former, keys)))
  if not moved.is_empty() { return moved }
  prove not @keywords.any(other => was_at(other, keys))
  prove not @keywords.any(other => is_at(other, keys))
  candidates.filter(id => {
    keyword = @keywords[id]
    keyword.parent is some(parent) and parents.has(parent) and keyword.has_alone(key)
  })
}

fn is_path(path: [Word], keys: [Text]) -> Bool {
  claim result == (keys_in(path) == keys)

  path.size == keys.size and every at in 0..keys.size { path[at].key == keys[at] }
}
