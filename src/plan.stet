// Decides what one photo's keywords become.
import ./vocabulary { Id, Vocabulary }
import ./words { Word }

pub type Doubt = ambiguous_word | ambiguous_path | stray_path

// Something that was left as it is, for the photographer to decide.
pub data Question { doubt: Doubt, text: Text, candidates: List<Id> }

pub type Plan {
  pub readonly paths: List<List<Word>>,
  pub readonly questions: List<Question>,
  // The paths and flat words that stay although the vocabulary doesn't have them.
  pub readonly unknown: List<Text>,
  // The keys of the words that leave the flat lists.
  obsolete: Set<Text>,
  // The vocabulary's names on the paths, by key, apart from headings.
  names: Map<Text, Word>,
}
  claim every key in @obsolete { not is_on(@paths, key) }
  claim every key, name in @names { name.key == key }

spec fn is_on(paths: [List<Word>], key: Str) -> Bool { paths.any(path => has_key(path, key)) }

spec fn has_key(list: [Word], key: Str) -> Bool { list.any(word => word.key == key) }

// One of the flat words can mean nothing but the keyword that has this path.
spec fn is_certain(vocabulary: Vocabulary, flat: [Word], path: [Word]) -> Bool {
  any id, keyword in vocabulary.keywords {
    keyword.path == path and flat.any(word => vocabulary.is_only_meaning(word, id))
  }
}

// `flat` is the words of all the photo's flat lists.
pub fn Plan.new(vocabulary: Vocabulary, paths: [List<Word>], flat: [Word]) -> Plan {
  // No path is lost, and a bare keyword is never assigned by guesswork.
  claim every path in paths { result.paths.has(move_path(vocabulary, path)) }
  claim every path in result.paths {
    paths.any(was => move_path(vocabulary, was) == path) or is_certain(vocabulary, flat, path)
  }

  // A flat word that's on none of the old paths goes only if it has exactly one meaning.
  claim every word in flat {
    if result.obsolete.has(word.key) and not is_on(paths, word.key) {
      any id in 0..vocabulary.keywords.size { vocabulary.is_only_meaning(word, id) }
    }
  }

  moved = paths.map(path => move_path(vocabulary, path))
  old_keys = keys_on(paths)

  // A flat word is bare unless it's there because of a path.
  explained = keys_explained_by(vocabulary, moved)
  bare = flat.filter(word => not old_keys.has(word.key) and not explained.has(word.key))
  new_paths = moved + paths_for_bare(vocabulary, bare, moved)

  needed = keys_explained_by(vocabulary, new_paths)
  replaced = flat.filter(word => old_keys.has(word.key) or only_fit(vocabulary, word) is not none)
  listed = keywords_on(vocabulary, new_paths).filter(id => not vocabulary.keywords[id].is_heading)
  names = listed.map(id => vocabulary.keywords[id].name())
  var plan = Plan {
    paths: Set.of(new_paths).keys(),
    questions: [],
    unknown: [],
    obsolete: Set.of(words.keys(replaced.filter(word => not needed.has(word.key)))),
    names: Map.of(names, name => (name.key, name)),
  }

  for path in Set.of(paths) { plan.review_path(vocabulary, path) }
  for word in Set.of(bare) {
    if not needed.has(word.key) { plan.review_word(vocabulary, word) }
  }

  plan
}

// Returns what one of the photo's flat lists becomes. New words go at the end.
pub fn Plan.flat_list(self, list: [Word]) -> List<Word> {
  // A word that a remaining path needs is never removed, and nor is any other that isn't obsolete.
  claim every word in list {
    if is_on(@paths, word.key) { has_key(result, word.key) }
  }

  claim every word in list {
    if not @obsolete.has(word.key) { has_key(result, word.key) }
  }

  kept = list.filter(word => not @obsolete.has(word.key)).map(word => @respelled(word))
  prove every word in list {
    if not @obsolete.has(word.key) { kept.has(@respelled(word)) }
  }

  Set.of(kept + @names.values()).keys()
}

fn Plan.respelled(self, word: Word) -> Word {
  claim result.key == word.key

  @names.get(word.key) else word
}

fn move_path(vocabulary: Vocabulary, path: [Word]) -> List<Word> {
  :found(id, rest) = vocabulary.place(path) else return path
  vocabulary.keywords[id].path + rest
}

fn only_fit(vocabulary: Vocabulary, word: Word) -> Id? {
  claim if result is some(id) { vocabulary.is_only_meaning(word, id) }

  if vocabulary.fits(word) is [id] { id } else { none }
}

// A keyword that another path already runs through doesn't get a path of its own.
fn paths_for_bare(vocabulary: Vocabulary, bare: [Word], moved: [List<Word>]) -> List<List<Word>> {
  claim every path in result { is_certain(vocabulary, bare, path) }

  assigned = bare.filter_map(word => only_fit(vocabulary, word))
  var implied = keywords_on(vocabulary, moved)
  for id in assigned {
    path = vocabulary.keywords[id].path
    implied.extend(vocabulary.lineage(path[..path.size - 1]))
  }

  assigned.filter(id => not implied.has(id)).map(id => vocabulary.keywords[id].path)
}

// A path that's left for review counts too, as far as it's in the vocabulary.
fn keywords_on(vocabulary: Vocabulary, paths: [List<Word>]) -> Set<Id> {
  Set.of(paths.flat_map(path => vocabulary.lineage(path)))
}

fn keys_on(paths: [List<Word>]) -> Set<Text> {
  claim every key: Text { result.has(key) == is_on(paths, key) }

  Set.of(paths.flat_map(path => words.keys(path)))
}

// A path accounts for each of its words in a flat list, and for their synonyms.
fn keys_explained_by(vocabulary: Vocabulary, paths: [List<Word>]) -> Set<Text> {
  claim every path in paths {
    every word in path { result.has(word.key) }
  }

  var keys = keys_on(paths)
  for id in keywords_on(vocabulary, paths) {
    keys.extend(words.keys(vocabulary.keywords[id].synonyms))
  }

  keys
}

fn Plan.review_path(edit self, vocabulary: Vocabulary, path: [Word]) {
  text = words.path_text(path)
  match vocabulary.place(path) {
    :found(_, []) => {}
    :found(id, rest) => @unknown.push(words.path_text(vocabulary.keywords[id].path + rest))
    :unknown => @unknown.push(text)
    :stray(candidates) => @questions.push(Question { doubt: :stray_path, text, candidates })
    :ambiguous(candidates) => @questions.push(Question { doubt: :ambiguous_path, text, candidates })
  }
}

fn Plan.review_word(edit self, vocabulary: Vocabulary, word: Word) {
  candidates = vocabulary.fits(word)
  if candidates.is_empty() { @unknown.push(word.text) }
  if candidates.size > 1 {
    @questions.push(Question { doubt: :ambiguous_word, text: word.text, candidates })
  }
}
