// Decides what one photo's keywords become.
import ./vocabulary { Id, Vocabulary }
import ./words { Word }

pub type Doubt = ambiguous_word | ambiguous_path | stray_path

// Something that was left as it is, for the photographer to decide.
pub data Question { doubt: Doubt, text: Text, candidates: List<Id> }

pub type Plan {
  pub readonly paths: List<List<Word>>,
  pub readonly questions: List<Question>,
  // The paths and flat words that stay although the vocabulary doesn't have them.
  pub readonly unknown: List<Text>,
  // The keys of the words that leave the flat lists.
  obsolete: Set<Text>,
  // The vocabulary's names on the paths, by key, apart from headings.
  names: Map<Text, Word>,
}

// A path that the photo will have, and the last keyword on it that's in the vocabulary.
type Tag { path: List<Word>, keyword: Id? }

// `flat` is the words of all the photo's flat lists.
pub fn Plan.new(vocabulary: Vocabulary, paths: [List<Word>], flat: [Word]) -> Plan {
  moved = paths.map(path => move_path(vocabulary, path))
  old_keys = keys_on(paths)

  // A flat word is bare unless it's there because of a path.
  explained = keys_explained_by(vocabulary, moved)
  bare = flat.filter(word => not old_keys.has(word.key) and not explained.has(word.key))
  tags = moved + tags_for_bare(vocabulary, bare, moved)

  needed = keys_explained_by(vocabulary, tags)
  replaced = flat.filter(word => old_keys.has(word.key) or only_fit(vocabulary, word) is not none)
  listed = keywords_on(vocabulary, tags).filter(id => not vocabulary.keywords[id].is_heading)
  names = listed.map(id => vocabulary.keywords[id].name())
  var plan = Plan {
    paths: Set.of(tags.map(tag => tag.path)).keys(),
    questions: [],
    unknown: [],
    obsolete: Set.of(words.keys(replaced.filter(word => not needed.has(word.key)))),
    names: Map.of(names, name => (name.key, name)),
  }

  for path in Set.of(paths) { plan.review_path(vocabulary, path) }
  for word in Set.of(bare) {
    if not needed.has(word.key) { plan.review_word(vocabulary, word) }
  }

  plan
}

// Returns what one of the photo's flat lists becomes. New words go at the end.
pub fn Plan.flat_list(self, list: [Word]) -> List<Word> {
  kept = list.filter(word => not @obsolete.has(word.key))
  var result = Set.of(kept.map(word => @names.get(word.key) else word))
  for _, name in @names { result.add(name) }
  result.keys()
}

fn move_path(vocabulary: Vocabulary, path: [Word]) -> Tag {
  :found(id, rest) = vocabulary.place(path) else return Tag { path, keyword: none }
  Tag { path: vocabulary.keywords[id].path + rest, keyword: id }
}

fn only_fit(vocabulary: Vocabulary, word: Word) -> Id? {
  if vocabulary.fits(word) is [id] { id } else { none }
}

// A keyword that another path already runs through doesn't get a path of its own.
fn tags_for_bare(vocabulary: Vocabulary, bare: [Word], moved: [Tag]) -> List<Tag> {
  assigned = bare.filter_map(word => only_fit(vocabulary, word))
  var implied = keywords_on(vocabulary, moved)
  for id in assigned {
    if vocabulary.keywords[id].parent is some(parent) { implied.extend(vocabulary.lineage(parent)) }
  }

  assigned
    .filter(id => not implied.has(id))
    .map(id => Tag { path: vocabulary.keywords[id].path, keyword: id })
}

fn keywords_on(vocabulary: Vocabulary, tags: [Tag]) -> Set<Id> {
  Set.of(tags.filter_map(tag => tag.keyword).flat_map(id => vocabulary.lineage(id)))
}

fn keys_on(paths: [List<Word>]) -> Set<Text> { Set.of(paths.flat_map(path => words.keys(path))) }

// A path accounts for each of its words in a flat list, and for their synonyms.
fn keys_explained_by(vocabulary: Vocabulary, tags: [Tag]) -> Set<Text> {
  var keys = keys_on(tags.map(tag => tag.path))
  for id in keywords_on(vocabulary, tags) {
    keys.extend(words.keys(vocabulary.keywords[id].synonyms))
  }

  keys
}

fn Plan.review_path(edit self, vocabulary: Vocabulary, path: [Word]) {
  text = words.path_text(path)
  match vocabulary.place(path) {
    :found(_, []) => {}
    :found(id, rest) => @unknown.push(words.path_text(vocabulary.keywords[id].path + rest))
    :unknown => @unknown.push(text)
    :stray(candidates) => @questions.push(Question { doubt: :stray_path, text, candidates })
    :ambiguous(candidates) => @questions.push(Question { doubt: :ambiguous_path, text, candidates })
  }
}

fn Plan.review_word(edit self, vocabulary: Vocabulary, word: Word) {
  candidates = vocabulary.fits(word)
  if candidates.is_empty() { @unknown.push(word.text) }
  if candidates.size > 1 {
    @questions.push(Question { doubt: :ambiguous_word, text: word.text, candidates })
  }
}
