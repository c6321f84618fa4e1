// Decides what one photo's keywords become.
part plan/answering, plan/terms, plan/lemmas

import ./answers { Answer, Answers, Place }
import ./outline { Keyword }
import ./vocabulary {
  Id, Vocabulary, goes_by, is_at, lineage_is_passed, runs_through, sure_word_is_passed,
}
import ./words { Word }

pub type Doubt = ambiguous_word | leftover_word | ambiguous_path | leftover_path | stray_path

// Something that was left as it is, for the photographer to decide.
pub data Question { doubt: Doubt, text: Text, candidates: List<Id> }

pub type Plan {
  pub readonly paths: List<List<Word>>,
  pub readonly questions: List<Question>,
  // The paths and flat words that stay although the vocabulary doesn't have them.
  pub readonly unknown: List<Text>,
  // The keys of the words that leave the flat lists.
  obsolete: Set<Text>,
  // The vocabulary's names on the paths, by key, apart from headings.
  names: Map<Text, Word>,
}
  claim every key in @obsolete { not is_on(@paths, key) }
  claim every key, name in @names { name.key == key and is_on(@paths, key) }

// `flat` is the words of all the photo's flat lists.
pub fn Plan.new(vocabulary: Vocabulary, paths: [List<Word>], flat: [Word]) -> Plan {
  // No path is lost, and a bare keyword is never assigned by guesswork.
  claim every path in paths { result.paths.any(new => becomes(vocabulary, path, new)) }
  claim every new in result.paths {
    paths.any(path => becomes(vocabulary, path, new))
      or is_for_bare_word(vocabulary, paths, flat, new)
  }

  claim if is_settled(vocabulary, paths, flat) {
    (every path in paths { result.paths.has(path) })
      and every new in result.paths { paths.has(new) }
  }

  // A bare keyword that has just one meaning is given it, unless it may be a leftover.
  claim every word in flat {
    every id, keyword in vocabulary.keywords {
      if vocabulary.is_sure_meaning(word, id) and not is_needed(vocabulary, paths, word.key) {
        is_tagged(result.paths, keyword)
      }
    }
  }

  // A flat word goes if the paths stand in for it, and none of them needs it.
  claim every word in flat {
    result.obsolete.has(word.key)
      == (not is_needed(vocabulary, result.paths, word.key)
        and is_replaceable(vocabulary, paths, word))
  }

  // The names for the flat lists are just those of the keywords on the paths, apart from headings.
  claim every keyword in vocabulary.keywords {
    if is_tagged(result.paths, keyword) and not keyword.is_heading {
      result.names.has(keyword.name().key)
    }
  }

  claim every _, name in result.names { is_name_on(vocabulary, result.paths, name) }

  // The photographer is asked about each doubtful word and path, and about nothing else.
  claim every word in flat {
    if is_in_doubt(vocabulary, paths, result.paths, word) {
      result.questions.any(question => asks_about_word(vocabulary, question, word))
    }
  }

  claim every path in paths {
    if is_doubtful(vocabulary, path) {
      result.questions.any(question => asks_about_path(question, path))
    }
  }

  claim every question in result.questions {
    paths.any(path => is_doubtful(vocabulary, path) and asks_about_path(question, path))
      or flat.any(
        word => is_in_doubt(vocabulary, paths, result.paths, word)
          and asks_about_word(vocabulary, question, word)
      )
  }

  moved = paths.map(path => move_path(vocabulary, path))
  old_keys = keys_on(paths)

  prove if is_settled(vocabulary, paths, flat) { moved == paths }

  // A flat word is bare unless it's there because of a path, as the photo had it before any move.
  explained = keys_explained_by(vocabulary, paths)
  bare = flat.filter(word => not explained.has(word.key))
  prove if is_settled(vocabulary, paths, flat) {
    every word in bare { not has_sure_meaning(vocabulary, word) }
  }

  new_paths = with_paths_for_bare(vocabulary, bare, moved)
  needed = keys_explained_by(vocabulary, new_paths)
  obsolete = obsolete_keys(vocabulary, flat, old_keys, explained, needed)
  var review = Review {}
  review.add_paths(vocabulary, paths)

  // An old parent's synonym that fits another keyword too may have been meant as that one.
  review.add_words(
    vocabulary,
    flat.filter(word => not obsolete.has(word.key) and not needed.has(word.key)),
  )
  Plan {
    obsolete,
    names: names_on(vocabulary, new_paths),
    paths: new_paths,
    questions: take review.questions,
    unknown: take review.unknown,
  }
}

// The report has this path or flat word, whether for review or as unknown.
spec fn Plan.lists(self, text: Str) -> Bool {
  @unknown.has(text) or @questions.any(question => question.text == text)
}

fn Plan.listed(self) -> List<Text> {
  claim every text: Text { result.has(text) == @lists(text) }

  @questions.map(question => question.text) + @unknown
}

// Returns what one of the photo's flat lists becomes. New words go at the end.
pub fn Plan.flat_list(self, list: [Word]) -> List<Word> {
  // A word that a remaining path needs is never removed, and nor is any other that isn't obsolete.
  claim every word in list {
    if is_on(@paths, word.key) { has_key(result, word.key) }
  }

  claim every word in list {
    if not @obsolete.has(word.key) { has_key(result, word.key) }
  }

  // It gets all the names, and nothing else is new. Other words keep their spelling.
  claim every _, name in @names { result.has(name) }
  claim every word in list {
    if not @obsolete.has(word.key) and not @names.has(word.key) { result.has(word) }
  }

  claim every word in result {
    @names.get(word.key) == word or (list.has(word) and not @obsolete.has(word.key))
  }

  kept = list.filter(word => not @obsolete.has(word.key)).map(word => @respelled(word))
  prove every word in list {
    if not @obsolete.has(word.key) { kept.has(@respelled(word)) }
  }

  Set.of(kept + @names.values()).keys()
}

// Returns the keys of the synonyms that the flat lists can do without. A synonym may also be one of
// the names that they need, a parent on one of the paths, or the only sign of another keyword, and
// then it isn't spare.
pub fn Plan.spare_synonyms(self, vocabulary: Vocabulary) -> Set<Text> {
  claim every key: Text {
    result.has(key)
      == (is_synonym_on(vocabulary, @paths, key)
        and vocabulary.is_always_synonym(key)
        and not @names.has(key)
        and not is_parent_on(@paths, key))
  }

  parents = parent_keys_on(@paths)
  synonyms = synonyms_of(vocabulary, keywords_on(vocabulary, @paths))
  mere_synonyms = synonyms.filter(key => vocabulary.is_synonym_of_all_fits(key))
  prove every key: Text {
    mere_synonyms.has(key) == (synonyms.has(key) and vocabulary.is_always_synonym(key))
  }

  mere_synonyms.filter(key => not @names.has(key) and not parents.has(key))
}

fn Plan.respelled(self, word: Word) -> Word {
  claim result.key == word.key

  @names.get(word.key) else word
}

fn move_path(vocabulary: Vocabulary, path: [Word]) -> List<Word> {
  claim becomes(vocabulary, path, result)
  claim if becomes(vocabulary, path, path) { result == path }

  :found(id, rest) = vocabulary.place(path) else return path
  vocabulary.keywords[id].path + rest
}

fn only_fit(vocabulary: Vocabulary, word: Word) -> Id? {
  claim every id: Id { (result == id) == vocabulary.is_only_meaning(word, id) }

  if vocabulary.fits(word) is [id] { id } else { none }
}

fn sure_fit(vocabulary: Vocabulary, word: Word) -> Id? {
  claim every id: Id { (result == id) == vocabulary.is_sure_meaning(word, id) }

  if vocabulary.doubtful_fit(word) is not none { none } else { only_fit(vocabulary, word) }
}

fn with_paths_for_bare(
  vocabulary: Vocabulary,
  bare: [Word],
  moved: [List<Word>],
) -> List<List<Word>> {
  claim every path in moved { result.has(path) }
  claim every path in result { moved.has(path) or is_certain(vocabulary, bare, path) }
  claim every word in bare {
    every id, keyword in vocabulary.keywords {
      if vocabulary.is_sure_meaning(word, id) { is_tagged(result, keyword) }
    }
  }

  with_paths_for(vocabulary, bare.filter_map(word => sure_fit(vocabulary, word)), moved)
}

// A keyword that another path already runs through doesn't get a path of its own.
fn with_paths_for(vocabulary: Vocabulary, assigned: [Id], moved: [List<Word>]) -> List<List<Word>> {
  require every id in assigned { id < vocabulary.keywords.size }
  claim every path in moved { result.has(path) }
  claim every path in result {
    moved.has(path) or assigned.any(id => vocabulary.keywords[id].path == path)
  }

  claim every id in assigned { is_tagged(result, vocabulary.keywords[id]) }

  implied = implied_keywords(vocabulary, moved, assigned)
  added = assigned.filter(id => not implied.has(id)).map(id => vocabulary.keywords[id].path)
  paths = without_repeats(moved[..] + added[..])
  prove every id in assigned { is_tagged(paths, vocabulary.keywords[id]) } by {
    the_deepest_is_added(vocabulary, moved, assigned, paths, id)
  }

  paths
}

// This is a function for the sake of its claims. Without them, `with_paths_for` takes a long search
// to prove.
fn without_repeats(list: [List<Word>]) -> List<List<Word>> {
  claim every path in list { result.has(path) }
  claim every path in result { list.has(path) }

  Set.of(list).keys()
}

fn implied_keywords(vocabulary: Vocabulary, moved: [List<Word>], assigned: [Id]) -> Set<Id> {
  claim every id: Id {
    result.has(id) == is_implied(vocabulary, moved, assigned, id)
  }

  var implied = keywords_on(vocabulary, moved)
  for done, below in assigned {
    invariant every id: Id {
      implied.has(id) == is_implied(vocabulary, moved, assigned[..done], id)
    }

    path = vocabulary.keywords[below].path
    implied.extend(vocabulary.lineage(path[..path.size - 1]))
  }

  implied
}

fn obsolete_keys(
  vocabulary: Vocabulary,
  flat: [Word],
  old_keys: Set<Text>,
  explained: Set<Text>,
  needed: Set<Text>,
) -> Set<Text> {
  claim every key in result { not needed.has(key) }
  claim every word in flat {
    result.has(word.key)
      == (not needed.has(word.key)
        and (old_keys.has(word.key)
          or has_sure_meaning(vocabulary, word)
          or (explained.has(word.key) and has_one_meaning(vocabulary, word))))
  }

  replaced = flat.filter(
    word => old_keys.has(word.key)
      or sure_fit(vocabulary, word) is not none
      or (explained.has(word.key) and only_fit(vocabulary, word) is not none)
  )
  Set.of(words.keys(replaced.filter(word => not needed.has(word.key))))
}

fn names_on(vocabulary: Vocabulary, paths: [List<Word>]) -> Map<Text, Word> {
  claim every key, name in result { name.key == key and is_name_on(vocabulary, paths, name) }
  claim every key, _ in result { is_on(paths, key) }
  claim every keyword in vocabulary.keywords {
    if is_tagged(paths, keyword) and not keyword.is_heading { result.has(keyword.name().key) }
  }

  listed = keywords_on(vocabulary, paths).filter(id => not vocabulary.keywords[id].is_heading)
  names = listed.map(id => vocabulary.keywords[id].name())
  Map.of(names, name => (name.key, name))
}

// A path that's left for review counts too, as far as it's in the vocabulary.
fn keywords_on(vocabulary: Vocabulary, paths: [List<Word>]) -> Set<Id> {
  claim every id: Id {
    result.has(id) == (id < vocabulary.keywords.size and is_tagged(paths, vocabulary.keywords[id]))
  }

  Set.of(paths.flat_map(path => vocabulary.lineage(path)))
}

fn keywords_passed(vocabulary: Vocabulary, paths: [List<Word>]) -> Set<Id> {
  claim every id: Id {
    result.has(id) == paths.any(path => vocabulary.passes(path, id))
  }

  Set.of(paths.flat_map(path => vocabulary.passed_by(path)))
}

fn keys_on(paths: [List<Word>]) -> Set<Text> {
  claim every key: Text { result.has(key) == is_on(paths, key) }

  Set.of(paths.flat_map(path => words.keys(path)))
}

fn parent_keys_on(paths: [List<Word>]) -> Set<Text> {
  claim every key: Text { result.has(key) == is_parent_on(paths, key) }

  Set.of(paths.flat_map(path => words.keys(path[..path.size - 1])))
}

// A path accounts for each of its words in a flat list, and for their synonyms.
fn keys_explained_by(vocabulary: Vocabulary, paths: [List<Word>]) -> Set<Text> {
  claim every key: Text { result.has(key) == is_needed(vocabulary, paths, key) }

  keys_on(paths).union(synonyms_of(vocabulary, keywords_passed(vocabulary, paths)))
}

fn synonyms_of(vocabulary: Vocabulary, ids: Set<Id>) -> Set<Text> {
  claim every key: Text {
    result.has(key)
      == any id, keyword in vocabulary.keywords { ids.has(id) and has_key(keyword.synonyms, key) }
  }

  var keys = Set<Text>()
  for id in ids { keys.extend(words.keys(vocabulary.keywords[id].synonyms)) }
  keys
}

type Review { questions: List<Question> = [], unknown: List<Text> = [] }

fn Review.add_paths(edit self, vocabulary: Vocabulary, paths: [List<Word>]) {
  claim every question in old @questions { @questions.has(question) }
  claim every path in paths {
    if is_doubtful(vocabulary, path) { @questions.any(question => asks_about_path(question, path)) }
  }

  claim every question in @questions {
    (old @questions).has(question)
      or paths.any(path => is_doubtful(vocabulary, path) and asks_about_path(question, path))
  }

  for path in Set.of(paths) { @add_path(vocabulary, path) }
}

fn Review.add_words(edit self, vocabulary: Vocabulary, bare: [Word]) {
  claim every question in old @questions { @questions.has(question) }
  claim every word in bare {
    if is_unclear(vocabulary, word) {
      @questions.any(question => asks_about_word(vocabulary, question, word))
    }
  }

  claim every question in @questions {
    (old @questions).has(question)
      or bare.any(
        word => is_unclear(vocabulary, word) and asks_about_word(vocabulary, question, word)
      )
  }

  for word in Set.of(bare) { @add_word(vocabulary, word) }
}

fn Review.add_path(edit self, vocabulary: Vocabulary, path: [Word]) {
  claim if is_doubtful(vocabulary, path) {
    @questions.last() is some(question)
      and asks_about_path(question, path)
      and @questions == old @questions + [question]
  } else {
    @questions == old @questions
  }

  text = words.path_text(path)
  match vocabulary.place(path) {
    :found(_, []) => {}
    :found(id, rest) => @unknown.push(words.path_text(vocabulary.keywords[id].path + rest))
    :unknown => @unknown.push(text)
    :leftover(id) => @questions.push(Question { doubt: :leftover_path, text, candidates: [id] })
    :stray(candidates) => @questions.push(Question { doubt: :stray_path, text, candidates })
    :ambiguous(candidates) => @questions.push(Question { doubt: :ambiguous_path, text, candidates })
  }
}

fn Review.add_word(edit self, vocabulary: Vocabulary, word: Word) {
  claim if is_unclear(vocabulary, word) {
    @questions.last() is some(question)
      and asks_about_word(vocabulary, question, word)
      and @questions == old @questions + [question]
  } else {
    @questions == old @questions
  }

  candidates = vocabulary.fits(word)
  if candidates.is_empty() { @unknown.push(word.text) }
  if candidates.size > 1 {
    @questions.push(Question { doubt: :ambiguous_word, text: word.text, candidates })
  } else if vocabulary.doubtful_fit(word) is not none {
    @questions.push(Question { doubt: :leftover_word, text: word.text, candidates })
  }
}
