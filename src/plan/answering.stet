// Carries out the photographer's answers, on a photo that the vocabulary has already updated.
part of plan

// What a photo's answers do, all together. As after any move, the next plan adds the new paths'
// keywords to the flat lists, and says what's left to list.
pub type Answered {
  pub readonly paths: List<List<Word>>,
  // The keys of the words that leave the flat lists.
  obsolete: Set<Text>,
}

// `given` has the answers by the text that the report lists.
pub fn Answered.new(
  vocabulary: Vocabulary,
  paths: [List<Word>],
  flat: [Word],
  given: Map<Text, Answer>,
) -> Answered {
  moved = paths.filter_map(path => answered_path(vocabulary, path, given))
  explained = keys_explained_by(vocabulary, paths)
  bare = flat.filter(word => not explained.has(word.key))
  assigned = bare.filter_map(word => chosen_keyword(word, given))
  new_paths = with_paths_for(vocabulary, assigned, moved)
  needed = keys_explained_by(vocabulary, new_paths)
  replaced = bare.filter(word => is_replaced(word, given) and not needed.has(word.key))
  var obsolete = obsolete_keys(vocabulary, flat, keys_on(paths), explained, needed)
  obsolete.extend(words.keys(replaced))
  Answered { paths: new_paths, obsolete }
}

// Returns the words that stay in one of the photo's flat lists.
pub fn Answered.flat_list(self, list: [Word]) -> List<Word> {
  list.filter(word => not @obsolete.has(word.key))
}

// Returns none if the path is dropped.
fn answered_path(vocabulary: Vocabulary, path: [Word], given: Map<Text, Answer>) -> List<Word>? {
  // A current path isn't listed, though a flat word with the same text may be.
  if vocabulary.keyword_at(path) is not none { return copy path }
  answer = given.get(words.path_text(path)) else return copy path
  match answer.choice {
    :keyword(id) => vocabulary.keywords[id].path
    :drop => none
    :keep => copy path
  }
}

fn chosen_keyword(word: Word, given: Map<Text, Answer>) -> Id? {
  if given.get(word.text)?.choice is some(:keyword(id)) { id } else { none }
}

fn is_replaced(word: Word, given: Map<Text, Answer>) -> Bool {
  given.get(word.text) is some(answer) and answer.choice is not :keep
}
