// Carries out the photographer's answers, on a photo that the vocabulary has already updated.
part of plan

// An answer that replaces or drops something. A (keep) only stops the report from listing it, which
// Update.new sees to.
pub type Change = Answer where it.choice is not :keep

// Returns the changes that the answers ask for, by the text that the plan lists.
pub fn changes_for(plan: Plan, answers: Answers, place: Place) -> Map<Text, Change> {
  claim every listed, answer in result {
    plan.lists(listed) and answers.find(place, listed) == answer and is_change(answer)
  }

  claim every listed: Text {
    if plan.lists(listed) and is_change(answers.find(place, listed)) { result.has(listed) }
  }

  var given = Map<Text, Change>()
  for listed in plan.listed() {
    if answers.find(place, listed) is some(answer) and answer.choice is not :keep {
      given[listed] = answer
    }
  }

  given
}

// What a photo's answers do, all together. As after any move, the next plan adds the new paths'
// keywords to the flat lists, and says what's left to list.
pub type Answered {
  pub readonly paths: List<List<Word>>,
  // The keys of the words that leave the flat lists.
  pub readonly obsolete: Set<Text>,
}

// `given` is from `changes_for`. `removed` is what an earlier round found obsolete, which a path
// from this one may need after all.
pub fn Answered.new(
  vocabulary: Vocabulary,
  paths: [List<Word>],
  flat: [Word],
  given: Map<Text, Change>,
  removed: Set<Text>,
) -> Answered {
  // A path stays unless it's answered, and a current path always does.
  claim every path in paths {
    if not is_answered(vocabulary, path, given) { result.paths.has(path) }
  }

  // Each keyword that's chosen is given, and the photo gets no other path.
  claim every id, keyword in vocabulary.keywords {
    if is_chosen_for_path(vocabulary, paths, given, id) { result.paths.has(keyword.path) }
  }

  claim every id, keyword in vocabulary.keywords {
    if is_chosen_for_word(vocabulary, paths, flat, given, id) { is_tagged(result.paths, keyword) }
  }

  claim every new in result.paths {
    (paths.has(new) and not is_answered(vocabulary, new, given))
      or any id, keyword in vocabulary.keywords {
        keyword.path == new
          and (is_chosen_for_path(vocabulary, paths, given, id)
            or is_chosen_for_word(vocabulary, paths, flat, given, id))
      }
  }

  // A flat word goes if it's answered or would go after a move, unless a remaining path needs it.
  claim every word in flat {
    result.obsolete.has(word.key)
      == (not is_needed(vocabulary, result.paths, word.key)
        and (removed.has(word.key)
          or is_replaceable(vocabulary, paths, word)
          or (not is_needed(vocabulary, paths, word.key)
            and flat.any(same => same.key == word.key and given.has(same.text)))))
  }

  claim every key in removed {
    result.obsolete.has(key) == not is_needed(vocabulary, result.paths, key)
  }

  moved = paths.filter_map(path => answered_path(vocabulary, path, given))
  prove every new in moved {
    (paths.has(new) and not is_answered(vocabulary, new, given))
      or any id, keyword in vocabulary.keywords {
        keyword.path == new and is_chosen_for_path(vocabulary, paths, given, id)
      }
  }

  explained = keys_explained_by(vocabulary, paths)
  bare = flat.filter(word => not explained.has(word.key))
  assigned = bare.filter_map(word => chosen_keyword(word, given))
  prove every id in assigned { is_chosen_for_word(vocabulary, paths, flat, given, id) }
  new_paths = with_paths_for(vocabulary, assigned, moved)
  needed = keys_explained_by(vocabulary, new_paths)
  followed = obsolete_keys(vocabulary, flat, keys_on(paths), explained, needed)
  answered = answered_keys(flat, given).difference(explained)
  leaving = followed.union(answered).union(removed)
  prove every word in flat {
    if not needed.has(word.key) {
      leaving.has(word.key)
        == (removed.has(word.key)
          or is_replaceable(vocabulary, paths, word)
          or answered.has(word.key))
    }
  }

  Answered { paths: new_paths, obsolete: leaving.difference(needed) }
}

// Returns the words that stay in one of the photo's flat lists.
pub fn Answered.flat_list(self, list: [Word]) -> List<Word> {
  claim every word: Word {
    result.has(word) == (list.has(word) and not @obsolete.has(word.key))
  }

  list.filter(word => not @obsolete.has(word.key))
}

// Returns none if the path is dropped.
fn answered_path(vocabulary: Vocabulary, path: [Word], given: Map<Text, Change>) -> List<Word>? {
  claim if not is_answered(vocabulary, path, given) {
    result is some(new) and new == path
  } else if given.get(words.path_text(path))?.choice is some(:keyword(id)) {
    id < vocabulary.keywords.size and result == vocabulary.keywords[id].path
  } else {
    result is none
  }

  // A current path isn't listed, though a flat word with the same text may be.
  if vocabulary.keyword_at(path) is not none { return copy path }
  change = given.get(words.path_text(path)) else return copy path
  if change.choice is :keyword(id) { vocabulary.keywords[id].path } else { none }
}

fn chosen_keyword(word: Word, given: Map<Text, Change>) -> Id? {
  if given.get(word.text)?.choice is some(:keyword(id)) { id } else { none }
}

// Returns the keys of the words that are replaced or dropped.
fn answered_keys(flat: [Word], given: Map<Text, Change>) -> Set<Text> {
  claim every key: Text {
    result.has(key) == flat.any(word => word.key == key and given.has(word.text))
  }

  Set.of(words.keys(flat.filter(word => given.has(word.text))))
}
