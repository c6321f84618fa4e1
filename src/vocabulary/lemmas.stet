// What mustn't happen to a path, and the steps of other proofs about a vocabulary.
part of vocabulary

// What mustn't happen to a path, whatever the rules for following one are.
pub proof fn no_path_is_misplaced(vocabulary: Vocabulary, path: [Word], id: Id) {
  require id < vocabulary.keywords.size and path.size > 0

  spec keyword = vocabulary.keywords[id]
  spec keys = keys_in(path)
  spec is_sent_there = vocabulary.place(path) is :found(found, []) and found == id
  spec is_current = vocabulary.keywords.any(other => is_at(other, keys))
  spec is_shared = any at, other in vocabulary.keywords { at != id and was_at(other, keys) }

  // A current path stays where it is.
  claim if is_at(keyword, keys) { is_sent_there }

  // A former path goes to the keyword that lists it, and is left if two do.
  claim if was_at(keyword, keys) and not is_current and path.size > 1 and not is_shared {
    is_sent_there
  }

  claim if was_at(keyword, keys) and not is_current and is_shared {
    vocabulary.place(path) is not :found(_, _)
  }

  // A path that ends in one of the vocabulary's words only goes to a keyword that goes by that
  // word, so a No can't become a Yes.
  claim if vocabulary.place(path) is :found(found, rest)
      and found == id
      and not vocabulary.lacks(path[path.size - 1]) {
    rest.is_empty() and goes_by(keyword, keys[keys.size - 1])
  }
}

// Unknown words go below a keyword only if they followed its name, or one of its `was:` lines. So a
// synonym alone never puts them there.
pub proof fn no_synonym_adopts_unknown_words(vocabulary: Vocabulary, path: [Word]) {
  claim if vocabulary.place(path) is :found(id, rest) and not rest.is_empty() {
    keyword = vocabulary.keywords[id]
    above = keys_in(path)[..path.size - rest.size]
    key = above[above.size - 1]
    ends_in(keyword.path, key) or was_at(keyword, [key]) or was_at(keyword, above)
  }
}

// A whole former path never moves another path just because they share its last word.
pub proof fn no_path_moves_by_a_last_word(vocabulary: Vocabulary, path: [Word]) {
  require path.size > 1
  claim if vocabulary.place(path) is :found(id, rest) {
    vocabulary.spells_out(keys_in(path)[..path.size - rest.size], id)
  }

  prove every known in 1..=path.size {
    every id in 0..vocabulary.keywords.size {
      if vocabulary.leads_to(path, known, id) { vocabulary.spells_out(keys_in(path)[..known], id) }
    }
  } by {
    meaning_is_spelled_out(vocabulary, keys_in(path)[..known], id)
  }
}

// If a word is taken for a keyword, and no `was:` line has it alone, then no former path that it's
// on leads anywhere else.
pub proof fn sure_word_is_passed(
  vocabulary: Vocabulary,
  word: Word,
  id: Id,
  owner: Keyword,
  former: [Word],
  at: Size,
) {
  require vocabulary.is_sure_meaning(word, id)
  require not had_name(vocabulary.keywords[id], word.key)
  require vocabulary.keywords.has(owner) and owner.former_paths.has(former)
  require at < former.size and former[at].key == word.key
  claim vocabulary.passes(former, id)

  spec cut = keys_in(former)[..at + 1]
  prove not vocabulary.is_lost_on(former, word.key)
  prove every other in 0..vocabulary.keywords.size {
    if vocabulary.could_mean(cut, other, false) { other == id }
  }
}

// A path passes each keyword that it runs through, so those keywords keep their synonyms.
pub proof fn lineage_is_passed(vocabulary: Vocabulary, path: [Word], id: Id) {
  require id < vocabulary.keywords.size and runs_through(path, vocabulary.keywords[id])
  claim vocabulary.passes(path, id)
}

proof fn meaning_is_spelled_out(vocabulary: Vocabulary, keys: [Text], id: Id) {
  require vocabulary.could_mean(keys, id, false)
  claim vocabulary.spells_out(keys, id)
  decreases keys.size

  above = keys[..keys.size - 1]
  if vocabulary.keywords[id].parent is some(parent)
      and vocabulary.could_mean(above, parent, false) {
    meaning_is_spelled_out(vocabulary, above, parent)
  }
}
