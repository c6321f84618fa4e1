// The terms in which a plan's claims are stated. None of them calls the code that it judges.
part of plan

spec fn is_on(paths: [List<Word>], key: Str) -> Bool { paths.any(path => has_key(path, key)) }

spec fn has_key(list: [Word], key: Str) -> Bool { list.any(word => word.key == key) }

spec fn is_tagged(paths: [List<Word>], keyword: Keyword) -> Bool {
  paths.any(path => runs_through(path, keyword))
}

// The word is on one of the paths, or is a synonym of a keyword that one of them passes.
spec fn is_needed(vocabulary: Vocabulary, paths: [List<Word>], key: Str) -> Bool {
  is_on(paths, key) or any id, keyword in vocabulary.keywords {
    has_key(keyword.synonyms, key) and paths.any(path => vocabulary.passes(path, id))
  }
}

// The word is the name of a keyword on one of the paths, and that isn't a heading.
spec fn is_name_on(vocabulary: Vocabulary, paths: [List<Word>], word: Word) -> Bool {
  vocabulary.keywords.any(
    keyword => is_tagged(paths, keyword) and not keyword.is_heading and keyword.path.last() == word
  )
}

// The word is a synonym of a keyword that one of the paths runs through.
spec fn is_synonym_on(vocabulary: Vocabulary, paths: [List<Word>], key: Str) -> Bool {
  vocabulary.keywords.any(keyword => is_tagged(paths, keyword) and has_key(keyword.synonyms, key))
}

spec fn is_parent_on(paths: [List<Word>], key: Str) -> Bool {
  paths.any(path => any at in 0..path.size - 1 { path[at].key == key })
}

// The word is on the photo as a synonym, and not also as a keyword's name or as a parent. And every
// keyword that it fits, on the photo or not, has it as a synonym.
spec fn is_spare_synonym(vocabulary: Vocabulary, paths: [List<Word>], key: Str) -> Bool {
  is_synonym_on(vocabulary, paths, key)
    and vocabulary.is_always_synonym(key)
    and not is_parent_on(paths, key)
    and not any name: Word { name.key == key and is_name_on(vocabulary, paths, name) }
}

spec fn has_one_meaning(vocabulary: Vocabulary, word: Word) -> Bool {
  any id in 0..vocabulary.keywords.size { vocabulary.is_only_meaning(word, id) }
}

spec fn has_sure_meaning(vocabulary: Vocabulary, word: Word) -> Bool {
  has_one_meaning(vocabulary, word) and not vocabulary.may_be_leftover(word)
}

// The flat word is on an old path, is a bare keyword that's assigned, or is an old path's synonym
// that fits nothing else.
spec fn is_replaceable(vocabulary: Vocabulary, paths: [List<Word>], word: Word) -> Bool {
  is_on(paths, word.key)
    or has_sure_meaning(vocabulary, word)
    or (is_needed(vocabulary, paths, word.key) and has_one_meaning(vocabulary, word))
}

spec fn leads_nowhere(vocabulary: Vocabulary, path: [Word]) -> Bool {
  every known in 1..=path.size {
    every id in 0..vocabulary.keywords.size { not vocabulary.leads_to(path, known, id) }
  }
}

// A path goes where the vocabulary leads it, with the words below that keyword. Or else it stays.
spec fn becomes(vocabulary: Vocabulary, path: [Word], new: [Word]) -> Bool {
  if leads_nowhere(vocabulary, path) { return new == path }
  any known in 1..=path.size {
    any id, keyword in vocabulary.keywords {
      vocabulary.leads_to(path, known, id) and new == keyword.path + path[known..]
    }
  }
}

// A flat word that no new path needs. It fits two keywords and is on no old path, or else it's bare
// and may be a leftover.
spec fn is_in_doubt(
  vocabulary: Vocabulary,
  paths: [List<Word>],
  new_paths: [List<Word>],
  word: Word,
) -> Bool {
  not is_on(paths, word.key)
    and not is_needed(vocabulary, new_paths, word.key)
    and (is_ambiguous(vocabulary, word)
      or (vocabulary.may_be_leftover(word) and not is_needed(vocabulary, paths, word.key)))
}

spec fn is_unclear(vocabulary: Vocabulary, word: Word) -> Bool {
  is_ambiguous(vocabulary, word) or vocabulary.may_be_leftover(word)
}

spec fn is_ambiguous(vocabulary: Vocabulary, word: Word) -> Bool {
  not vocabulary.lacks(word) and not has_one_meaning(vocabulary, word)
}

// The question names the word, and offers every keyword that goes by it.
spec fn asks_about_word(vocabulary: Vocabulary, question: Question, word: Word) -> Bool {
  doubt: Doubt = if is_ambiguous(vocabulary, word) { :ambiguous_word } else { :leftover_word }
  question.doubt == doubt and question.text == word.text and every id: Id {
    question.candidates.has(id)
      == (id < vocabulary.keywords.size and goes_by(vocabulary.keywords[id], word.key))
  }
}

// A path that has some of the vocabulary's words, but that doesn't lead to just one keyword.
spec fn is_doubtful(vocabulary: Vocabulary, path: [Word]) -> Bool {
  leads_nowhere(vocabulary, path) and path.any(word => not vocabulary.lacks(word))
}

spec fn asks_about_path(question: Question, path: [Word]) -> Bool {
  question.doubt is :ambiguous_path | :leftover_path | :stray_path
    and question.text == path.map(word => word.text).join("|")
}

// A flat word that isn't there because of one of the photo's paths can mean nothing but the keyword
// that has the new path.
spec fn is_for_bare_word(
  vocabulary: Vocabulary,
  paths: [List<Word>],
  flat: [Word],
  new: [Word],
) -> Bool {
  any id, keyword in vocabulary.keywords {
    keyword.path == new
      and flat.any(
        word => vocabulary.is_sure_meaning(word, id) and not is_needed(vocabulary, paths, word.key)
      )
  }
}

// The word is enough, by itself, to show that a photo has this keyword. A `was:` line has it alone,
// or else it's the name or a synonym, and each former path that could have left it behind passes
// this keyword anyway.
spec fn vouches_for(vocabulary: Vocabulary, word: Word, id: Int) -> Bool {
  keyword = vocabulary.keywords.get(id) else return false
  if keyword.former_paths.any(former => former is [name] and name.key == word.key) { return true }
  is_name = keyword.path.last() is some(name) and name.key == word.key
  (is_name or has_key(keyword.synonyms, word.key)) and every other in vocabulary.keywords {
    every former in other.former_paths {
      if has_key(former, word.key) { vocabulary.passes(former, id) }
    }
  }
}

// One of the flat words can mean nothing but the keyword that has this path.
spec fn is_certain(vocabulary: Vocabulary, flat: [Word], path: [Word]) -> Bool {
  any id, keyword in vocabulary.keywords {
    keyword.path == path and flat.any(word => vocabulary.is_sure_meaning(word, id))
  }
}

spec fn is_above(keyword: Keyword, other: Keyword) -> Bool {
  keyword.path.size < other.path.size and runs_through(other.path, keyword)
}

spec fn is_implied(vocabulary: Vocabulary, moved: [List<Word>], assigned: [Id], id: Id) -> Bool {
  vocabulary.keywords.get(id) is some(keyword)
    and (is_tagged(moved, keyword)
      or assigned.any(
        other => vocabulary.keywords.get(other) is some(below) and is_above(keyword, below)
      ))
}

// No path has anywhere else to go, and no flat word is waiting for a path.
spec fn is_settled(vocabulary: Vocabulary, paths: [List<Word>], flat: [Word]) -> Bool {
  (every path in paths { becomes(vocabulary, path, path) }) and every word in flat {
    if has_sure_meaning(vocabulary, word) { is_needed(vocabulary, paths, word.key) }
  }
}

// Nothing that the plan lists has an answer other than (keep).
pub spec fn has_no_change(plan: Plan, answers: Answers, place: Place) -> Bool {
  every listed: Text {
    if plan.lists(listed) { not is_change(answers.find(place, listed)) }
  }
}

spec fn is_change(found: Answer?) -> Bool { found is some(answer) and answer.choice is not :keep }

spec fn chooses(given: Map<Text, Change>, text: Str, id: Int) -> Bool {
  given.get(text) is some(answer) and answer.choice is :keyword(chosen) and chosen == id
}

// The path isn't a current one, and an answer replaces or drops it.
spec fn is_answered(vocabulary: Vocabulary, path: [Word], given: Map<Text, Change>) -> Bool {
  given.has(path.map(word => word.text).join("|"))
    and not vocabulary.keywords.any(keyword => is_at(keyword, words.keys_in(path)))
}

spec fn is_chosen_for_path(
  vocabulary: Vocabulary,
  paths: [List<Word>],
  given: Map<Text, Change>,
  id: Int,
) -> Bool {
  paths.any(
    path => is_answered(vocabulary, path, given)
      and chooses(given, path.map(word => word.text).join("|"), id)
  )
}

spec fn is_chosen_for_word(
  vocabulary: Vocabulary,
  paths: [List<Word>],
  flat: [Word],
  given: Map<Text, Change>,
  id: Int,
) -> Bool {
  flat.any(word => not is_needed(vocabulary, paths, word.key) and chooses(given, word.text, id))
}
