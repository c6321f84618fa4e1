// Rules about a plan that take more than one call to state, and the steps of its proofs.
part of plan

// What the photographer can rely on in each of a photo's flat lists.
pub proof fn flat_list_is_in_step(
  vocabulary: Vocabulary,
  paths: [List<Word>],
  flat: [Word],
  list: [Word],
) {
  require every word in list { flat.has(word) }
  require Plan(vocabulary, paths, flat) returns _
  require Plan(vocabulary, paths, flat).flat_list(list) returns _

  spec plan = Plan(vocabulary, paths, flat)
  spec new = plan.flat_list(list)

  // It has each keyword on the photo's paths, apart from headings, and gains no other word.
  claim every keyword in vocabulary.keywords {
    if is_tagged(plan.paths, keyword) and not keyword.is_heading {
      has_key(new, keyword.name().key)
    }
  }

  claim every word in new { list.has(word) or is_name_on(vocabulary, plan.paths, word) }

  // An old parent goes if, and only if, no remaining path needs it. So does a former name.
  claim every word in list {
    if is_replaceable(vocabulary, paths, word) {
      has_key(new, word.key) == is_needed(vocabulary, plan.paths, word.key)
    }
  }

  claim every word in new {
    if has_sure_meaning(vocabulary, word) { is_needed(vocabulary, plan.paths, word.key) }
  }

  // A bare keyword that fits two branches, or may be a leftover, stays as it is.
  claim every word in list {
    if is_in_doubt(vocabulary, paths, plan.paths, word) { new.has(word) }
  }

  // A word that the vocabulary doesn't know is only touched if it was on a path that moved.
  claim every word in list {
    if vocabulary.lacks(word) and not new.has(word) {
      paths.any(path => has_key(path, word.key) and not plan.paths.has(path))
    }
  }
}

// A path that the photo didn't have comes from a longer path, from the same path in another
// spelling, or from a loose word that shows which keyword it means.
pub proof fn no_keyword_comes_from_a_leftover(
  vocabulary: Vocabulary,
  paths: [List<Word>],
  flat: [Word],
) {
  require Plan(vocabulary, paths, flat) returns _
  claim every new in Plan(vocabulary, paths, flat).paths {
    paths.has(new)
      or paths.any(path => path.size > 1 and becomes(vocabulary, path, new))
      or any id, keyword in vocabulary.keywords {
        keyword.path == new
          and (paths.any(path => is_at(keyword, words.keys_in(path)))
            or paths.any(path => path is [word] and vouches_for(vocabulary, word, id))
            or flat.any(word => vouches_for(vocabulary, word, id)))
      }
  }

  prove every word: Word, id: Id {
    if vocabulary.is_sure_meaning(word, id) { vouches_for(vocabulary, word, id) }
  } by {
    sure_word_vouches(vocabulary, word, id)
  }

  prove every path in paths {
    every id, keyword in vocabulary.keywords {
      if path is [word] and vocabulary.leads_to(path, 1, id) {
        is_at(keyword, words.keys_in(path)) or vocabulary.is_sure_meaning(word, id)
      }
    }
  }
}

// Planning again from the updated lists adds and removes no path and no word. A photo has up to two
// flat lists.
pub proof fn second_plan_changes_nothing(
  vocabulary: Vocabulary,
  paths: [List<Word>],
  flat: [Word],
  list: [Word],
  other_list: [Word],
  new_flat: [Word],
) {
  require every word in list { flat.has(word) }
  require every word in other_list { flat.has(word) }
  require Plan(vocabulary, paths, flat) returns _

  spec first = Plan(vocabulary, paths, flat)

  require first.flat_list(list) returns _, first.flat_list(other_list) returns _

  spec once = first.flat_list(list)

  require every word in once { new_flat.has(word) }
  require every word in new_flat { once.has(word) or first.flat_list(other_list).has(word) }
  require Plan(vocabulary, first.paths, new_flat) returns _

  spec second = Plan(vocabulary, first.paths, new_flat)

  require second.flat_list(once) returns _

  spec twice = second.flat_list(once)
  claim every path in first.paths { second.paths.has(path) }
  claim every path in second.paths { first.paths.has(path) }
  claim every word in once { has_key(twice, word.key) }
  claim every word in twice { has_key(once, word.key) }

  prove every new in first.paths { becomes(vocabulary, new, new) } by {
    if paths.first_where(path => becomes(vocabulary, path, new)) is some(path) {
      moved_path_stays(vocabulary, path, new)
    } else {
      prove every id, keyword in vocabulary.keywords {
        if keyword.path == new { becomes(vocabulary, new, new) }
      } by {
        current_path_stays(vocabulary, id, [])
      }
    }
  }

  flat_list_is_in_step(vocabulary, paths, flat, list)
  flat_list_is_in_step(vocabulary, paths, flat, other_list)
  prove is_settled(vocabulary, first.paths, new_flat)
  needs_grow(vocabulary, first.paths, second.paths)
  needs_grow(vocabulary, second.paths, first.paths)
  flat_list_is_in_step(vocabulary, first.paths, new_flat, once)
}

// The plan that follows the answers adds and removes no path. So a word that a dropped path leaves
// behind can't bring a keyword back. `paths` are an earlier plan's, with nowhere else to go.
pub proof fn answers_leave_nothing_to_guess(
  vocabulary: Vocabulary,
  paths: [List<Word>],
  flat: [Word],
  given: Map<Text, Change>,
  removed: Set<Text>,
  list: [Word],
  new_flat: [Word],
) {
  require every path in paths { becomes(vocabulary, path, path) }
  require every word in list { flat.has(word) or removed.has(word.key) }
  require Answered(vocabulary, paths, flat, given, removed) returns _

  spec answered = Answered(vocabulary, paths, flat, given, removed)

  require answered.flat_list(list) returns _
  require every word in new_flat { answered.flat_list(list).has(word) }
  require Plan(vocabulary, answered.paths, new_flat) returns _

  spec next = Plan(vocabulary, answered.paths, new_flat)
  claim every path in answered.paths { next.paths.has(path) }
  claim every path in next.paths { answered.paths.has(path) }

  prove every id, keyword in vocabulary.keywords {
    becomes(vocabulary, keyword.path, keyword.path)
  } by {
    current_path_stays(vocabulary, id, [])
  }

  prove is_settled(vocabulary, answered.paths, new_flat)
}

// What --no-synonyms takes from a photo's flat lists, and what it mustn't.
pub proof fn only_spare_synonyms_go(vocabulary: Vocabulary, paths: [List<Word>], flat: [Word]) {
  require Plan(vocabulary, paths, flat) returns _

  spec plan = Plan(vocabulary, paths, flat)

  require plan.spare_synonyms(vocabulary) returns _

  spec spare = plan.spare_synonyms(vocabulary)
  claim every key: Text {
    spare.has(key) == is_spare_synonym(vocabulary, plan.paths, key)
  }

  // The flat lists stay in step with the paths.
  claim every keyword in vocabulary.keywords {
    if is_tagged(plan.paths, keyword) and not keyword.is_heading {
      not spare.has(keyword.name().key)
    }
  }

  // A word that's left for review stays, and so does one that the vocabulary doesn't know.
  claim every word in flat {
    if is_in_doubt(vocabulary, paths, plan.paths, word) or vocabulary.lacks(word) {
      not spare.has(word.key)
    }
  }

  // A word never goes if it fits a keyword that doesn't have it as a synonym, on the photo or not.
  claim every key in spare {
    every keyword in vocabulary.keywords {
      if goes_by(keyword, key) { has_key(keyword.synonyms, key) }
    }
  }

  prove every path in plan.paths {
    every id, keyword in vocabulary.keywords {
      if runs_through(path, keyword) { vocabulary.passes(path, id) }
    }
  } by {
    lineage_is_passed(vocabulary, path, id)
  }

  prove every key in spare { is_needed(vocabulary, plan.paths, key) }
}

proof fn sure_word_vouches(vocabulary: Vocabulary, word: Word, id: Id) {
  require vocabulary.is_sure_meaning(word, id)
  claim vouches_for(vocabulary, word, id)

  if not vocabulary.keywords[id].former_paths.any(path => path is [name] and name.key == word.key) {
    prove every owner in vocabulary.keywords {
      every former in owner.former_paths {
        every at in 0..former.size {
          if former[at].key == word.key { vocabulary.passes(former, id) }
        }
      }
    } by {
      sure_word_is_passed(vocabulary, word, id, owner, former, at)
    }
  }
}

proof fn moved_path_stays(vocabulary: Vocabulary, path: [Word], new: [Word]) {
  require becomes(vocabulary, path, new)
  claim becomes(vocabulary, new, new)

  prove every known in 1..=path.size {
    every id, keyword in vocabulary.keywords {
      if vocabulary.leads_to(path, known, id) and new == keyword.path + path[known..] {
        becomes(vocabulary, new, new)
      }
    }
  } by {
    current_path_stays(vocabulary, id, path[known..])
  }
}

proof fn current_path_stays(vocabulary: Vocabulary, id: Id, rest: [Word]) {
  require id < vocabulary.keywords.size
  require every word in rest { vocabulary.lacks(word) }

  spec known = vocabulary.keywords[id].path.size
  spec path = vocabulary.keywords[id].path + rest
  claim becomes(vocabulary, path, path)

  prove vocabulary.leads_to(path, known, id)
}

// A keyword that gets no path because one below it does is still on a path in the end.
proof fn the_deepest_is_added(
  vocabulary: Vocabulary,
  moved: [List<Word>],
  assigned: [Id],
  paths: [List<Word>],
  id: Id,
) {
  require assigned.has(id)
  require every path in moved { paths.has(path) }
  require every other in assigned {
    other < vocabulary.keywords.size
      and (is_implied(vocabulary, moved, assigned, other)
        or paths.has(vocabulary.keywords[other].path))
  }

  claim is_tagged(paths, vocabulary.keywords[id])
  decreases assigned.count(
    other => vocabulary.keywords[other].path.size > vocabulary.keywords[id].path.size
  )

  if assigned.first_where(other => is_above(vocabulary.keywords[id], vocabulary.keywords[other]))
      is some(below) {
    the_deepest_is_added(vocabulary, moved, assigned, paths, below)
  }
}

// More paths need more words.
proof fn needs_grow(vocabulary: Vocabulary, some_paths: [List<Word>], paths: [List<Word>]) {
  require every path in some_paths { paths.has(path) }
  claim every keyword in vocabulary.keywords {
    if is_tagged(some_paths, keyword) { is_tagged(paths, keyword) }
  }

  claim every key: Text {
    if is_on(some_paths, key) { is_on(paths, key) }
  }

  claim every key: Text {
    if is_needed(vocabulary, some_paths, key) { is_needed(vocabulary, paths, key) }
  }
}
