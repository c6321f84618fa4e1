// The terms in which a vocabulary's claims are stated. None of them calls the code that it judges.
// `has_alone` and `had_name` check Keyword's methods of the same names, so keep them apart.
part of vocabulary

// A keyword goes by its name, its synonyms and the last word of each former path.
pub spec fn goes_by(keyword: Keyword, key: Str) -> Bool {
  has_name_or_synonym(keyword, key) or keyword.former_paths.any(path => ends_in(path, key))
}

spec fn has_name_or_synonym(keyword: Keyword, key: Str) -> Bool {
  ends_in(keyword.path, key) or keyword.synonyms.any(word => word.key == key)
}

// The keyword has the word by itself: as its name, as a synonym or on a `was:` line of its own.
spec fn has_alone(keyword: Keyword, key: Str) -> Bool {
  has_name_or_synonym(keyword, key) or had_name(keyword, key)
}

spec fn had_name(keyword: Keyword, key: Str) -> Bool {
  keyword.former_paths.any(former => former is [name] and name.key == key)
}

spec fn ends_in(path: [Word], key: Str) -> Bool { path.last() is some(word) and word.key == key }

// The word means this keyword, and there's no other that it could mean.
pub spec fn Vocabulary.is_only_meaning(self, word: Word, id: Int) -> Bool {
  0 <= id < @keywords.size
    and every other, keyword in @keywords { goes_by(keyword, word.key) == (other == id) }
}

// The word fits just one keyword, but on its own it may be left over from another path. A `was:`
// line with the word alone says that it isn't.
pub spec fn Vocabulary.may_be_leftover(self, word: Word) -> Bool {
  any id, keyword in @keywords {
    @is_only_meaning(word, id)
      and not had_name(keyword, word.key)
      and (not has_name_or_synonym(keyword, word.key) or @is_lost_parent(word.key))
  }
}

// The word is a parent on some former path which, cut off after it, doesn't lead to one keyword.
// If it does lead to one, that keyword goes by the word.
spec fn Vocabulary.is_lost_parent(self, key: Str) -> Bool {
  opaque

  @keywords.any(keyword => keyword.former_paths.any(former => @is_lost_on(former, key)))
}

spec fn Vocabulary.is_lost_on(self, former: [Word], key: Str) -> Bool {
  any size in 1..former.size {
    former[size - 1].key == key and @is_lost(keys_in(former)[..size])
  }
}

spec fn Vocabulary.is_lost(self, keys: [Text]) -> Bool {
  every id in 0..@keywords.size { not @can_only_mean(keys, id) }
}

// Even with no path around it, the word is taken for this keyword.
pub spec fn Vocabulary.is_sure_meaning(self, word: Word, id: Int) -> Bool {
  @is_only_meaning(word, id) and not @may_be_leftover(word)
}

// No keyword goes by the word.
pub spec fn Vocabulary.lacks(self, word: Word) -> Bool {
  every keyword in @keywords { not goes_by(keyword, word.key) }
}

// Every keyword that goes by the word has it as a synonym.
pub spec fn Vocabulary.is_always_synonym(self, key: Str) -> Bool {
  every keyword in @keywords {
    if goes_by(keyword, key) { keyword.synonyms.any(word => word.key == key) }
  }
}

pub spec fn is_at(keyword: Keyword, keys: [Text]) -> Bool { keys_in(keyword.path) == keys }

// The path is the keyword's, or goes on below it.
pub spec fn runs_through(path: [Word], keyword: Keyword) -> Bool {
  keyword.path.size <= path.size and is_at(keyword, keys_in(path)[..keyword.path.size])
}

pub spec fn was_at(keyword: Keyword, keys: [Text]) -> Bool {
  keyword.former_paths.any(former => keys_in(former) == keys)
}

// The path ends in the keyword's name or a former name, or is one of its whole former paths.
spec fn would_bring_children(keyword: Keyword, keys: [Text]) -> Bool {
  key = keys.last() else return false
  ends_in(keyword.path, key) or had_name(keyword, key) or was_at(keyword, keys)
}

// The path with these keys could mean this keyword. A current path comes first, then a whole former
// path, and then a word below something that the rest of the path could mean. The last word of a
// whole former path counts by itself only if it's bare.
pub spec fn Vocabulary.could_mean(self, keys: [Text], id: Int, is_bare: Bool) -> Bool {
  decreases keys.size

  key = keys.last() else return false
  keyword = @keywords.get(id) else return false
  if @keywords.any(other => is_at(other, keys)) { return is_at(keyword, keys) }
  if keys.size == 1 {
    if is_bare { return goes_by(keyword, key) }
    return has_alone(keyword, key)
      and @keywords.any(other => has_alone(other, key) and may_have_been_top(other, key))
  }

  if @keywords.any(other => was_at(other, keys)) { return was_at(keyword, keys) }
  has_alone(keyword, key)
    and keyword.parent is some(parent)
    and @could_mean(keys[..keys.size - 1], parent, is_bare)
}

spec fn may_have_been_top(keyword: Keyword, key: Str) -> Bool {
  keyword.parent is none or had_name(keyword, key)
}

// A path of one word is as bare as a flat word, unless it's a top-level keyword.
pub spec fn Vocabulary.is_leftover_path(self, path: [Word]) -> Bool {
  path is [word]
    and @may_be_leftover(word)
    and not @keywords.any(keyword => is_at(keyword, keys_in(path)))
}

// The path's first `known` words can mean nothing but this keyword, and the vocabulary has none of
// the words after them. A synonym isn't enough to bring such words along.
pub spec fn Vocabulary.leads_to(self, path: [Word], known: Int, id: Int) -> Bool {
  1 <= known <= path.size
    and 0 <= id < @keywords.size
    and not @is_leftover_path(path)
    and (every at in known..path.size { @lacks(path[at]) })
    and (known == path.size or would_bring_children(@keywords[id], keys_in(path)[..known]))
    and every other in 0..@keywords.size {
      @could_mean(keys_in(path)[..known], other, path.size == 1) == (other == id)
    }
}

// The path begins with words that can mean nothing but this keyword, by its current path or an old
// one. The rest of the path may lead somewhere else, or nowhere.
//
// A path of one word is a bare keyword, so the last words of whole former paths count for it too,
// as they don't at the start of a longer one. If that gives it a second meaning, it passes neither.
// If it may be a leftover, it can still pass its keyword, whose synonyms wait with it for review.
pub spec fn Vocabulary.passes(self, path: [Word], id: Int) -> Bool {
  keyword = @keywords.get(id) else return false
  if path is [word] {
    return is_at(keyword, keys_in(path))
      or (@is_only_meaning(word, id) and may_have_been_top(keyword, word.key))
  }

  any size in 1..=path.size { @can_only_mean(keys_in(path)[..size], id) }
}

spec fn Vocabulary.can_only_mean(self, keys: [Text], id: Int) -> Bool {
  every other in 0..@keywords.size { @could_mean(keys, other, false) == (other == id) }
}

spec fn lists(by_word: Map<Text, List<Id>>, key: Str, id: Int) -> Bool {
  by_word.get(key) is some(ids) and ids.has(id)
}

// The keyword has this whole path, now or on a `was:` line. Or else it has the last word by itself,
// and the words before that spell out its parent.
spec fn Vocabulary.spells_out(self, keys: [Text], id: Int) -> Bool {
  decreases keys.size

  key = keys.last() else return false
  keyword = @keywords.get(id) else return false
  if is_at(keyword, keys) or was_at(keyword, keys) { return true }
  above = keys[..keys.size - 1]
  has_alone(keyword, key)
    and (above.is_empty() or (keyword.parent is some(parent) and @spells_out(above, parent)))
}

spec fn Vocabulary.are_meanings(self, ids: [Id], keys: [Text], is_bare: Bool) -> Bool {
  ids.all_distinct(id => id) and every id: Id { ids.has(id) == @could_mean(keys, id, is_bare) }
}
