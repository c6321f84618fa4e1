// Applies the vocabulary to the text of one sidecar.
import ./plan { Plan }
import ./sidecar { Keywords, Property }
import ./vocabulary { Vocabulary }
import ./words { Word }

pub data Update {
  plan: Plan,
  before: Keywords,
  after: Keywords,
  // Other programs' keyword lists in the file, which aren't updated.
  foreign_lists: List<Text>,
  // The whole new file, or none if it doesn't change.
  contents: List<u8>?,
}

pub fn Update.new(vocabulary: Vocabulary, text: Str) -> Update {
  // Everything outside the keyword lists stays byte for byte the same.
  claim if succeeds and result.contents is some(bytes) { sidecar.parse(text).is_kept_in(bytes) }

  // The plan is made from all of the sidecar's paths and flat words.
  claim if sidecar.parse(text) returns file {
    succeeds and identical(result.before, file.keywords())
  }

  claim if succeeds {
    identical(result.plan, Plan(vocabulary, paths_in(result.before), flat_words_in(result.before)))
  }

  // The new lists are the plan's, and they're what the new contents read back as.
  claim if succeeds {
    identical(result.after, planned_lists(result.plan, result.before))
  }

  claim if succeeds { (result.contents is none) == (result.after == result.before) }
  claim if succeeds and result.contents is some(bytes) { reads_back(bytes, result.after) }

  file = sidecar.parse(text)
  before = file.keywords()
  plan = Plan(vocabulary, paths_in(before), flat_words_in(before))
  after = planned_lists(plan, before)
  contents = if after == before { none } else { file.rewritten(after) }
  if contents is some(bytes) and not reads_back(bytes, after) {
    panic("a rewritten sidecar has the planned keywords")
  }

  Update { plan, before, after, foreign_lists: file.foreign_lists, contents }
}

fn paths_in(keywords: Keywords) -> List<List<Word>> {
  claim result == (keywords.get(:paths) else []).map(item => words.split_path(item))

  (keywords.get(:paths) else return []).map(words.split_path)
}

fn flat_words_in(keywords: Keywords) -> List<Word> {
  claim every word: Word {
    result.has(word)
      == any property, items in keywords { property is not :paths and as_words(items).has(word) }
  }

  var flat = List<Word>()
  for property, items in keywords {
    if property is not :paths { flat += as_words(items) }
  }

  flat
}

fn planned_lists(plan: Plan, before: Keywords) -> Keywords {
  claim every property: Property { result.has(property) == before.has(property) }
  claim if before.has(:paths) {
    result.get(:paths) == plan.paths.map(path => words.path_text(path))
  }

  claim every property, items in before {
    if property is not :paths {
      result.get(property) == plan.flat_list(as_words(items)).map(word => word.text)
    }
  }

  var after = Keywords()
  for property, items in before {
    invariant if before.has(:paths) and not _rest.has(:paths) {
      after.get(:paths) == plan.paths.map(path => words.path_text(path))
    }

    after[property] = if property is :paths {
      plan.paths.map(words.path_text)
    } else {
      plan.flat_list(as_words(items)).map(word => word.text)
    }
  }

  after
}

fn as_words(items: [Text]) -> List<Word> {
  claim result.size == items.size and every at, item in items { result[at] == Word(item) }

  items.map(item => Word(item))
}

fn reads_back(contents: [u8], keywords: Keywords) -> Bool {
  claim if result {
    contents.utf8() is some(text) and sidecar.parse(text).keywords() == keywords
  }

  text = contents.utf8() else return false
  (sidecar.parse(text).keywords() == keywords) catch _ { false }
}
