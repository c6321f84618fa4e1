// Applies the vocabulary to the text of one sidecar.
import ./plan { Plan }
import ./sidecar { Keywords }
import ./vocabulary { Vocabulary }
import ./words { Word }

pub data Update {
  plan: Plan,
  before: Keywords,
  after: Keywords,
  // Other programs' keyword lists in the file, which aren't updated.
  foreign_lists: List<Text>,
  // The whole new file, or none if it doesn't change.
  contents: List<u8>?,
}

pub fn Update.new(vocabulary: Vocabulary, text: Str) -> Update {
  // Everything outside the keyword lists stays byte for byte the same.
  claim if succeeds and result.contents is some(bytes) { sidecar.parse(text).is_kept_in(bytes) }

  file = sidecar.parse(text)
  before = file.keywords()
  var paths = List<List<Word>>(), flat = List<Word>()
  for property, items in before {
    if property is :paths { paths = items.map(words.split_path) } else { flat += as_words(items) }
  }

  plan = Plan(vocabulary, paths, flat)
  var after = Keywords()
  for property, items in before {
    after[property] = if property is :paths {
      plan.paths.map(words.path_text)
    } else {
      plan.flat_list(as_words(items)).map(word => word.text)
    }
  }

  contents = if after == before { none } else { file.rewritten(after) }
  if contents is some(bytes) and not reads_back(bytes, after) {
    panic("a rewritten sidecar has the planned keywords")
  }

  Update { plan, before, after, foreign_lists: file.foreign_lists, contents }
}

fn as_words(items: [Text]) -> List<Word> { items.map(item => Word(item)) }

fn reads_back(contents: [u8], keywords: Keywords) -> Bool {
  text = contents.utf8() else return false
  (sidecar.parse(text).keywords() == keywords) catch _ { false }
}
