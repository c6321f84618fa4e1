// Applies the vocabulary, and then the answers, to the text of one sidecar.
import ./answers { Answers, Choice, Place }
import ./plan { Answered, Change, Plan, Question, changes_for, has_no_change }
import ./sidecar { Keywords, Property }
import ./vocabulary { Vocabulary }
import ./words { Word }

pub data Update {
  before: Keywords,
  after: Keywords,
  // The line of each answer that was applied, in order.
  answer_lines: List<Int>,
  // What's left for the report to list.
  questions: List<Question>,
  unknown: List<Text>,
  // Other programs' keyword lists in the file, which aren't updated.
  foreign_lists: List<Text>,
  // The whole new file, or none if it doesn't change.
  contents: List<u8>?,
}

// `place` is where the sidecar really is.
pub fn Update.new(
  vocabulary: Vocabulary,
  text: Str,
  answers: Answers = Answers(),
  place: Place = [],
  no_synonyms: Bool = false,
) -> Update {
  // Everything outside the keyword lists stays byte for byte the same.
  claim if succeeds and result.contents is some(bytes) { sidecar.parse(text).is_kept_in(bytes) }

  // The outcome is decided from all of the sidecar's lists.
  claim if sidecar.parse(text) returns file {
    succeeds and identical(result.before, file.keywords())
  }

  spec decided = Rules { vocabulary, answers, place, no_synonyms }.decide(result.before)

  // The new lists are the outcome's, and they're what the new contents read back as.
  claim if succeeds { identical(result.after, decided.after) }
  claim if succeeds { (result.contents is none) == (result.after == result.before) }
  claim if succeeds and result.contents is some(bytes) { reads_back(bytes, result.after) }

  // Each question is left for the report, unless it's answered with (keep).
  claim if succeeds {
    every question: Question {
      result.questions.has(question)
        == (decided.plan.questions.has(question)
          and answers.find(place, question.text)?.choice != Choice.keep)
    }
  }

  file = sidecar.parse(text)
  before = file.keywords()
  outcome = Rules { vocabulary, answers, place, no_synonyms }.decide(before)
  after = take outcome.after
  contents = if after == before { none } else { file.rewritten(after) }
  if contents is some(bytes) and not reads_back(bytes, after) {
    panic("a rewritten sidecar has the planned keywords")
  }

  Update {
    before,
    after,
    answer_lines: outcome.answer_lines.keys().sorted(),
    questions: outcome.plan.questions.filter(
      question => answers.find(place, question.text) is none
    ),
    unknown: outcome.plan.unknown.filter(listed => answers.find(place, listed) is none),
    foreign_lists: file.foreign_lists,
    contents,
  }
}

// All that decides one sidecar's keywords, apart from the lists that it has.
type Rules {
  vocabulary: read Vocabulary,
  answers: read Answers,
  place: read Place,
  no_synonyms: Bool,
}

// Where a photo stands after the vocabulary's update, or after a round of answers.
type Outcome {
  // The latest plan, and what it makes of the lists.
  plan: Plan,
  after: Keywords,
  // The lines of the answers so far, and the keys of the flat words that they've taken away.
  answer_lines: Set<Int> = Set(),
  removed_by_answers: Set<Text> = Set(),
}

// Answers see only the lists that a run without them would save, so it's all the same whether an
// earlier run saved those.
fn Rules.decide(self, lists: Keywords) -> Outcome {
  // Unless an answer here is for something that's listed, the vocabulary's update is all there is.
  claim if has_no_change(@planned(lists).plan, @answers, @place) {
    identical(result, @planned(lists))
  }

  claim identical(result, @with_answers(@planned(lists).after, @planned(lists)))

  // In the end the lists and the questions are one plan's, and no answer is left to apply.
  claim @is_planned(result) and has_no_change(result.plan, @answers, @place)

  unanswered = @planned(lists)
  @with_answers(unanswered.after, unanswered)
}

// Applies the vocabulary and --no-synonyms, as a run without answers does.
fn Rules.planned(self, lists: Keywords) -> Outcome {
  claim identical(result.plan, Plan(@vocabulary, paths_in(lists), flat_words_in(lists)))
  claim identical(result.after, @planned_lists(result.plan, lists))
  claim @is_planned(result)
  claim result.answer_lines.is_empty() and result.removed_by_answers.is_empty()

  plan = Plan(@vocabulary, paths_in(lists), flat_words_in(lists))
  Outcome { after: @planned_lists(plan, lists), plan }
}

// Each answer settles what it's for, but an answered path can leave a synonym to list. So there are
// up to two rounds.
fn Rules.with_answers(self, unanswered_lists: Keywords, take previous: Outcome) -> Outcome {
  claim if has_no_change((old previous).plan, @answers, @place) { identical(result, old previous) }

  // Otherwise those answers are carried out, and the rest is decided from there.
  claim if changes_for((old previous).plan, @answers, @place) returns due and not due.is_empty() {
    identical(
      result,
      @with_answers(unanswered_lists, @next_round(unanswered_lists, old previous, due)),
    )
  }

  claim if @is_planned(old previous) { @is_planned(result) }
  claim has_no_change(result.plan, @answers, @place)

  changes = changes_for(previous.plan, @answers, @place)
  if changes.is_empty() { return previous }

  prove changes.has(changes.keys()[0])
  @with_answers(unanswered_lists, @next_round(unanswered_lists, previous, changes))
}

// Carries out one round of answers, and plans again. The new flat lists start from those before any
// answer, so a word that an earlier round removed is back in its place if a new path needs it.
fn Rules.next_round(
  self,
  unanswered_lists: Keywords,
  previous: Outcome,
  changes: Map<Text, Change>,
) -> Outcome {
  spec round = Answered(
    @vocabulary,
    previous.plan.paths,
    flat_words_in(previous.after),
    changes,
    previous.removed_by_answers,
  )

  spec replanned = @planned(answered_lists(round, unanswered_lists))
  claim identical(result.plan, replanned.plan) and identical(result.after, replanned.after)
  claim identical(result.removed_by_answers, round.obsolete)
  claim @is_planned(result)

  flat = flat_words_in(previous.after)
  answered = Answered(@vocabulary, previous.plan.paths, flat, changes, previous.removed_by_answers)
  new_lines = Set.of(changes.map((_, change) => change.line_number))
  Outcome {
    ..@planned(answered_lists(answered, unanswered_lists)),
    answer_lines: previous.answer_lines.union(new_lines),
    removed_by_answers: answered.obsolete,
  }
}

spec fn Rules.is_planned(self, outcome: Outcome) -> Bool {
  any lists: Keywords {
    identical(outcome.plan, Plan(@vocabulary, paths_in(lists), flat_words_in(lists)))
      and identical(outcome.after, @planned_lists(outcome.plan, lists))
  }
}

fn paths_in(keywords: Keywords) -> List<List<Word>> {
  claim result == (keywords.get(:paths) else []).map(item => words.split_path(item))

  (keywords.get(:paths) else return []).map(words.split_path)
}

fn flat_words_in(keywords: Keywords) -> List<Word> {
  claim every word: Word {
    result.has(word)
      == any property, items in keywords { property is not :paths and as_words(items).has(word) }
  }

  var flat = List<Word>()
  for property, items in keywords {
    if property is not :paths { flat += as_words(items) }
  }

  flat
}

fn Rules.planned_lists(self, plan: Plan, before: Keywords) -> Keywords {
  claim every property: Property { result.has(property) == before.has(property) }
  claim if before.has(:paths) {
    result.get(:paths) == plan.paths.map(path => words.path_text(path))
  }

  claim every property, items in before {
    if property is not :paths and not @no_synonyms {
      result.get(property) == plan.flat_list(as_words(items)).map(word => word.text)
    }
  }

  // The option takes just the spare synonyms from each flat list, and the rest keep their order.
  claim every property, items in before {
    if property is not :paths and @no_synonyms {
      result.get(property)
        == plan.flat_list(as_words(items))
          .filter(word => not plan.spare_synonyms(@vocabulary).has(word.key))
          .map(word => word.text)
    }
  }

  cleared: Set<Text> = if @no_synonyms { plan.spare_synonyms(@vocabulary) } else { Set() }
  with_lists(
    before,
    plan.paths,
    list => plan.flat_list(list).filter(word => not cleared.has(word.key)),
  )
}

fn answered_lists(answered: Answered, before: Keywords) -> Keywords {
  claim every property: Property { result.has(property) == before.has(property) }
  claim if before.has(:paths) {
    result.get(:paths) == answered.paths.map(path => words.path_text(path))
  }

  claim every property, items in before {
    if property is not :paths {
      result.get(property) == answered.flat_list(as_words(items)).map(word => word.text)
    }
  }

  with_lists(before, answered.paths, list => answered.flat_list(list))
}

// Returns the same lists with these paths, and with what `new_flat` makes of each flat list.
fn with_lists(
  before: Keywords,
  paths: [List<Word>],
  new_flat: fn([Word]) -> List<Word>,
) -> Keywords {
  claim every property: Property { result.has(property) == before.has(property) }
  claim if before.has(:paths) {
    result.get(:paths) == paths.map(path => words.path_text(path))
  }

  claim every property, items in before {
    if property is not :paths {
      result.get(property) == new_flat(as_words(items)).map(word => word.text)
    }
  }

  var after = Keywords()
  for property, items in before {
    invariant if before.has(:paths) and not _rest.has(:paths) {
      after.get(:paths) == paths.map(path => words.path_text(path))
    }

    after[property] = if property is :paths {
      paths.map(words.path_text)
    } else {
      new_flat(as_words(items)).map(word => word.text)
    }
  }

  after
}

fn as_words(items: [Text]) -> List<Word> {
  claim result.size == items.size and every at, item in items { result[at] == Word(item) }

  items.map(item => Word(item))
}

fn reads_back(contents: [u8], keywords: Keywords) -> Bool {
  claim if result {
    contents.utf8() is some(text) and sidecar.parse(text).keywords() == keywords
  }

  text = contents.utf8() else return false
  (sidecar.parse(text).keywords() == keywords) catch _ { false }
}
