// What a run tells the photographer.
import printf
import ./plan { Question }
import ./sidecar
import ./update { Update }
import ./vocabulary { Vocabulary }
import ./words

pub type Report {
  is_preview: Bool,
  done: Int = 0,
  changed: Int = 0,
  to_review: Int = 0,
  // The real paths of what failed.
  failed: Set<Text> = Set(),
  // The sidecars that raise each question. One decision usually settles them all.
  questions: Map<Question, List<Text>> = Map(),
  // How many sidecars have each keyword that the vocabulary doesn't.
  unknown: Map<Text, Int> = Map(),
}
  claim @to_review >= 0 and (@to_review == 0) == @questions.is_empty()

pub spec fn Report.has_failures(self) -> Bool { not @failed.is_empty() }

pub spec fn Report.has_questions(self) -> Bool { not @questions.is_empty() }

pub spec fn Report.asks(self, question: Question, name: Str) -> Bool {
  @questions.get(question) is some(names) and names.has(name)
}

pub fn Report.new(is_preview: Bool) -> Report { Report { is_preview } }

pub fn Report.add(edit self, name: Str, update: Update) {
  // Each of its questions is listed with its name, and no earlier one is dropped.
  claim every question in update.questions { @asks(question, name) }
  claim every question: Question, earlier: Text {
    if (old self).asks(question, earlier) { @asks(question, earlier) }
  }

  claim @has_questions() == ((old self).has_questions() or not update.questions.is_empty())
  claim @has_failures() == (old self).has_failures()

  @done += 1
  if update.contents is not none { @changed += 1 }
  if not update.questions.is_empty() { @to_review += 1 }
  for question in update.questions { @questions.get_or_insert(question, []).push(name) }
  for text in Set.of(update.unknown) { @unknown.increment(text) }
}

// Returns false if it was already counted.
pub fn Report.add_failure(edit self, real: Str) -> Bool { @failed.add(real) }

pub fn Report.exit_code(self) -> u8 {
  claim (result == 3) == @has_failures()
  claim (result == 1) == (@has_questions() and not @has_failures())
  claim (result == 0) == (not @has_questions() and not @has_failures())

  if not @failed.is_empty() { return 3 }
  if @to_review > 0 { 1 } else { 0 }
}

// Returns the lines that end a run.
pub fn Report.lines(self, vocabulary: Vocabulary) -> List<Text> {
  // Each question is there, with the sidecars that raise it.
  claim every question, names in @questions {
    result.has(question_line(question, vocabulary))
      and every name in names { result.has(name_line(name)) }
  }

  var lines = List<Text>()
  if not @unknown.is_empty() { lines.push("Not in the vocabulary, and kept:") }
  for text in @unknown.keys().sorted() {
    lines.push("  \"{shown(text)}\" in {sidecars(@unknown[text])}")
  }

  if not @questions.is_empty() { lines.push("To review, and left as it is:") }
  lines += @review_lines(vocabulary)
  verb = if @is_preview { "would change" } else { "changed" }
  counts = [(@changed, verb), (@to_review, "to review"), (@failed.size, "failed")].map(
    ((count, label)) => "{count.with_commas()} {label}"
  )
  lines.push("{sidecars(@done + @failed.size)}: {counts.join(", ")}.")
  if @is_preview and @changed > 0 { lines.push("Nothing was saved. To save, add --apply.") }
  lines
}

fn Report.review_lines(self, vocabulary: Vocabulary) -> List<Text> {
  claim every question, names in @questions {
    result.has(question_line(question, vocabulary))
      and every name in names { result.has(name_line(name)) }
  }

  var lines = List<Text>()
  for question, names in @questions {
    lines.push(question_line(question, vocabulary))
    lines += names.map(name => name_line(name))
  }

  lines
}

fn sidecars(count: Int) -> Text { count.with_noun("sidecar", "sidecars") }

fn question_line(question: Question, vocabulary: Vocabulary) -> Text {
  "  {shown(wording(question, vocabulary))}"
}

fn name_line(name: Str) -> Text { "    {shown(name)}" }

fn wording(question: Question, vocabulary: Vocabulary) -> Text {
  choices = question.candidates
    .map(id => "\"{words.path_text(vocabulary.keywords[id].path)}\"")
    .join(" or ")
  leftover = "a leftover from another path"
  match question.doubt {
    :ambiguous_word => "The bare keyword \"{question.text}\" could be {choices}."
    :leftover_word => "The bare keyword \"{question.text}\" could be {choices} or {leftover}."
    :ambiguous_path => "The path \"{question.text}\" could be {choices}."
    :leftover_path => "The path \"{question.text}\" could be {choices} or {leftover}."
    :stray_path => "The path \"{question.text}\" resembles {choices}, but no `was:` line moves it."
  }
}

// Returns the lines that say how one sidecar changes.
pub fn changes(name: Str, update: Update) -> List<Text> {
  var lines: List<Text> = [shown(name)]
  for number in update.answer_lines { lines.push("  = answer on line {number}") }
  for property in sidecar.Property.all {
    before = update.before.get(property) else continue
    after = update.after.get(property) else panic("an update keeps every list")
    (was, now) = (Set.of(before), Set.of(after))
    for item in was.difference(now) { lines.push("  - {property.noun} {shown(item)}") }
    for item in now.difference(was) { lines.push("  + {property.noun} {shown(item)}") }
    if was.size < before.size { lines.push("  - repeats in {property.label()}") }
  }

  for list in update.foreign_lists { lines.push("  ! {shown(list)} isn't updated") }
  lines
}

// File names and keywords come from other programs, and mustn't steer the terminal.
fn shown(text: Str) -> Text { printf.replace_control_chars(text) }
