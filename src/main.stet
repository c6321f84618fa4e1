// keyword-tree VOCABULARY PATH... [--answers FILE] [--no-synonyms] [--apply]
import cli
import file_changes
import io
import scan
import system
import ./answers { Answers, Place }
import ./lines { Mistake }
import ./report { Report }
import ./search { Found, Operand, find_sidecars, is_xmp }
import ./update { Update }
import ./vocabulary { Vocabulary }

// Applies a reorganized keyword tree to XMP sidecars. Without --apply, it only shows the changes.
data Options {
  vocabulary: cli.File,  // the indented keyword tree, with its former names and synonyms
  paths: Paths,          // .xmp files, or folders to search for them
  answers: cli.File?,    // what to do with the words and paths that the report lists
  no_synonyms: Bool,     // clear the synonyms of each photo's keywords out of its flat lists
  apply: Bool,           // save the changes
}

type Paths = List<cli.File> where it.size > 0

Options is cli.Cli {
  vocabulary as "VOCABULARY", paths as "PATH", answers as "--answers FILE"
}

// Why the run couldn't start.
type Refusal { message: Text }

// A sidecar is only ever replaced by the update of what it still holds.
claim before file_changes.Snapshot.replace_if_unchanged(seen, _, contents) {
  last Update.new(_, text, _, _, _) returned update
    and seen.bytes == text.bytes
    and update.contents == contents
}

claim never uses files except [
  files.read,
  file_changes.snapshot,
  file_changes.Snapshot.replace_if_unchanged,
  io.sync_parent,
]

fn main() -> u8 {
  claim every run returned code { result == code }

  options = cli.read<Options>("keyword-tree", reject_repeats: true) catch e { return cli.report(e) }
  run(options) catch refusal {
    complain(refusal.message)
    2
  }
}

fn complain(message: Str) { Log.line("keyword-tree: {system.unquoted_line(message)}") }

fn run(options: Options) -> u8 {
  // A preview writes nothing.
  claim if not options.apply { file_changes.Snapshot.replace_if_unchanged never called }

  // No sidecar that was found is skipped, and --apply and --no-synonyms hold for each.
  claim if succeeds {
    last find_sidecars returned found
      and every _, path in found.sidecars { update_file(path: path) called }
  }

  claim before update_file(should_save: should_save) { should_save == options.apply }
  claim before update_file(no_synonyms: no_synonyms) { no_synonyms == options.no_synonyms }

  // Each gets the answers for where it really is. A mistake in them stops the run before it saves.
  claim before update_file(_, used, place, path, _, _) {
    last find_sidecars returned found
      and (any real, its_path in found.sidecars {
        its_path == path and place == answers.place_at(real)
      })
      and if options.answers is none {
        used.is_empty()
      } else {
        last read_answers returned read and identical(used, read)
      }
  }

  // The exit code says when something needs review, unless it says that something failed.
  claim if succeeds and result != 3 {
    update_file never failed and result == if was_asked() { 1 } else { 0 }
  }

  claim if succeeds and result != 3 {
    last find_sidecars returned found and found.failures.is_empty()
  }

  claim if succeeds and result == 3 { complain called }

  // The report that's printed has every question of every sidecar.
  claim if succeeds {
    last Report.lines(summary, _) returned lines
      and print_lines(lines) called
      and has_every_question(summary)
  }

  tree = read_vocabulary(options.vocabulary.path())
  given = if options.answers is some(file) { read_answers(file.path(), tree) } else { Answers() }
  var summary = Report(is_preview: not options.apply)
  search = find_sidecars(options.paths.map(file => read_operand(file.path())))
  for real, error in search.failures {
    invariant every done, _ in search.failures { _rest.has(done) or summary.has_failures() }
    invariant not summary.has_questions()
    invariant if summary.has_failures() { complain called }

    report_failure(edit summary, search, real, error.unquoted())
  }

  for real, path in search.sidecars {
    invariant summary.has_failures() or search.failures.is_empty()
    invariant summary.has_questions() == was_asked()
    invariant summary.has_failures() or update_file never failed
    invariant if summary.has_failures() { complain called }
    invariant has_every_question(summary)
    invariant every done, its_path in search.sidecars {
      _rest.has(done) or update_file(path: its_path) called
    }

    name = path.display()
    place = answers.place_at(real)
    update = update_file(tree, given, place, path, options.no_synonyms, options.apply) catch e {
      report_failure(edit summary, search, real, match e {
        io.Error(error) => error.unquoted()
        scan.ParseError(error) => "{name}:{error.line}: {error.message}"
      })

      continue
    }

    summary.add(name, update)

    // This step makes the loop's proof much quicker.
    prove summary.has_questions() == was_asked()
    if update.contents is not none { print_lines(report.changes(name, update)) }
  }

  print_lines(summary.lines(tree))
  summary.exit_code()
}

fn report_failure(edit summary: Report, found: Found, real: Str, message: Str) {
  (cause, reason) = found.cause_of(real, message)
  if summary.add_failure(cause) { complain(reason) }
}

spec fn was_asked() -> Bool {
  any update_file returned update { not update.questions.is_empty() }
}

spec fn has_every_question(summary: Report) -> Bool {
  every update_file returned update {
    every question in update.questions {
      any name: Text { summary.asks(question, name) }
    }
  }
}

fn print_lines(lines: [Text]) {
  claim io.printed() == lines.flat_map(line => "{line}\n".bytes)

  for line in lines { Console.print(line) }
}

fn read_vocabulary(path: Path) -> Vocabulary {
  tree = parse_file(path, text => vocabulary.parse(text))
  if tree.keywords.is_empty() {
    fail Refusal { message: "{path.display()}: it has no keywords" }
  }

  tree
}

fn read_answers(path: Path, tree: Vocabulary) -> Answers {
  parse_file(path, text => answers.parse(text, tree, place => locate(place, path)))
}

fn parse_file<T: Owned>(path: Path, parse: fn(Str) -> T fails Mistake) -> T {
  text = io.read_text(path) catch e { fail Refusal { message: e.unquoted() } }
  parse(text) catch mistake {
    fail Refusal { message: "{path.display()}:{mistake.line_number}: {mistake.message}" }
  }
}

// Returns where one of the answers' places really is. That may be anywhere, so this only looks at
// it, and never opens it.
fn locate(place: Str, answers_file: Path) -> Place {
  {
    start = if place.starts_with("/") {
      ""
    } else {
      "{io.real_path(answers_file).cut_last('/').0}/"
    }

    path = system.any_path(start + place).any_links()
    stat = io.stat(path) else fail answers.Problem.no_such_place
    real = io.real_path(path)
    is_sidecar = stat.kind is :file and (is_xmp(place) or is_xmp(real))
    if stat.kind is not :folder and not is_sidecar { fail answers.Problem.no_such_place }
    answers.place_at(real)
  } catch io.Error(_) {
    fail answers.Problem.unreachable_place
  }
}

fn read_operand(path: Path) -> Operand {
  operand = Operand(path) catch e { fail Refusal { message: e.unquoted() } }

  // A pattern such as shoot/* also matches raw files and backups.
  if not operand.is_folder and not is_xmp(path.display()) {
    fail Refusal { message: "{path.display()}: it isn't a folder or an .xmp file" }
  }

  operand
}

fn update_file(
  tree: Vocabulary,
  given: Answers,
  place: Place,
  path: Path,
  no_synonyms: Bool,
  should_save: Bool,
) -> Update {
  // The update is by this vocabulary, these answers and this option, for what this file holds.
  claim if succeeds {
    last file_changes.snapshot(read, _) returned seen
      and read == path
      and last Update.new(used, text, used_answers, used_place, used_no_synonyms) returned update
      and identical(used, tree)
      and identical(used_answers, given)
      and used_place == place
      and used_no_synonyms == no_synonyms
      and seen.bytes == text.bytes
      and identical(update, result)
  }

  // With --apply, a change that's reported has been saved, and to the same file.
  claim before file_changes.Snapshot.replace_if_unchanged(_, saved, _) { saved == path }
  claim if succeeds and should_save and result.contents is not none {
    file_changes.Snapshot.replace_if_unchanged returned _
  }

  seen = file_changes.snapshot(path)
  bytes = seen.bytes else fail io.error(path, :missing)
  text = bytes.utf8() else fail io.error(path, :not_utf8)
  update = Update(tree, text, given, place, no_synonyms)

  if not should_save { return update }

  if update.contents is some(contents) {
    // If a photo editor has saved the sidecar since it was read, this fails and keeps that edit.
    seen.replace_if_unchanged(path, contents)
  } else {
    // An interrupted run may have replaced the file without making that durable.
    io.sync_parent(path)
  }

  update
}
