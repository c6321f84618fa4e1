// Reads the photographer's answers to the report, and finds the one that holds for a photo:
//
//     2026/Smith
//       Wrap -> Props|Wrap
//       Release -> (drop)
//     2026/Smith/IMG_0002.xmp
//       Wrap -> (keep)
import unicode
import ./lines { Line }
import ./vocabulary { Id, Vocabulary }
import ./words

pub type Choice = keyword(Id) | drop | keep

pub data Answer { line_number: Int, choice: Choice }

// The names on the real path of a folder or a sidecar, from the root down.
pub type Place = List<Text>

pub fn place_at(real_path: Str) -> Place {
  real_path.split('/').filter(name => not name.is_empty()).map(name => copy name)
}

pub type Answers {
  // For the keys of each word or path that's answered, what each place says.
  by_subject: Map<List<Text>, Map<Place, Answer>> = Map(),
}

pub spec fn Answers.is_empty(self) -> Bool { @by_subject.is_empty() }

// What this very place says about a word or a path, by its keys.
spec fn Answers.given_at(self, place: [Text], subject: [Text]) -> Answer? {
  (try @by_subject.get(subject)).get(place)
}

pub fn Answers.new() -> Answers {
  claim result.is_empty()

  Answers {}
}

// Returns the nearest answer for a word or a path that a sidecar's report lists.
pub fn Answers.find(self, sidecar: [Text], listed: Str) -> Answer? {
  spec subject = subject_of(listed)

  // It's from a place that holds the sidecar, and none of the places inside that one has an answer.
  claim if result is some(answer) {
    any depth in 0..=sidecar.size {
      @given_at(sidecar[..depth], subject) == answer and every deeper in depth + 1..=sidecar.size {
        @given_at(sidecar[..deeper], subject) is none
      }
    }
  }

  claim if result is none {
    every depth in 0..=sidecar.size { @given_at(sidecar[..depth], subject) is none }
  }

  claim if @is_empty() { result is none }

  places = try @by_subject.get(subject_of(listed))
  for depth in reverse 0..sidecar.size + 1 {
    if places.get(sidecar[..depth]) is some(answer) { return answer }
  }

  none
}

// A flat word may have bars in it too, and the report lists it just as it would a path.
fn subject_of(text: Str) -> List<Text> { words.keys(words.split_path(text)) }

pub table Problem   | message: Str {
  no_such_place     | "this place isn't an existing folder or .xmp file"
  unreachable_place | "this place can't be looked at"
  no_place_above    | "an answer has to be indented below a folder or an .xmp file"
  no_arrow          | "an answer needs a ->"
  empty_side        | "an answer needs something on each side of its ->"
  bad_choice        | "after the -> comes a keyword's whole current path, (drop) or (keep)"
  duplicate         | "this is already answered for the same place"
}

Problem is Shown {
  fn text(self) -> Text { @message }
}

// `locate` returns where a place really is.
pub fn parse(text: Str, vocabulary: Vocabulary, locate: fn(Str) -> Place fails Problem) -> Answers {
  var answers = Answers(), place: Place? = none
  lines.read(text, line => {
    if line.indent.is_empty() {
      place = locate(line.content)
    } else {
      answers.add(vocabulary, place else fail Problem.no_place_above, line)
    }
  })

  answers
}

fn Answers.add(edit self, vocabulary: Vocabulary, place: Place, line: Line) {
  (left, some(right)) = line.content.cut_text("->") else fail Problem.no_arrow
  if unicode.trim(left).is_empty() or unicode.trim(right).is_empty() { fail Problem.empty_side }
  choice = parse_choice(vocabulary, right) else fail Problem.bad_choice
  edit places = @by_subject.get_or_insert(subject_of(left), Map())
  if places.has(place) { fail Problem.duplicate }
  places[place] = Answer { line_number: line.number, choice }
}

fn parse_choice(vocabulary: Vocabulary, text: Str) -> Choice? {
  match unicode.name_key(text) {
    "(drop)" => :drop
    "(keep)" => :keep
    else => :keyword(try vocabulary.keyword_at(words.split_path(text)))
  }
}
