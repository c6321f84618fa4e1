// Reads the vocabulary file, which is an indented outline:
//
//     Props
//       Wraps
//         {swaddling cloth}
//         was: Fabrics
//         was: Studio|Cloths
import unicode
import ./lines { Line, Mistake }
import ./words { Word }

pub data Keyword {
  // From the top level down to this keyword's own name.
  path: List<Word>,
  // A position in the outline's list, where parents come before their children.
  parent: Size?,
  // A heading is written in brackets. It's on paths, but isn't added to flat lists.
  is_heading: Bool,
  synonyms: List<Word> = [],
  // A former name is a path of one word.
  former_paths: List<List<Word>> = [],
}

pub fn Keyword.name(self) -> read Word { @path[@path.size - 1] }

pub fn Keyword.has_synonym(self, key: Str) -> Bool { @synonyms.any(word => word.key == key) }

// Returns true if a `was:` line has the word alone.
pub fn Keyword.had_name(self, key: Str) -> Bool {
  @former_paths.any(former => former is [name] and name.key == key)
}

// Returns true if it has the word by itself: as its name, as a synonym or as a former name.
pub fn Keyword.has_alone(self, key: Str) -> Bool {
  @name().key == key or @has_synonym(key) or @had_name(key)
}

pub table Problem  | message: Str {
  bad_indent       | "the indentation doesn't line up with a line above"
  empty_name       | "a name is empty"
  bad_character    | "a name has a tab or another control character in it"
  bar_in_name      | "only a `was:` line can have a | in it"
  unclosed_synonym | "a synonym needs a } at the end of its line"
  no_keyword_above | "a synonym or a `was:` line has to be indented below its keyword"
  below_a_note     | "nothing can be indented below a synonym or a `was:` line"
  duplicate        | "this keyword is already listed under the same parent"
  still_in_use     | "this former name is still a keyword, so old photos would look like new ones"
}

Problem is Shown {
  fn text(self) -> Text { @message }
}

type Entry = keyword(Word) | heading(Word) | synonym(Word) | former(List<Word>)

// A line that later ones may be indented below. `keyword` is none for a synonym or a `was:` line.
type Level { indent: Text, keyword: Size? }

// The path that a `was:` line says is out of date.
type Retired { line_number: Int, keys: List<Text>, keyword: Size }

type Outline {
  keywords: List<Keyword> = [],
  by_path: Map<List<Text>, Size> = Map(),
  levels: List<Level> = [],
  retired: List<Retired> = [],
}

pub fn parse(text: Str) -> List<Keyword> {
  var outline = Outline {}

  // `read` drops one byte order mark. A second would become an unseen part of the first keyword.
  lines.read(text.trim_prefix("\u{feff}"), line => outline.add_line(line))

  // If a path were both current and out of date, a second run would move its photos again.
  for retired in outline.retired {
    if outline.by_path.get(retired.keys) is some(owner) and owner != retired.keyword {
      fail Mistake(retired.line_number, Problem.still_in_use)
    }
  }

  take outline.keywords
}

fn Outline.add_line(edit self, line: Line) {
  parent = @climb_to(line.indent)
  var keyword: Size? = none
  match parse_entry(line.content) {
    :keyword(name) => keyword = @add_keyword(parent, name, is_heading: false)
    :heading(name) => keyword = @add_keyword(parent, name, is_heading: true)
    :synonym(word) => @keywords[parent else fail Problem.no_keyword_above].synonyms.push(word)
    :former(path) => @add_former(parent else fail Problem.no_keyword_above, path, line.number)
  }

  @levels.push(Level { indent: line.indent, keyword })
}

// Closes the levels that a line with this indentation ends, and returns the keyword that it's
// below.
fn Outline.climb_to(edit self, indent: Str) -> Size? {
  if @levels.find_where(level => level.indent == indent) is some(depth) {
    @levels.truncate(depth)
  } else if @levels.last() is some(above) {
    if not indent.starts_with(above.indent) { fail Problem.bad_indent }
  } else if not indent.is_empty() {
    fail Problem.bad_indent
  }

  level = try @levels.last()
  level.keyword else fail Problem.below_a_note
}

fn Outline.path_below(self, parent: Size?, name: Word) -> List<Word> {
  if parent is some(id) { @keywords[id].path + [name] } else { [name] }
}

fn Outline.add_keyword(edit self, parent: Size?, name: Word, is_heading: Bool) -> Size {
  path = @path_below(parent, name)
  keys = words.keys(path)
  if @by_path.has(keys) { fail Problem.duplicate }
  id = @keywords.size
  @by_path[keys] = id
  @keywords.push(Keyword { path, parent, is_heading })
  id
}

fn Outline.add_former(edit self, id: Size, former: [Word], line_number: Int) {
  path = if former is [name] { @path_below(@keywords[id].parent, name) } else { copy former }
  @retired.push(Retired { line_number, keys: words.keys(path), keyword: id })
  @keywords[id].former_paths.push(former)
}

fn parse_entry(content: Str) -> Entry {
  if content.cut(':') is (label, some(former)) and label.equals_no_case_ascii("was") {
    return :former(former.split('|').map(name => parse_name(name)))
  }

  if content.strip_prefix("\{") is some(rest) {
    return :synonym(parse_name(rest.strip_suffix("}") else fail Problem.unclosed_synonym))
  }

  if content.strip_prefix("[") is some(rest) and rest.strip_suffix("]") is some(name) {
    return :heading(parse_name(name))
  }

  :keyword(parse_name(content))
}

fn parse_name(text: Str) -> Word {
  name = unicode.trim(text)
  if name.is_empty() { fail Problem.empty_name }
  if name.has('|') { fail Problem.bar_in_name }

  // XML has no way to write most of these.
  if name.chars.any(c => c < ' ' or c is '\u{fffe}' | '\u{ffff}') { fail Problem.bad_character }
  Word(name)
}
