// Reads XML into elements that remember where they are in the text, so that a caller can change one
// and keep every other byte. It checks how the markup nests, and decodes only the text it's asked
// for.
import codec
import scan { Scanner }

// An element's position in the document. The root's is 0.
pub type Id = Size

pub data Element {
  // As it's written, with its prefix.
  name: Str,
  // The values still have their character references.
  attributes: Map<Text, Str>,
  parent: Id?,
  children: List<Id> = [],
  // These are byte offsets. An element such as <a/> has its content at its end.
  start: Size,
  content_start: Size,
  content_end: Size,
  end: Size,
}

pub fn Element.local_name(self) -> Str {
  if @name.cut(':') is (_, some(local)) { local } else { @name }
}

pub type Document { pub readonly text: Str, pub readonly elements: List<Element> }
  claim is_tree(@elements)
  claim every id, element in @elements {
    has_start_tag(@text, element)
      and has_end_tag(@text, element)
      and holds_only_its_own(@elements, id)
  }

// The elements are in the text's order, and each is listed by its parent and is after its start
// tag.
pub spec fn is_tree(elements: [Element]) -> Bool {
  every id, element in elements {
    (every earlier in 0..id { elements[earlier].content_start <= element.start })
      and (if element.parent is some(parent) { parent < id and elements[parent].children.has(id) })
      and every child in element.children {
        id < child < elements.size and elements[child].parent == id
      }
  }
}

// Whatever begins inside the element is one of its descendants.
pub spec fn holds_only_its_own(elements: [Element], id: Int) -> Bool {
  0 <= id < elements.size and every later in id + 1..elements.size {
    elements[later].start >= elements[id].end
      or (elements[later].parent is some(parent) and parent >= id)
  }
}

pub spec fn has_start_tag(text: [u8], element: Element) -> Bool {
  element.start < element.content_start <= text.size
    and text[element.start] == '<'
    and appears_at(text, element.name, element.start + 1)
}

// The element ends with its own end tag, or with the tag that it began with if that ends in />.
pub spec fn has_end_tag(text: [u8], element: Element) -> Bool {
  if not (element.content_start <= element.content_end <= element.end <= text.size) { return false }
  if element.content_start == element.end { return appears_at(text, "/>", element.end - 2) }
  name_end = element.content_end + 2 + element.name.size
  appears_at(text, "</", element.content_end)
    and appears_at(text, element.name, element.content_end + 2)
    and name_end < element.end
    and text[element.end - 1] == '>'
    and every at in name_end..element.end - 1 { blank.has(text[at]) }
}

// The scanner has read the text as far as its offset.
spec fn is_reading(scanner: Scanner) -> Bool { scanner.rest == scanner.text[scanner.offset()..] }

spec fn has_moved_on(was: Scanner, now: Scanner) -> Bool {
  now.text == was.text and now.offset() >= was.offset() and (if is_reading(was) { is_reading(now) })
}

// A name with its prefix looked up. The namespace is empty if it has none.
pub data Name { namespace: Text, local: Text }

const blank = ascii_set(" \t\r\n")
const name_ends = ascii_set(" \t\r\n<>/=\"'")

pub fn parse(text: Str) -> Document {
  claim if succeeds { result.text == text }

  var scanner = scan.new(text), elements = List<Element>(), open = List<Id>()
  _ = scanner.eat("\u{feff}")
  if scanner.rest.strip_prefix("<?xml") is some(rest) and rest.skip(0, blank) > 0 {
    check_declaration(edit scanner)
  }

  loop {
    invariant scanner.text == text and is_reading(scanner)
    invariant is_tree(elements)
    invariant every at, id in open {
      id < elements.size and every below in 0..at { open[below] < id }
    }

    invariant every element in elements {
      has_start_tag(text, element) and element.content_start <= scanner.offset()
    }

    invariant every id in open {
      every later in id + 1..elements.size {
        elements[later].parent is some(parent) and parent >= id
      }
    }

    invariant every id, element in elements {
      open.has(id)
        or (element.end <= scanner.offset()
          and has_end_tag(text, element)
          and holds_only_its_own(elements, id))
    }

    _ = scanner.eat_until('<')
    start = scanner.offset()
    if scanner.is_at_end() { break }
    if skip_aside(edit scanner) or eat_cdata(edit scanner) is not none { continue }

    // A DOCTYPE could define entities that hide keywords, and XMP forbids one.
    if scanner.eat("<!") { fail scanner.error_at(start, "XMP can't have a DOCTYPE") }
    if scanner.eat("</") {
      name = scanner.eat_until_one_of(name_ends)
      expect_token(edit scanner, ">")
      id = open.pop() else fail scanner.error_at(start, "</{name}> closes nothing")
      edit element = elements[id]
      if name != element.name { fail scanner.error_at(start, "expected </{element.name}>") }
      (element.content_end, element.end) = (start, scanner.offset())
      continue
    }

    if open.last() is some(parent) {
      elements[parent].children.push(elements.size)
    } else if not elements.is_empty() {
      fail scanner.error("there's a second root element")
    }

    (element, is_closed) = read_start_tag(edit scanner, open.last())
    if not is_closed { open.push(elements.size) }
    elements.push(element)
  }

  if open.last() is some(id) {
    fail scanner.error("the file ends inside <{elements[id].name}>")
  }

  if elements.is_empty() { fail scanner.error("there's no XML in it") }
  Document { text, elements }
}

// New keywords are written in UTF-8, which would be garbled in a file that says it's anything else.
fn check_declaration(edit scanner: Scanner) {
  claim if succeeds { has_moved_on(old scanner, scanner) }

  expect_token(edit scanner, "<?xml")
  encoding = read_attributes(edit scanner).get("encoding") else "UTF-8"
  if not encoding.equals_no_case_ascii("UTF-8") and not encoding.equals_no_case_ascii("UTF8") {
    fail scanner.error("the encoding is {encoding}, and only UTF-8 is supported")
  }

  expect_token(edit scanner, "?>")
}

// Also returns whether the tag closes itself.
fn read_start_tag(edit scanner: Scanner, parent: Id?) -> (Element, Bool) {
  claim if succeeds { has_moved_on(old scanner, scanner) }
  claim if succeeds
      and is_reading(old scanner)
      and (old scanner).rest.get(0) == '<'
      and result is (element, is_closed) {
    element.parent == parent
      and element.children.is_empty()
      and element.start == (old scanner).offset()
      and element.content_start == scanner.offset()
      and element.end == scanner.offset()
      and has_start_tag(scanner.text, element)
      and (if is_closed { has_end_tag(scanner.text, element) })
  }

  start = scanner.offset()
  expect_token(edit scanner, "<")
  name = scanner.eat_until_one_of(name_ends)
  if name.is_empty() { fail scanner.error("expected a name after <") }
  attributes = read_attributes(edit scanner)
  is_closed = scanner.eat("/>")
  if not is_closed { expect_token(edit scanner, ">") }
  end = scanner.offset()
  (
    Element { name, attributes, parent, start, content_start: end, content_end: end, end },
    is_closed,
  )
}

fn read_attributes(edit scanner: Scanner) -> Map<Text, Str> {
  claim if succeeds { has_moved_on(old scanner, scanner) }

  var attributes = Map<Text, Str>()
  loop {
    scanner.skip_while(blank)
    if scanner.rest.starts_with("?>") { return attributes }
    name = scanner.eat_until_one_of(name_ends)
    if name.is_empty() { return attributes }
    if attributes.has(name) { fail scanner.error("the attribute {name} is repeated") }
    expect_token(edit scanner, "=")
    scanner.skip_while(blank)
    value = eat_between(edit scanner, "\"", "\"") else eat_between(edit scanner, "'", "'")
    attributes[name] = value else fail scanner.error("expected a quoted value")
  }
}

// The scanner's own method may skip comments too, so a proof couldn't say what it passes over.
fn expect_token(edit scanner: Scanner, token: Str) {
  claim if succeeds { has_moved_on(old scanner, scanner) }
  claim if succeeds and is_reading(old scanner) {
    appears_at(scanner.text, token, scanner.offset() - token.size)
      and (old scanner).offset() <= scanner.offset() - token.size
      and every at in (old scanner).offset()..scanner.offset() - token.size {
        blank.has(scanner.text[at])
      }
  }

  scanner.skip_while(blank)
  if not scanner.eat(token) { fail scanner.error("expected `{token}`") }
}

// Skips a comment or a processing instruction, if one comes next.
fn skip_aside(edit scanner: Scanner) -> Bool {
  eat_between(edit scanner, "<!--", "-->") is not none
    or eat_between(edit scanner, "<?", "?>") is not none
}

fn eat_cdata(edit scanner: Scanner) -> Str? { eat_between(edit scanner, "<![CDATA[", "]]>") }

// Returns none unless `opening` comes next.
fn eat_between(edit scanner: Scanner, opening: Str, closing: Str) -> Str? {
  from scanner
  claim if succeeds { has_moved_on(old scanner, scanner) }
  claim if succeeds and result is none { scanner.rest == (old scanner).rest }

  start = scanner.offset()
  if not scanner.eat(opening) { return none }
  inside = scanner.eat_until_text(closing)
  if not scanner.eat(closing) { fail scanner.error_at(start, "{opening} is never closed") }
  inside
}

// Returns an error that has the element's line.
pub fn Document.error(self, id: Id, message: Str) -> scan.ParseError {
  scan.new(@text).error_at(@elements[id].start, message)
}

// Returns the namespace that a prefix stands for at an element. The default one's prefix is empty.
pub fn Document.namespace(self, id: Id, prefix: Str) -> Text? {
  declaration = if prefix.is_empty() { "xmlns" } else { "xmlns:{prefix}" }
  var at = id
  loop {
    if @elements[at].attributes.get(declaration) is some(namespace) {
      return if namespace.has('&') { @decode(at, namespace) } else { namespace }
    }

    at = try @elements[at].parent
  }
}

pub fn Document.name(self, id: Id) -> Name {
  claim if succeeds {
    id < @elements.size and result.local == @elements[id].local_name()
  }

  written = @elements[id].name
  (prefix, some(local)) = written.cut(':')
    else return Name { namespace: @namespace(id, "") else "", local: written }

  namespace = @namespace(id, prefix) else fail @error(id, "the prefix {prefix} isn't declared")
  Name { namespace, local }
}

// Returns the text that's directly inside an element, as an XML reader would see it.
pub fn Document.own_text(self, id: Id) -> Text {
  element = @elements[id]
  var text = "", at = element.content_start
  for child in element.children {
    text.add(@decode(id, @text[at..@elements[child].start]))
    at = @elements[child].end
  }

  text + @decode(id, @text[at..element.content_end])
}

fn Document.decode(self, id: Id, source: Str) -> Text {
  if source.find_in(ascii_set("<&\r")) is none { return source }
  normalized = source.replace("\r\n", "\n").replace("\r", "\n")
  var scanner = scan.new(normalized), text = ""
  while not scanner.is_at_end() {
    if eat_cdata(edit scanner) is some(literal) {
      text.add(literal)
    } else if scanner.eat("&") {
      reference = scanner.eat_until(';')
      c = if scanner.eat(";") { referenced_char(reference) } else { none }
      text.push_char(c else fail @error(id, "an & doesn't begin a character reference"))
    } else if not skip_aside(edit scanner) {
      // Only an attribute's value can get here with one.
      if scanner.eat("<") { fail @error(id, "an attribute has a < in it") }
      text.add(scanner.eat_until_one_of(ascii_set("<&")))
    }
  }

  text
}

fn referenced_char(reference: Str) -> Char? {
  match reference {
    "amp" => '&'
    "lt" => '<'
    "gt" => '>'
    "quot" => '"'
    "apos" => '\''
    else => {
      digits = try reference.strip_prefix("#")
      code = if digits.strip_prefix("x") is some(hex) {
        hex.parse_digits(16)
      } else {
        digits.parse_digits(10)
      }

      c = try Char.of(try u32.of(try code))
      if can_hold(c) { c } else { none }
    }
  }
}

// Whether XML has any way to write the character.
pub fn can_hold(c: Char) -> Bool {
  c is '\t' | '\n' | '\r' or (c >= ' ' and c != '\u{fffe}' and c != '\u{ffff}')
}

pub fn escape(text: Str) -> Text { codec.escape_markup(text, ascii_set("&<>\r")) }
