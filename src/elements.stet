// Reads XML into elements that remember where they are in the text, so that a caller can change one
// and keep every other byte. It checks how the markup nests, and decodes only the text it's asked
// for.
import codec
import scan { Scanner }

// An element's position in the document. The root's is 0.
pub type Id = Size

pub data Element {
  // As it's written, with its prefix.
  name: Str,
  // The values still have their character references.
  attributes: Map<Text, Str>,
  parent: Id?,
  children: List<Id> = [],
  // These are byte offsets. An element such as <a/> has its content at its end.
  start: Size,
  content_start: Size,
  content_end: Size,
  end: Size,
}

pub type Document { pub readonly text: Str, pub readonly elements: List<Element> }

// A name with its prefix looked up. The namespace is empty if it has none.
pub data Name { namespace: Text, local: Text }

const blank = ascii_set(" \t\r\n")
const name_ends = ascii_set(" \t\r\n<>/=\"'")

pub fn parse(text: Str) -> Document {
  var scanner = scan.new(text), elements = List<Element>(), open = List<Id>()
  _ = scanner.eat("\u{feff}")
  if scanner.rest.strip_prefix("<?xml") is some(rest) and rest.skip(0, blank) > 0 {
    check_declaration(edit scanner)
  }

  loop {
    _ = scanner.eat_until('<')
    start = scanner.offset()
    if scanner.is_at_end() { break }
    if skip_aside(edit scanner) or eat_cdata(edit scanner) is not none { continue }

    // A DOCTYPE could define entities that hide keywords, and XMP forbids one.
    if scanner.eat("<!") { fail scanner.error_at(start, "XMP can't have a DOCTYPE") }
    if scanner.eat("</") {
      name = scanner.eat_until_one_of(name_ends)
      scanner.expect_token(">")
      id = open.pop() else fail scanner.error_at(start, "</{name}> closes nothing")
      edit element = elements[id]
      if name != element.name { fail scanner.error_at(start, "expected </{element.name}>") }
      (element.content_end, element.end) = (start, scanner.offset())
      continue
    }

    if open.last() is some(parent) {
      elements[parent].children.push(elements.size)
    } else if not elements.is_empty() {
      fail scanner.error("there's a second root element")
    }

    (element, is_closed) = read_start_tag(edit scanner, open.last())
    if not is_closed { open.push(elements.size) }
    elements.push(element)
  }

  if open.last() is some(id) {
    fail scanner.error("the file ends inside <{elements[id].name}>")
  }

  if elements.is_empty() { fail scanner.error("there's no XML in it") }
  Document { text, elements }
}

// New keywords are written in UTF-8, which would be garbled in a file that says it's anything else.
fn check_declaration(edit scanner: Scanner) {
  scanner.expect_token("<?xml")
  encoding = read_attributes(edit scanner).get("encoding") else "UTF-8"
  if not encoding.equals_no_case_ascii("UTF-8") and not encoding.equals_no_case_ascii("UTF8") {
    fail scanner.error("the encoding is {encoding}, and only UTF-8 is supported")
  }

  scanner.expect_token("?>")
}

// Also returns whether the tag closes itself.
fn read_start_tag(edit scanner: Scanner, parent: Id?) -> (Element, Bool) {
  start = scanner.offset()
  scanner.expect_token("<")
  name = scanner.eat_until_one_of(name_ends)
  if name.is_empty() { fail scanner.error("expected a name after <") }
  attributes = read_attributes(edit scanner)
  is_closed = scanner.eat("/>")
  if not is_closed { scanner.expect_token(">") }
  end = scanner.offset()
  (
    Element { name, attributes, parent, start, content_start: end, content_end: end, end },
    is_closed,
  )
}

fn read_attributes(edit scanner: Scanner) -> Map<Text, Str> {
  var attributes = Map<Text, Str>()
  loop {
    scanner.skip_while(blank)
    if scanner.rest.starts_with("?>") { return attributes }
    name = scanner.eat_until_one_of(name_ends)
    if name.is_empty() { return attributes }
    if attributes.has(name) { fail scanner.error("the attribute {name} is repeated") }
    scanner.expect_token("=")
    scanner.skip_while(blank)
    value = eat_between(edit scanner, "\"", "\"") else eat_between(edit scanner, "'", "'")
    attributes[name] = value else fail scanner.error("expected a quoted value")
  }
}

// Skips a comment or a processing instruction, if one comes next.
fn skip_aside(edit scanner: Scanner) -> Bool {
  eat_between(edit scanner, "<!--", "-->") is not none
    or eat_between(edit scanner, "<?", "?>") is not none
}

fn eat_cdata(edit scanner: Scanner) -> Str? { eat_between(edit scanner, "<![CDATA[", "]]>") }

// Returns none unless `opening` comes next.
fn eat_between(edit scanner: Scanner, opening: Str, closing: Str) -> Str? {
  from scanner

  start = scanner.offset()
  if not scanner.eat(opening) { return none }
  inside = scanner.eat_until_text(closing)
  if not scanner.eat(closing) { fail scanner.error_at(start, "{opening} is never closed") }
  inside
}

// Returns an error that has the element's line.
pub fn Document.error(self, id: Id, message: Str) -> scan.ParseError {
  scan.new(@text).error_at(@elements[id].start, message)
}

// Returns the namespace that a prefix stands for at an element. The default one's prefix is empty.
pub fn Document.namespace(self, id: Id, prefix: Str) -> Str? {
  declaration = if prefix.is_empty() { "xmlns" } else { "xmlns:{prefix}" }
  var at = id
  loop {
    if @elements[at].attributes.get(declaration) is some(namespace) { return namespace }
    at = try @elements[at].parent
  }
}

pub fn Document.name(self, id: Id) -> Name {
  written = @elements[id].name
  (prefix, some(local)) = written.cut(':')
    else return Name { namespace: @namespace(id, "") else "", local: written }

  namespace = @namespace(id, prefix) else fail @error(id, "the prefix {prefix} isn't declared")
  Name { namespace, local }
}

// Returns the text that's directly inside an element, as an XML reader would see it.
pub fn Document.own_text(self, id: Id) -> Text {
  element = @elements[id]
  var text = "", at = element.content_start
  for child in element.children {
    text.add(@decode(id, @text[at..@elements[child].start]))
    at = @elements[child].end
  }

  text + @decode(id, @text[at..element.content_end])
}

fn Document.decode(self, id: Id, source: Str) -> Text {
  normalized = source.replace("\r\n", "\n").replace("\r", "\n")
  var scanner = scan.new(normalized), text = ""
  while not scanner.is_at_end() {
    if eat_cdata(edit scanner) is some(literal) {
      text.add(literal)
    } else if scanner.eat("&") {
      reference = scanner.eat_until(';')
      c = if scanner.eat(";") { referenced_char(reference) } else { none }
      text.push_char(c else fail @error(id, "an & doesn't begin a character reference"))
    } else if not skip_aside(edit scanner) {
      text.add(scanner.eat_until_one_of(ascii_set("<&")))
    }
  }

  text
}

fn referenced_char(reference: Str) -> Char? {
  match reference {
    "amp" => '&'
    "lt" => '<'
    "gt" => '>'
    "quot" => '"'
    "apos" => '\''
    else => {
      digits = try reference.strip_prefix("#")
      code = if digits.strip_prefix("x") is some(hex) {
        hex.parse_digits(16)
      } else {
        digits.parse_digits(10)
      }

      c = try Char.of(try u32.of(try code))
      if can_hold(c) { c } else { none }
    }
  }
}

// Whether XML has any way to write the character.
pub fn can_hold(c: Char) -> Bool {
  c is '\t' | '\n' | '\r' or (c >= ' ' and c != '\u{fffe}' and c != '\u{ffff}')
}

pub fn escape(text: Str) -> Text { codec.escape_markup(text, ascii_set("&<>\r")) }
