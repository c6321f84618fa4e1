// Writes a keyword list the way that its file already does.
import unicode
import ./elements { Document, Id }

pub const rdf = "http://www.w3.org/1999/02/22-rdf-syntax-ns#"

pub type Layout {
  // What comes before the first item, and after the last.
  opening: Text,
  closing: Text,
  // How the file writes each item that it has, with any comment or whitespace before it.
  written: Map<Text, Text>,
  // What a new item goes between.
  item_opening: Text,
  item_closing: Text,
}

// Returns the layout of a property whose container has these items. There must be at least one.
pub fn Layout.of_list(document: Document, property: Id, items: [Id]) -> Layout {
  element = document.elements[property]
  container = document.elements[element.children[0]]
  var written = Map<Text, Text>(), at = container.content_start
  for item in items {
    end = document.elements[item].end
    written[document.own_text(item)] = document.text[at..end]
    at = end
  }

  // An item's own prefix may be declared on that item alone, but the container's holds for all.
  tag = if container.name.cut(':') is (prefix, some(_)) { "{prefix}:li" } else { "li" }
  Layout {
    opening: document.text[element.start..container.content_start],
    closing: document.text[at..element.end],
    written,
    item_opening: "{line_start(document, items[0])}<{tag}>",
    item_closing: "</{tag}>",
  }
}

// Returns the layout of a new property that's beside or in place of `neighbor`. It declares any
// namespace that it needs itself, so that no tag outside it has to change.
pub fn Layout.fresh(
  document: Document,
  neighbor: Id,
  prefix: Str,
  local: Str,
  namespace: Str,
) -> Layout {
  parent = document.elements[neighbor].parent else panic("a property is inside a description")
  var declarations = ""
  for (name, value) in [(prefix, namespace), ("rdf", rdf)] {
    if document.namespace(parent, name) != value { declarations.add(" xmlns:{name}=\"{value}\"") }
  }

  margin = line_start(document, neighbor)
  step = if margin.is_empty() { "" } else { " " }
  Layout {
    opening: "<{prefix}:{local}{declarations}>{margin}{step}<rdf:Bag>",
    closing: "{margin}{step}</rdf:Bag>{margin}</{prefix}:{local}>",
    written: Map(),
    item_opening: "{margin}{step}{step}<rdf:li>",
    item_closing: "</rdf:li>",
  }
}

// Returns this layout for a list that begins a line of its own after `neighbor`.
pub fn Layout.after(take self, document: Document, neighbor: Id) -> Layout {
  Layout { ..self, opening: line_start(document, neighbor) + @opening }
}

pub fn Layout.write(self, items: [Text]) -> Text {
  lines = items.map(item => {
    @written.get(item) else "{@item_opening}{elements.escape(item)}{@item_closing}"
  })

  "{@opening}{lines.join("")}{@closing}"
}

// Returns the line break and indentation before an element, or nothing if it doesn't begin a line.
fn line_start(document: Document, id: Id) -> Text {
  before = document.text[..document.elements[id].start]
  (above, indent) = unicode.split_suffix_where(before, c => c is ' ' | '\t')
  if above.ends_with("\r\n") { return "\r\n{indent}" }
  if above.ends_with("\n") { "\n{indent}" } else { "" }
}
