// Finds the keyword lists in an XMP sidecar.
import scan
import ./elements { Document, Id, Name }

const rdf = "http://www.w3.org/1999/02/22-rdf-syntax-ns#"

pub table Property | prefix: Str | local: Str            | namespace: Str {
  paths            | "lr"        | "hierarchicalSubject" | "http://ns.adobe.com/lightroom/1.0/"
  flat             | "dc"        | "subject"             | "http://purl.org/dc/elements/1.1/"
}

pub fn Property.label(self) -> Text { "{@prefix}:{@local}" }

fn Property.xml_name(self) -> Name { Name { namespace: @namespace, local: @local } }

// The items of each list.
pub type Keywords = Map<Property, List<Text>>

type KeywordList { property: Property, items: List<Text> }

pub type Sidecar { lists: List<KeywordList> }

pub fn parse(text: Str) -> Sidecar {
  document = elements.parse(text)
  var lists = List<KeywordList>()

  // Only a description's own properties count. A dc:subject that's any deeper, as in an edit
  // history, describes something else.
  for description in descriptions(document) {
    refuse_lists_in_attributes(document, description)
    for id in document.elements[description].children {
      name = document.name(id)
      property = Property.all.first_where(known => known.xml_name() == name) else continue
      if lists.any(list => list.property == property) {
        fail document.error(id, "there's a second {property.label()}")
      }

      lists.push(read_list(document, id, property))
    }
  }

  Sidecar { lists }
}

pub fn Sidecar.keywords(self) -> Keywords { Map.of(@lists, list => (list.property, list.items)) }

fn is_rdf(document: Document, id: Id, local: Str) -> Bool {
  document.name(id) == Name { namespace: rdf, local }
}

fn descriptions(document: Document) -> List<Id> {
  root = document.elements[0]
  if is_rdf(document, 0, "RDF") { return root.children }
  if document.name(0).namespace != "adobe:ns:meta/" { fail document.error(0, "it isn't XMP") }
  root.children
    .filter(id => is_rdf(document, id, "RDF"))
    .flat_map(id => document.elements[id].children)
}

fn not_a_list(document: Document, id: Id, property: Property) -> scan.ParseError {
  document.error(id, "{property.label()} isn't a plain list of keywords")
}

// Otherwise the list would look missing, and the sidecar would be given a second one.
fn refuse_lists_in_attributes(document: Document, description: Id) {
  for attribute, _ in document.elements[description].attributes {
    (prefix, some(local)) = attribute.cut(':') else continue
    for property in Property.all {
      if local == property.local and document.namespace(description, prefix) == property.namespace {
        fail not_a_list(document, description, property)
      }
    }
  }
}

// RDF can also put a value in an attribute, where it would be overlooked.
fn has_plain_attributes(document: Document, id: Id) -> Bool {
  document.elements[id].attributes.all((name, _) => name.starts_with("xml"))
}

fn holds_only_elements(document: Document, id: Id) -> Bool {
  has_plain_attributes(document, id) and document.own_text(id).is_blank()
}

fn read_list(document: Document, id: Id, property: Property) -> KeywordList {
  containers = document.elements[id].children
  items = containers.flat_map(container => document.elements[container].children)
  is_plain = holds_only_elements(document, id)
    and containers.size <= 1
    and containers.all(container => is_container(document, container))
    and items.all(item => is_item(document, item))
  if not is_plain { fail not_a_list(document, id, property) }
  KeywordList { property, items: items.map(item => document.own_text(item)) }
}

// The standard asks for a Bag, but darktable has written a Seq.
fn is_container(document: Document, id: Id) -> Bool {
  (is_rdf(document, id, "Bag") or is_rdf(document, id, "Seq")) and holds_only_elements(document, id)
}

fn is_item(document: Document, id: Id) -> Bool {
  is_rdf(document, id, "li")
    and has_plain_attributes(document, id)
    and document.elements[id].children.is_empty()
}
