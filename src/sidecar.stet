// Finds the keyword lists in an XMP sidecar, and rewrites them in place.
import scan
import ./elements { Document, Id, Name }
import ./layout { Layout, rdf }
import ./splice { Edit }

const lightroom = "http://ns.adobe.com/lightroom/1.0/"
const dublin_core = "http://purl.org/dc/elements/1.1/"

// Newer versions of Lightroom keep a second flat list, which is never added to a file that lacks
// it.
pub table Property | noun: Str  | is_optional: Bool | prefix: Str | local: Str            | namespace: Str {
  paths            | "path"     | false             | "lr"        | "hierarchicalSubject" | lightroom
  flat             | "flat"     | false             | "dc"        | "subject"             | dublin_core
  weighted         | "weighted" | true              | "lr"        | "weightedFlatSubject" | lightroom
}

// Where digiKam, Windows and Media Pro keep their own copies of the paths.
const foreign_locals: List<Text> = ["TagsList", "LastKeywordXMP", "CatalogSets"]

pub fn Property.label(self) -> Text { "{@prefix}:{@local}" }

fn Property.xml_name(self) -> Name { Name { namespace: @namespace, local: @local } }

// The items of each list.
pub type Keywords = Map<Property, List<Text>>

// A list that the file lacks is empty, and its `start` and `end` are both where it would go.
type KeywordList { property: Property, items: List<Text>, start: Size, end: Size, layout: Layout }

// The lists are in the file's order. A sidecar with no list at all has no keywords to update, so it
// isn't given any.
pub type Sidecar {
  pub readonly text: Text,
  lists: List<KeywordList>,
  pub readonly foreign_lists: List<Text>,
}
  claim @lists.all_distinct(list => list.property)
  claim @lists.is_empty() or (has_list(@lists, :paths) and has_list(@lists, :flat))

spec fn has_list(lists: [KeywordList], property: Property) -> Bool {
  lists.any(list => list.property == property)
}

// The output differs from this file only in the places of its keyword lists, and what's put in each
// is that list and nothing else.
pub spec fn Sidecar.is_kept_in(self, output: [u8]) -> Bool {
  any edits: List<Edit> {
    @are_in_lists(edits) and splice.keeps_the_rest(@text.bytes, edits, output)
  }
}

spec fn Sidecar.are_in_lists(self, edits: [Edit]) -> Bool {
  every change in edits {
    any list in @lists { list.is_replaced_by(change) }
  }
}

spec fn KeywordList.is_replaced_by(self, change: Edit) -> Bool {
  change.start == @start and change.end == @end and is_just_a_list(change.replacement, @property)
}

// The list's place is exactly one element that holds only keywords, or for a list that the file
// lacks, the point just after such an element.
spec fn is_in_place(document: Document, list: KeywordList) -> Bool {
  any id, element in document.elements {
    list.end == element.end
      and if list.start == list.end {
        is_a_list(document, id)
      } else {
        list.start == element.start and holds_only_keywords(document, id, list.property)
      }
  }
}

spec fn is_a_list(document: Document, id: Int) -> Bool {
  any property: Property { holds_only_keywords(document, id, property) }
}

// The element has the property's name, and no element begins inside it but a list's own parts.
spec fn holds_only_keywords(document: Document, id: Int, property: Property) -> Bool {
  document.elements.get(id) is some(list)
    and list.local_name() == property.local
    and every element in document.elements {
      if list.start < element.start < list.end { element.local_name() is "Bag" | "Seq" | "li" }
    }
}

pub fn parse(text: Str) -> Sidecar {
  claim if succeeds { result.text == text }

  // No editing setting is inside the place of a list.
  claim if succeeds {
    every list in result.lists { is_in_place(elements.parse(text), list) }
  }

  document = elements.parse(text)
  var lists = List<KeywordList>(), foreign_lists = List<Text>(), last: Id? = none

  // Only a description's own properties count. A dc:subject that's any deeper, as in an edit
  // history, describes something else.
  for description in descriptions(document) {
    refuse_lists_in_attributes(document, description)
    for id in document.elements[description].children {
      invariant if last is some(neighbor) {
        is_a_list(document, neighbor)
      } else {
        lists.is_empty()
      }

      name = document.name(id)
      if foreign_locals.has(name.local) { foreign_lists.push(document.elements[id].name) }
      property = Property.all.first_where(known => known.xml_name() == name) else continue
      if lists.any(list => list.property == property) {
        fail document.error(id, "there's a second {property.label()}")
      }

      lists.push(read_list(document, id, property))
      last = id
    }
  }

  if last is some(neighbor) {
    for done, property in Property.all {
      invariant every earlier in Property.all[..done] {
        earlier.is_optional or has_list(lists, earlier)
      }

      if property.is_optional or lists.any(list => list.property == property) { continue }
      lists.push(missing_list(document, neighbor, property))
    }
  }

  Sidecar { text, lists, foreign_lists }
}

pub fn Sidecar.keywords(self) -> Keywords {
  claim every list in @lists { result.get(list.property) == list.items }

  // So there's somewhere to put both the paths and the flat words of a plan.
  claim result.is_empty() or (result.has(:paths) and result.has(:flat))

  Map.of(@lists, list => (list.property, list.items))
}

// Returns the file with new items in its lists. `wanted` has the same properties as `keywords()`.
pub fn Sidecar.rewritten(self, wanted: Keywords) -> List<u8> {
  claim @is_kept_in(result)

  edits = @lists.filter_map(list => list.change_to(wanted))
  splice.apply(@text.bytes, edits)
}

fn KeywordList.change_to(self, wanted: Keywords) -> Edit? {
  claim if result is some(change) { @is_replaced_by(change) }

  items = wanted.get(@property) else panic("every list is wanted")
  if items == @items { return none }
  replacement = @layout.write(items).into_bytes()
  if not is_just_a_list(replacement, @property) { panic("a new list brings nothing else with it") }
  Edit { start: @start, end: @end, replacement }
}

// Reading the new file's keywords back wouldn't notice another property beside a list.
fn is_just_a_list(markup: [u8], property: Property) -> Bool {
  text = markup.utf8() else return false
  document = elements.parse(text) catch _ { return false }
  list = document.elements[0]
  markup[..list.start].trim().is_empty()
    and list.end == markup.size
    and list.local_name() == property.local
    and document.elements[1..].all(part => part.local_name() is "Bag" | "Seq" | "li")
}

fn is_rdf(document: Document, id: Id, local: Str) -> Bool {
  claim if succeeds and result {
    id < document.elements.size and document.elements[id].local_name() == local
  }

  document.name(id) == Name { namespace: rdf, local }
}

fn descriptions(document: Document) -> List<Id> {
  root = document.elements[0]
  if is_rdf(document, 0, "RDF") { return root.children }
  if document.name(0).namespace != "adobe:ns:meta/" { fail document.error(0, "it isn't XMP") }
  root.children
    .filter(id => is_rdf(document, id, "RDF"))
    .flat_map(id => document.elements[id].children)
}

fn not_a_list(document: Document, id: Id, property: Property) -> scan.ParseError {
  document.error(id, "{property.label()} isn't a plain list of keywords")
}

// Otherwise the list would look missing, and the sidecar would be given a second one.
fn refuse_lists_in_attributes(document: Document, description: Id) {
  for attribute, _ in document.elements[description].attributes {
    (prefix, some(local)) = attribute.cut(':') else continue
    for property in Property.all {
      if local == property.local and document.namespace(description, prefix) == property.namespace {
        fail not_a_list(document, description, property)
      }
    }
  }
}

// RDF can also put a value in an attribute, where it would be overlooked.
fn has_plain_attributes(document: Document, id: Id) -> Bool {
  document.elements[id].attributes.all((name, _) => name.starts_with("xml"))
}

fn holds_only_elements(document: Document, id: Id) -> Bool {
  has_plain_attributes(document, id) and document.own_text(id).is_blank()
}

fn read_list(document: Document, id: Id, property: Property) -> KeywordList {
  require id < document.elements.size and document.elements[id].local_name() == property.local
  claim if succeeds {
    result.property == property
      and result.start == document.elements[id].start
      and result.end == document.elements[id].end
      and holds_only_keywords(document, id, property)
  }

  containers = document.elements[id].children
  items = containers.flat_map(container => document.elements[container].children)
  is_plain = holds_only_elements(document, id)
    and containers.size <= 1
    and containers.all(container => is_container(document, container))
    and items.all(item => is_item(document, item))
  if not is_plain { fail not_a_list(document, id, property) }
  prove every container in containers { document.elements[container].local_name() is "Bag" | "Seq" }
  prove every item in items {
    document.elements[item].local_name() == "li" and document.elements[item].children.is_empty()
  }

  prove every container in containers {
    every item in document.elements[container].children { items.has(item) }
  }

  prove every inner, element in document.elements {
    if document.elements[id].start < element.start < document.elements[id].end {
      containers.has(inner) or items.has(inner)
    }
  } by {
    is_a_part(document, id, items, inner)
  }

  KeywordList {
    property,
    items: items.map(item => document.own_text(item)),
    start: document.elements[id].start,
    end: document.elements[id].end,
    layout: if items.is_empty() {
      fresh_layout(document, id, property)
    } else {
      Layout.of_list(document, id, items)
    },
  }
}

// If the grandchildren of an element have no children, nothing else begins inside it.
proof fn is_a_part(document: Document, id: Id, items: [Id], inner: Id) {
  require id < document.elements.size and inner < document.elements.size
  require document.elements[id].start < document.elements[inner].start < document.elements[id].end
  require every container in document.elements[id].children {
    container < document.elements.size
      and every item in document.elements[container].children { items.has(item) }
  }

  require every item in items {
    item < document.elements.size and document.elements[item].children.is_empty()
  }

  claim document.elements[id].children.has(inner) or items.has(inner)
  decreases inner

  if document.elements[inner].parent is some(parent) and parent != id {
    is_a_part(document, id, items, parent)
  }
}

fn missing_list(document: Document, neighbor: Id, property: Property) -> KeywordList {
  claim if succeeds { result.property == property }
  claim if succeeds and is_a_list(document, neighbor) { is_in_place(document, result) }

  at = document.elements[neighbor].end
  new_layout = fresh_layout(document, neighbor, property).after(document, neighbor)
  KeywordList { property, items: [], start: at, end: at, layout: new_layout }
}

fn fresh_layout(document: Document, neighbor: Id, property: Property) -> Layout {
  Layout.fresh(document, neighbor, property.prefix, property.local, property.namespace)
}

// The standard asks for a Bag, but darktable has written a Seq.
fn is_container(document: Document, id: Id) -> Bool {
  (is_rdf(document, id, "Bag") or is_rdf(document, id, "Seq")) and holds_only_elements(document, id)
}

fn is_item(document: Document, id: Id) -> Bool {
  is_rdf(document, id, "li")
    and has_plain_attributes(document, id)
    and document.elements[id].children.is_empty()
}
