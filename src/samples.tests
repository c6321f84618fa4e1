// What the tests of several modules share.
import ./vocabulary

pub const studio = """
  Poses
    was: Newborn|Posing
    Froggy
    Swaddled
      \{bundled}
      was: Wrap
  Props
    was: Stuff
    Wrap
      Knit
    Baskets
      was: Containers|Basket
      was: Basket
      Wicker
  Permissions
    Print allowed
      was: Release|Print|Yes
    No sharing
      was: Release|Web|No
  People
    Families
      was: Clients
  """

// This has synonyms of parents and of a heading, and one that fits two keywords.
pub const gallery = """
  Poses
    \{positions}
    was: Newborn|Posing
    Froggy
      \{frog pose}
    Swaddled
      \{bundled}
      \{cocoon}
      was: Wrap
  Props
    \{accessories}
    Wrap
      \{cocoon}
    Baskets
  [Permissions]
    \{rights}
    Print allowed
      was: Release|Print|Yes
  """

// A sidecar as Lightroom lays one out, with these properties among its editing settings.
pub fn xmp(properties: Str) -> Text {
  """
    <?xpacket begin="\u{feff}" id="W5M0MpCehiHzreSzNTczkc9d"?>
    <x:xmpmeta xmlns:x="adobe:ns:meta/">
     <rdf:RDF xmlns:rdf="http://www.w3.org/1999/02/22-rdf-syntax-ns#">
      <rdf:Description rdf:about=""
        xmlns:dc="http://purl.org/dc/elements/1.1/"
        xmlns:lr="http://ns.adobe.com/lightroom/1.0/"
        xmlns:crs="http://ns.adobe.com/camera-raw-settings/1.0/"
       crs:Exposure2012="+0.35"  crs:WhiteBalance='As Shot'>{properties}
       <crs:Look><rdf:Description><dc:subject><rdf:Bag>
        <rdf:li>Stuff</rdf:li>
       </rdf:Bag></dc:subject></rdf:Description></crs:Look>
      </rdf:Description>
     </rdf:RDF>
    </x:xmpmeta>
    <?xpacket end="w"?>
    """
}

pub fn bag(property: Str, items: [Str]) -> Text {
  lines = items.map(item => "\n     <rdf:li>{item}</rdf:li>").join("")
  "\n   <{property}>\n    <rdf:Bag>{lines}\n    </rdf:Bag>\n   </{property}>"
}

pub fn photo(paths: [Str], flat: [Str]) -> Text {
  xmp(bag("dc:subject", flat) + bag("lr:hierarchicalSubject", paths))
}

// A photo with no list of paths.
pub fn flat_photo(flat: [Str]) -> Text { xmp(bag("dc:subject", flat)) }

// A photo that has Lightroom's second flat list too.
pub fn weighted_photo(paths: [Str], flat: [Str], weighted: [Str]) -> Text {
  xmp(
    bag("dc:subject", flat)
      + bag("lr:weightedFlatSubject", weighted)
      + bag("lr:hierarchicalSubject", paths)
  )
}

// A photo whose paths are given as lists of names.
pub fn photo_of_paths(paths: [List<Text>], flat: [Text]) -> Text {
  texts = paths.map(path => path.join("|"))
  photo(texts.map(path => path[..]), flat.map(word => word[..]))
}

// With so few names, generated trees and photos are full of clashes.
pub type Name = a | b | c | d | e
pub type Names = List<Name> where 1 <= it.size <= 3
pub type Line { depth: u8, name: Name, is_heading: Bool, synonym: Name?, former: Names? }

pub fn joined(names: [Name], separator: Str) -> Text {
  names.map(name => name.name).join(separator)
}

// Leaves out each line that the vocabulary would be refused for.
pub fn tree_text(lines: [Line]) -> Text {
  var text = ""
  for line in lines {
    indent = " ".repeat(Int(line.depth) % 3)
    name = if line.is_heading { "[{line.name.name}]" } else { line.name.name }
    var longer = "{text}{indent}{name}\n"
    if line.synonym is some(word) { longer.add("{indent} \{{word.name}}\n") }
    if line.former is some(path) { longer.add("{indent} was: {joined(path, "|")}\n") }
    _ = vocabulary.parse(longer) catch _ { continue }
    text = longer
  }

  text
}
