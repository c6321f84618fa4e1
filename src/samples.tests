// What the tests of several modules share.

pub const studio = """
  Poses
    was: Newborn|Posing
    Froggy
    Swaddled
      \{bundled}
      was: Wrap
  Props
    was: Stuff
    Wrap
      Knit
    Baskets
      was: Containers|Basket
      Wicker
  Permissions
    Print allowed
      was: Release|Print|Yes
    No sharing
      was: Release|Web|No
  People
    Families
      was: Clients
  """

// A sidecar as Lightroom lays one out, with these properties among its editing settings.
pub fn xmp(properties: Str) -> Text {
  """
    <?xpacket begin="\u{feff}" id="W5M0MpCehiHzreSzNTczkc9d"?>
    <x:xmpmeta xmlns:x="adobe:ns:meta/">
     <rdf:RDF xmlns:rdf="http://www.w3.org/1999/02/22-rdf-syntax-ns#">
      <rdf:Description rdf:about=""
        xmlns:dc="http://purl.org/dc/elements/1.1/"
        xmlns:lr="http://ns.adobe.com/lightroom/1.0/"
        xmlns:crs="http://ns.adobe.com/camera-raw-settings/1.0/"
       crs:Exposure2012="+0.35"  crs:WhiteBalance='As Shot'>{properties}
       <crs:Look><rdf:Description><dc:subject><rdf:Bag>
        <rdf:li>Stuff</rdf:li>
       </rdf:Bag></dc:subject></rdf:Description></crs:Look>
      </rdf:Description>
     </rdf:RDF>
    </x:xmpmeta>
    <?xpacket end="w"?>
    """
}

pub fn bag(property: Str, items: [Str]) -> Text {
  lines = items.map(item => "\n     <rdf:li>{item}</rdf:li>").join("")
  "\n   <{property}>\n    <rdf:Bag>{lines}\n    </rdf:Bag>\n   </{property}>"
}

pub fn photo(paths: [Str], flat: [Str]) -> Text {
  xmp(bag("dc:subject", flat) + bag("lr:hierarchicalSubject", paths))
}
