import ./samples { bag, photo, xmp }

fn keywords(paths: [Text], flat: [Text]) -> Keywords {
  Map.of_pairs([(Property.paths, copy paths), (Property.flat, copy flat)])
}

fn problem(text: Str) -> Text {
  _ = parse(text) catch e { return e.message }
  "none"
}

test "both lists are read, and one inside another property isn't" {
  expect parse(photo(["A|B &amp; C"], ["A", "B &amp; C"])).keywords()
    == keywords(["A|B & C"], ["A", "B & C"])
  expect parse(xmp("")).keywords().is_empty()
}

const unusual = """
  <r:RDF xmlns:r="http://www.w3.org/1999/02/22-rdf-syntax-ns#" xmlns:lr="other">
  <r:Description><lr:hierarchicalSubject>not this</lr:hierarchicalSubject></r:Description>
  <r:Description><subject xmlns="http://purl.org/dc/elements/1.1/"
  ><r:Seq><r:li xml:lang="en">A</r:li></r:Seq></subject></r:Description>
  </r:RDF>
  """

test "a list is found by its namespace, in any description" {
  expect parse(unusual).keywords().get(:flat) == ["A"]
}

test "a namespace may be written with character references" {
  text = photo(["A|B"], ["A"]).replace("http://", "http&#58;//")
  expect parse(text).keywords() == keywords(["A|B"], ["A"])
  expect parse(text.replace("http&#58;//www", "http://www")).keywords() == keywords(["A|B"], ["A"])
  expect problem(text.replace("purl.org", "<")) == "an attribute has a < in it"
}

test "keywords in a form that could be misread are refused" {
  content = each(
    "Wrap",
    "<rdf:Alt><rdf:li>Wrap</rdf:li></rdf:Alt>",
    "<rdf:Bag>Wrap</rdf:Bag>",
    "<rdf:Bag/><rdf:Bag/>",
    "<rdf:Bag><rdf:li rdf:value='Wrap'/></rdf:Bag>",
    "<rdf:Bag><rdf:li><rdf:value>Wrap</rdf:value></rdf:li></rdf:Bag>",
  )

  expect problem(xmp("<dc:subject>{content}</dc:subject>"))
    == "dc:subject isn't a plain list of keywords"
}

test "so are a list in an attribute, a second list and other XML" {
  expect problem(xmp("").replace("rdf:about", "dc:subject"))
    == "dc:subject isn't a plain list of keywords"
  expect problem(xmp(bag("dc:subject", ["A"]).repeat(2))) == "there's a second dc:subject"
  expect problem("<html/>") == "it isn't XMP"
}

fn rewrite(text: Str, paths: [Text], flat: [Text]) -> Text {
  parse(text).rewritten(keywords(paths, flat)).into_text() else panic("the result is UTF-8")
}

test "new items follow the file's indentation and line endings" {
  ending = each("\n", "\r\n")
  before = photo(["A|B"], ["A", "B"]).replace("\n", ending)
  expect rewrite(before, ["C & <D>|B"], ["B", "C & <D>"])
    == photo(["C &amp; &lt;D&gt;|B"], ["B", "C &amp; &lt;D&gt;"]).replace("\n", ending)
}

test "an item that stays is written as it was" {
  expect rewrite(photo(["A"], ["Caf&#233;", "<![CDATA[&]]>"]), ["A"], ["&", "Café", "A"])
    == photo(["A"], ["<![CDATA[&]]>", "Caf&#233;", "A"])
}

test "a missing or empty list is filled in" {
  empty = each(
    "",
    "\n   <lr:hierarchicalSubject/>",
    "\n   <lr:hierarchicalSubject><rdf:Bag/></lr:hierarchicalSubject>",
  )

  before = xmp(bag("dc:subject", ["B"]) + empty)
  expect rewrite(before, ["A|B"], ["B"]) == photo(["A|B"], ["B"])
  expect rewrite(before, [], ["B"]) == before
}

test "a new list declares the prefixes that the file lacks, or uses for something else" {
  added = "<lr:hierarchicalSubject xmlns:lr=\"{Property.paths.namespace}\" xmlns:rdf=\"{rdf}\">"
    + "<rdf:Bag><rdf:li>B|A</rdf:li></rdf:Bag></lr:hierarchicalSubject>"
  expect rewrite(unusual, ["B|A"], ["A", "B"])
    == unusual.replace("</r:Seq></subject>", "<r:li>B</r:li></r:Seq></subject>{added}")
}

test "whatever is written reads back the same" (paths: List<Text>, flat: List<Text>) {
  if (paths + flat).all(item => item.chars.all(elements.can_hold)) {
    before = each(photo(["A|B"], ["A"]), unusual)
    expect parse(rewrite(before, paths, flat)).keywords() == keywords(paths, flat)
  }
}

test "only a list by itself may be written in a list's place" {
  list = bag("dc:subject", ["A"])
  expect is_just_a_list(list, :flat)
  expect not is_just_a_list(list, :paths)
  extra = each("<crs:Tint>5</crs:Tint>", "<crs:Tint/>", "</rdf:Description>", "<!-- a -->", "5")
  expect not is_just_a_list(list + extra, :flat)
  expect not is_just_a_list(extra + list, :flat)
  expect not is_just_a_list(list.replace("</rdf:Bag>", "</rdf:Bag><crs:Tint/>"), :flat)
}
