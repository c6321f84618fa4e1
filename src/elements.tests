fn problem(text: Str) -> Text {
  _ = parse(text).own_text(0) catch e { return "{e.line}: {e.message}" }
  "none"
}

test "an element knows where it is" {
  text = "\u{feff}<?xml version='1.0'?><a x='>'><!-- <b> --><b y = \"1\"/><c>é</c ></a>\n"
  document = parse(text)
  expect document.elements.map(element => copy text[element.start..element.end])[1..]
    == ["<b y = \"1\"/>", "<c>é</c >"]
  expect document.elements[0].children == [1, 2]
  c = document.elements[2]
  expect text[c.content_start..c.content_end] == "é"
}

test "a prefix means what its nearest declaration says" {
  document = parse("<p:a xmlns:p='one'><p:b xmlns:p='two' xmlns='three'><c/></p:b><d/><q:e/></p:a>")
  expect [0, 1, 2, 3].map(id => document.name(id).namespace) == ["one", "two", "three", ""]
  expect document.name(1).local == "b"
  expect document.name(4) fails scan.ParseError { message: "the prefix q isn't declared", .. }
}

test "text is decoded" {
  expect parse("<a>&lt;&amp;&#233;&#xE9;<![CDATA[<&amp;]]><!-- no --><b>no</b>\r\n</a>").own_text(0)
    == "<&éé<&amp;\n"
}

test "quotes are decoded, and so is a lone CR" {
  expect parse("<a>&quot;&apos;&gt;\r&#13;</a>").own_text(0) == "\"'>\n\r"
}

test "escaped text reads back the same" (text: Text) {
  if text.chars.all(can_hold) { expect parse("<a>{escape(text)}</a>").own_text(0) == text }
}

test "broken XML is refused with its line" {
  expect problem("") == "1: there's no XML in it"
  expect problem("<a>\n<b></a>") == "2: expected </b>"
  expect problem("<a>\n<b>") == "2: the file ends inside <b>"
  expect problem("<a/></a>") == "1: </a> closes nothing"
  expect problem("<a/>\n<a/>") == "2: there's a second root element"
  expect problem("<a>1 < 2</a>") == "1: expected a name after <"
  expect problem("<a></a x>") == "1: expected `>`"
  expect problem("<a x=1/>") == "1: expected a quoted value"
  expect problem("<a x='1' x='2'/>") == "1: the attribute x is repeated"
  expect problem("<a><!-- </a>") == "1: <!-- is never closed"
  expect problem("<!DOCTYPE a><a/>") == "1: XMP can't have a DOCTYPE"
  expect problem("<?xml{each(" ", "\t")}version='1.0' encoding='latin1'?><a/>")
    == "1: the encoding is latin1, and only UTF-8 is supported"
  reference = each("&", "&amp", "&nbsp;", "&#0;", "&#xD800;", "&#99999999999999999999;")
  expect problem("<a>{reference}</a>") == "1: an & doesn't begin a character reference"
}
