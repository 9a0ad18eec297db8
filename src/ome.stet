// Reads a stack's dimensions from an OME-TIFF's description, which is XML.
import ./dimensions { Dimensions }

// Returns the sizes in the first `Pixels` element, or none if it isn't OME's or they can't be read.
pub fn dimensions_in(description: [u8]) -> Dimensions? {
  text = (description.strip_prefix("\u{feff}") else description).trim_start()
  if not text.starts_with("<") { return none }
  var element = try first_element(text)
  if element.name != "OME" { return none }
  while element.name != "Pixels" { element = try first_element(element.rest) }

  var colors = 1, planes = 1, times: Int? = none, rest = element.rest.trim_start()
  while not (rest.starts_with(">") or rest.starts_with("/>")) {
    attribute = try first_attribute(rest)
    if attribute.name == "SizeC" { colors = try parse_size(attribute.value) }
    if attribute.name == "SizeZ" { planes = try parse_size(attribute.value) }
    if attribute.name == "SizeT" { times = try parse_size(attribute.value) }
    rest = attribute.rest.trim_start()
  }

  Dimensions { colors, planes, times: try times }
}

fn parse_size(value: [u8]) -> Int? {
  size = try value.trim().to_int()
  if size >= 1 { size } else { none }
}

// `name` has no namespace's prefix, and `rest` is all of the text after it.
data Element { name: [u8], rest: [u8] }

const name_ends = ascii_set(" \t\r\n/>")

fn first_element(text: [u8]) -> Element? {
  var rest = text
  loop {
    rest = try rest.cut('<').1
    if rest.starts_with("!--") {
      rest = try rest.cut_bytes("-->").1
    } else if rest.starts_with("![CDATA[") {
      rest = try rest.cut_bytes("]]>").1
    } else if (try rest.first()) is not '?' | '!' | '/' {
      name = rest[..try rest.find_in(name_ends)]
      return Element { name: name.cut(':').1 else name, rest: rest[name.size..] }
    }
  }
}

data Attribute { name: [u8], value: [u8], rest: [u8] }

fn first_attribute(text: [u8]) -> Attribute? {
  (name, after) = text.cut('=')
  quoted = (try after).trim_start()
  quote = try quoted.first()
  if quote is not '"' | '\'' { return none }
  (value, rest) = quoted[1..].cut(quote)
  Attribute { name: name.trim_end(), value, rest: try rest }
}
