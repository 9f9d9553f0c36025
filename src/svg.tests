// Reads a sheet back, for tests. It shares no code with what draws one.

// An opening or closing tag, and the text that follows it. A closing tag's name starts with /.
pub data Tag { name: Text, attributes: Map<Text, Text>, text: Text }

pub fn tags(svg: Str) -> List<Tag> {
  svg.split('<').list()[1..].map(part => {
    (inside, some(text)) = part.cut('>') else panic("a tag ends")
    (name, rest) = inside.cut(' ')
    pieces = (rest else "").replace("'", "\"").split('"').map(piece => Text(piece))
    var attributes = Map<Text, Text>()
    for i in 1..pieces.size by 2 {
      attributes[pieces[i - 1].trim_chars(ascii_set(" ="))] = pieces[i]
    }

    Tag { name, attributes, text }
  })
}

pub fn Tag.attribute(self, name: Str) -> Text { @attributes.get(name) else "" }

pub fn Tag.number(self, name: Str) -> F64 { @attribute(name).to_float() else panic("no {name}") }

// The cells of the table, from its headings down. Each row is on a line of its own.
pub fn table_rows(svg: Str) -> List<List<Text>> {
  svg.lines()
    .filter(line => line.contains("text-anchor='end'"))
    .map(line => tags(line).filter(tag => tag.name == "text").map(tag => tag.text))
}
