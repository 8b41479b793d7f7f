// A line of a saved passage, which may have blanks such as {{user}} for a customer's details.

const name_characters = ascii_set_where(c => c is 'a'..='z' | '0'..='9' | '_')

fn is_name(text: Str) -> Bool {
  1 <= text.size <= 64 and text.skip(0, name_characters) == text.size
}

pub type DetailName = Text where is_name(it), "must have 1 to 64 of a-z, 0-9 and _"

// A detail can't break a line, so a passage has the same lines whoever it's filled in for.
pub type DetailValue = Text
  where 1 <= it.size <= 500 and not it.has('\n') and not it.has('\r'),
    "must be one line of 1 to 500 bytes"

pub type Details = Map<DetailName, DetailValue>

pub type Piece = literal(Text) | blank(DetailName)
pub data Line { pieces: List<Piece> }

// Braces around anything but a name are ordinary text, as in `docker ps --format '{{.ID}}'`.
pub fn Line.parse(text: Str) -> Line {
  var pieces = List<Piece>(), start = 0, at = 0
  while at < text.size {
    name = blank_at(text, at) else {
      at += 1
      continue
    }

    if start < at { pieces.push(:literal(text[start..at])) }
    at += name.size + 4
    start = at
    pieces.push(:blank(name))
  }

  if start < text.size { pieces.push(:literal(text[start..])) }
  Line { pieces }
}

fn blank_at(text: Str, at: Size) -> DetailName? {
  if not text.bytes[at..].starts_with(`{{`) { return none }
  end = text.skip(at + 2, name_characters)
  if not text.bytes[end..].starts_with(`}}`) { return none }
  DetailName.of(text[at + 2..end])
}

pub fn Piece.fill(self, details: Details) -> Text {
  match self {
    :literal(text) => text
    :blank(name) => if details.get(name) is some(value) { value } else { `{{` + name + `}}` }
  }
}

spec fn bytes_for(piece: Piece, details: Details) -> [u8] {
  match piece {
    :literal(text) => text.bytes
    :blank(name) => if details.has(name) {
      details[name].bytes
    } else {
      `{{`.bytes + name.bytes + `}}`.bytes
    }
  }
}

pub spec fn Line.filled_bytes(self, details: Details) -> [u8] {
  @pieces.flat_map(piece => bytes_for(piece, details))
}

// A blank that has no detail stays as it's written. Nothing inside a detail is taken for a blank.
pub fn Line.fill(self, details: Details) -> Text {
  claim result.bytes == @filled_bytes(details)

  var text = ""
  for done, piece in @pieces {
    invariant text.bytes == @pieces[..done].flat_map(earlier => bytes_for(earlier, details))

    text.add(piece.fill(details))
  }

  text
}

// The line as its author wrote it.
pub fn Line.source(self) -> Text { @fill(Details()) }

pub fn fill(lines: [Line], details: Details) -> Text {
  lines.map(line => line.fill(details)).join("\n")
}

// The name in each blank, in order.
pub fn Line.blanks(self) -> List<DetailName> {
  @pieces.filter_map(piece => if piece is :blank(name) { name } else { none })
}

// The names that `lines` need and `details` lacks, each once.
pub fn missing(lines: [Line], details: Details) -> List<DetailName> {
  Set.of(lines.flat_map(line => line.blanks()).filter(name => not details.has(name))).keys()
}
