// What the generated tests of sentences, rewordings and strays draw a passage and a reply from.
// They remember where each sentence of the reply came from, which the server has to work out.

// There are few, so a passage's lines often share some, or parts of some.
pub table Advice | text: Str {
  load           | "Load the gcc module."
  purge          | "Run purge!"
  never          | "Do not Run purge!"
  queue          | "Is squeue -u ann empty?"
  wait           | "Wait a day."
  write          | "Write to us."
  write_long     | "Write to us if it stays full for more than a week."
}

// A passage has three lines of three sentences.
pub type Passage = [[Advice; 3]; 3]
pub type Position = Int where 0 <= it <= 2
pub data Origin { line: Position, sentence: Position }

pub fn sentences_of(advice: Passage) -> List<List<Text>> {
  advice.map(line => line.map(it => Text(it.text)))
}

// A line of the reply is one of the passage's, or else the agent made it of what a `T` describes.
pub type Sent<T> = kept(Position) | made_of(T)

// A sentence of the passage, which the agent may have changed.
pub data Piece { origin: Origin, is_changed: Bool, has_wide_gap: Bool }

// It begins with the spaces before it.
pub fn Piece.text(self, passage: [List<Text>]) -> Text {
  text = passage[@origin.line][@origin.sentence]
  (if @has_wide_gap { " \t" } else { " " }) + if @is_changed { "Maybe {text}" } else { text }
}
