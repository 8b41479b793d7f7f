import unicode
import ./template { Details, Line }
import ./tracking { Source }

// Whether `sent` counts as the passage line `saved`, whether kept or edited.
fn is_tracked(saved: Str, sent: Str) -> Bool {
  source = Source { lines: [Line.parse(saved)], details: Details() }
  not tracking.track([source], sent)[0].traces.is_empty()
}

test is_tracked {
  "module load gcc", "module\u{a0}load\u{a0}gcc"    => true
  "module purge", "Run “module purge” first."       => true
  "Загрузите модуль", "ЗАГРУЗИТЕ МОДУЛЬ"            => true
  "กรุณาโหลดโมดูลก่อนส่งงาน", "กรุณาโหลดโมดูลก่อนส่งงานครับ" => true
  "module purge", "Run “make clean” first."         => false
}

table Word | text: Str {
  module   | "module"
  version  | "gcc13"
  accented | "école"
  russian  | "модуль"
  greek    | "κόμβος"
}

type Words = List<Word> where 1 <= it.size <= 4

// Every space and punctuation mark in the first plane of Unicode.
fn all_gaps() -> List<Char> {
  chars = List.filled_by(0x10000, code => code).filter_map(code => Char.of(u32(code)))
  chars.filter(c => c != '\n' and (c.is_space() or unicode.is_punctuation_or_symbol(c)))
}

test "a command is found whatever spaces or punctuation are put around its words" {
  for gap in all_gaps() {
    expect is_tracked("module load gcc", ["Try", "module", "load", "gcc", "now"].join("{gap}"))
  }
}

test "a line is found in any case, and not in other words" (saved: Words, sent: Words) {
  text = saved.map(word => word.text).join(" ")
  expect is_tracked(text, unicode.upper(text))
  if not sent.any(word => saved.has(word)) {
    expect not is_tracked(text, sent.map(word => word.text).join(each(" ", "’", "，")))
  }
}

test "in a script without spaces, a line is found with a letter added anywhere" {
  text = each("请先加载模块", "モジュールをよみこむ", "โหลดโมดูล", "ໂຫຼດໂມດູນ", "ផ្ទុកម៉ូឌុល", "မော်ဂျူးတင်ပါ")
  letters = text.char_list()
  for at in 0..=letters.size {
    edited = letters[..at] + [letters[0]] + letters[at..]
    expect is_tracked(text, edited.map(c => "{c}").join(""))
  }
}
