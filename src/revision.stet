// Replaces some of a passage's lines, and keeps track of where each old line went.
import ./template { Line }
import ./tracking { Span }

// The old line `i` became `lines[starts[i]..starts[i + 1]]`, which may be several lines or none.
pub data Revised { lines: List<Line>, starts: List<Size> }

// The keys of `replacements` are positions in `lines`.
pub fn revise(lines: [Line], replacements: Map<Int, List<Line>>) -> Revised {
  claim result.starts.size == lines.size + 1
  claim result.starts[0] == 0 and result.starts[lines.size] == result.lines.size
  claim every i in 0..lines.size {
    result.starts[i] <= result.starts[i + 1] <= result.lines.size
      and result.lines[result.starts[i]..result.starts[i + 1]]
        == if replacements.has(i) { replacements[i][..] } else { lines[i..i + 1] }
  }

  var revised = List<Line>(), starts: List<Size> = [0]
  for i, line in lines {
    if replacements.get(i) is some(wording) { revised.extend(wording) } else { revised.push(line) }
    starts.push(revised.size)
  }

  Revised { lines: revised, starts }
}

// The lines that a span of the old version became.
pub fn follow(span: Span, starts: [Size]) -> Span {
  Span { start: starts[span.start], end: starts[span.end] }
}

spec fn replaced(lines: [Line], replacements: Map<Int, List<Line>>, i: Int) -> [Line] {
  if replacements.has(i) { return replacements[i] }
  if 0 <= i < lines.size { lines[i..i + 1] } else { [] }
}

// Following a span gives just what its own lines became, in order. So it's as it was if only other
// lines were corrected.
pub proof fn follows_its_own_lines(lines: [Line], replacements: Map<Int, List<Line>>, span: Span) {
  require span.end <= lines.size

  spec revised = revise(lines, replacements)
  spec followed = follow(span, revised.starts)
  claim followed.end <= revised.lines.size
  claim followed.of(revised.lines)
    == range_list(span.start, span.end).flat_map(i => replaced(lines, replacements, i))

  claim if every i in span.start..span.end { not replacements.has(i) } {
    followed.of(revised.lines) == span.of(lines)
  }
}
