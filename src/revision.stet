// Replaces some of a passage's lines, and keeps track of where each old line went.
import ./template { Line }
import ./tracking { Span }

// The old line `i` became `lines[starts[i]..starts[i + 1]]`, which may be several lines or none.
pub data Revised { lines: List<Line>, starts: List<Size> }

// The keys of `replacements` are positions in `lines`.
pub fn revise(lines: [Line], replacements: Map<Int, List<Line>>) -> Revised {
  claim result.starts.size == lines.size + 1
  claim result.starts[0] == 0 and result.starts[lines.size] == result.lines.size
  claim every i in 0..lines.size {
    result.starts[i] <= result.starts[i + 1] <= result.lines.size
      and result.lines[result.starts[i]..result.starts[i + 1]]
        == if replacements.has(i) { replacements[i][..] } else { lines[i..i + 1] }
  }

  var revised = List<Line>(), starts: List<Size> = [0]
  for i, line in lines {
    if replacements.get(i) is some(wording) { revised.extend(wording) } else { revised.push(line) }
    starts.push(revised.size)
  }

  Revised { lines: revised, starts }
}

// The lines that a span of the old version became.
pub fn follow(span: Span, starts: [Size]) -> Span {
  Span { start: starts[span.start], end: starts[span.end] }
}
