// What's remembered of a passage that went into a reply, so that it can be corrected later.
import ./alignment { Drafted, Fate }
import ./template { DetailName, Details, Line }

// A passage, with the details that the agent filled it in with.
pub data Source { lines: List<Line>, details: Details }

// Some consecutive lines of a passage, counted from 0.
pub data Span { start: Size, end: Size } where start <= end

pub fn Span.of(self, lines: [Line]) -> [Line] { lines[@start..@end] }

// A passage's line that reached the customer as the reply's line number `line`, counted from 1.
pub data Trace { span: Span, line: Int, is_edited: Bool }

// A removed line has no trace. `confirmed` names the details that went out in a kept line. The
// agent may have changed the others by hand, or held them back on purpose.
pub data Tracking { details: Details, confirmed: List<DetailName>, traces: List<Trace> }

// Returns one Tracking for each source.
pub fn track(sources: [Source], reply: Str) -> List<Tracking> {
  draft = sources.flat_map(source => source.lines.map(line => Drafted(line, source.details)))
  fates = alignment.align(draft, reply.lines())
  var trackings = List<Tracking>(), start = 0
  for source in sources {
    end = start + source.lines.size
    trackings.push(tracking_of(source, fates[start..end]))
    start = end
  }

  trackings
}

// The trace is of one line that was sent, and says truly where it went and whether it was edited.
spec fn is_trace_of(trace: Trace, fates: [Fate]) -> Bool {
  trace.span.end == trace.span.start + 1
    and trace.span.end <= fates.size
    and if trace.is_edited {
      fates[trace.span.start].edits.any(at => trace.line == at + 1)
    } else {
      fates[trace.span.start].kept is some(at) and trace.line == at + 1
    }
}

fn tracking_of(source: Source, fates: [Fate]) -> Tracking {
  claim every trace in result.traces { is_trace_of(trace, fates) }
  claim every i in 0..fates.size {
    (fates[i].kept is none and fates[i].edits.size == 0)
      or result.traces.any(trace => trace.span.start == i)
  }

  // Each of a line's edits is tracked, and not just one of them.
  claim every i in 0..fates.size {
    every at in fates[i].edits {
      result.traces.any(trace => trace.span.start == i and trace.line == at + 1 and trace.is_edited)
    }
  }

  var traces = List<Trace>(), confirmed = List<DetailName>()
  for i, fate in fates {
    span = Span { start: i, end: i + 1 }
    if fate.kept is some(at) {
      traces.push(Trace { span, line: at + 1, is_edited: false })
      for name in source.lines[i].blanks() {
        if source.details.has(name) { confirmed.push_unique(name) }
      }
    }

    traces.append(fate.edits.map(at => Trace { span, line: at + 1, is_edited: true }))
  }

  Tracking { details: source.details, confirmed, traces }
}
