// What's remembered of a passage that went into a reply, so that it can be corrected later.
import server/store
import ./alignment { SourceLine, Fate }
import ./anchor
import ./template { DetailName, Details, Line }

// A passage, with the details that the agent filled it in with.
pub data Source { lines: List<Line>, details: Details }

// Some consecutive lines of a passage, counted from 0.
pub data Span { start: Size, end: Size } where start <= end

pub fn Span.of(self, lines: [Line]) -> [Line] { lines[@start..@end] }

// A passage's line that reached the customer as the reply's line number `line`, counted from 1.
// `is_reworded` says that a rewording has changed the passage's line since.
//
// A trace has a `stray_since` if it wasn't recorded with the reply. The correction that made that
// version added it, for a stray in the line. Then it `is_edited` unless the line was kept from
// another.
pub data Trace {
  span: Span,
  line: Int,
  is_edited: Bool,
  is_reworded: Bool = false,
  stray_since: Int? = none,
}

pub Trace is store.Row { stray_since as "found_by" }

// Whether the customer may have other words around a faulty sentence, so that the line can't be
// replaced whole.
pub fn Trace.counts_as_edited(self) -> Bool {
  @is_edited or @is_reworded or @stray_since is not none
}

// A removed line begins with no trace. `confirmed` names the details that went out in a kept line.
// The agent may have changed the others by hand, or held them back on purpose.
pub data Tracking { details: Details, confirmed: List<DetailName>, traces: List<Trace> }

// A correction adds its strays' traces at the end, after those that were recorded with the reply.
fn Tracking.first_stray(self) -> Size { @traces.partition_point(it => it.stray_since is none) }

pub fn Tracking.recorded(self) -> [Trace] { @traces[..@first_stray()] }
pub fn Tracking.strays(self) -> [Trace] { @traces[@first_stray()..] }

// Returns one Tracking for each source.
pub fn track(sources: [Source], reply: Str) -> List<Tracking> {
  spec sent = reply.lines()
  claim result.size == sources.size
  claim every s in 0..sources.size { identical(result[s].details, sources[s].details) }
  claim every s in 0..sources.size { confirms_kept_details(result[s], sources[s]) }

  // A trace is of a line of its own source. Unless it's marked as edited, the reply has that line
  // exactly, with that source's details.
  claim every s in 0..sources.size {
    every trace in result[s].traces {
      trace.span.end == trace.span.start + 1
        and trace.span.end <= sources[s].lines.size
        and (trace.is_edited
          or (1 <= trace.line <= sent.size
            and sources[s].reads(trace.span.start, sent[trace.line - 1])))
    }
  }

  // A line that went out word for word is tracked for its own source.
  claim every s in 0..sources.size {
    every i in 0..sources[s].lines.size {
      every text in sent {
        if sources[s].reads(i, text) and not text.is_blank() {
          result[s].traces.any(trace => trace.span.start == i)
        }
      }
    }
  }

  // So is each copy of it, unless that was kept from some source.
  claim every s in 0..sources.size {
    every i in 0..sources[s].lines.size {
      every at in 0..sent.size {
        if sources[s].reads(i, sent[at]) and not sent[at].is_blank() {
          result[s].has_edit(i, at) or result.any(tracking => tracking.has_kept(at))
        }
      }
    }
  }

  // The same goes for each line of the reply that has one of its anchors.
  claim every s in 0..sources.size {
    every i in 0..sources[s].lines.size {
      every at in 0..sent.size {
        if SourceLine(sources[s].lines[i], sources[s].details) returns filled
            and filled.has_anchor_in(anchor.fold(sent[at])) {
          result[s].has_edit(i, at) or result.any(tracking => tracking.has_kept(at))
        }
      }
    }
  }

  draft = draft_of(sources)
  fates = alignment.align(draft, reply.lines())
  var trackings = List<Tracking>(), start = 0
  for done, source in sources {
    invariant start == offset(sources, done) and trackings.size == done
    invariant every s in 0..done {
      records(trackings[s], fates, offset(sources, s), sources[s].lines.size)
    }

    invariant every k in 0..start {
      if fates[k].kept is some(at) { trackings.any(tracking => tracking.has_kept(at)) }
    }

    end = start + source.lines.size
    trackings.push(tracking_of(source, fates[start..end]))
    start = end
  }

  trackings
}

// Whether `text` is the source's line `i`, filled in.
spec fn Source.reads(self, i: Int, text: Str) -> Bool {
  @lines.get(i) is some(line) and text.bytes == line.filled_bytes(@details)
}

spec fn Tracking.has_kept(self, at: Int) -> Bool {
  @traces.any(trace => trace.line == at + 1 and not trace.is_edited)
}

spec fn Tracking.has_edit(self, i: Int, at: Int) -> Bool {
  @traces.any(trace => trace.span.start == i and trace.line == at + 1 and trace.is_edited)
}

spec fn confirms_kept_details(tracking: Tracking, source: Source) -> Bool {
  every name in tracking.confirmed {
    source.details.has(name) and any trace in tracking.traces {
      not trace.is_edited
        and source.lines.get(trace.span.start) is some(line)
        and line.pieces.has(:blank(name))
    }
  }
}

// How many lines the sources before `s` have.
spec fn offset(sources: [Source], s: Int) -> Int {
  claim result >= 0

  if 0 < s <= sources.size { offset(sources, s - 1) + sources[s - 1].lines.size } else { 0 }
}

// Whether `draft` has the source's lines, from `start` on.
spec fn has_source(draft: [SourceLine], start: Int, source: Source) -> Bool {
  0 <= start and start + source.lines.size <= draft.size and every i in 0..source.lines.size {
    source.reads(i, draft[start + i].text)
      and if SourceLine(source.lines[i], source.details) returns filled {
        identical(draft[start + i], filled)
      }
  }
}

// The lines of all the sources, one source after another.
fn draft_of(sources: [Source]) -> List<SourceLine> {
  claim result.size == offset(sources, sources.size)
  claim every s in 0..sources.size { has_source(result, offset(sources, s), sources[s]) }

  var draft = List<SourceLine>()
  for done, source in sources {
    invariant draft.size == offset(sources, done)

    draft.append(source.lines.map(line => SourceLine(line, source.details)))
  }

  draft
}

// The traces say just what became of the `size` lines of the draft that begin at `start`.
spec fn records(tracking: Tracking, fates: [Fate], start: Int, size: Int) -> Bool {
  0 <= start
    and 0 <= size
    and start + size <= fates.size
    and every trace in tracking.traces { is_trace_of(trace, fates[start..start + size]) }
    and every i in 0..size {
      ((fates[start + i].kept is none and fates[start + i].edits.size == 0)
          or tracking.traces.any(trace => trace.span.start == i))
        and every at in fates[start + i].edits { tracking.has_edit(i, at) }
    }
}

// The trace is of one line that was sent, and says truly where it went and whether it was edited.
spec fn is_trace_of(trace: Trace, fates: [Fate]) -> Bool {
  trace.span.end == trace.span.start + 1
    and trace.span.end <= fates.size
    and if trace.is_edited {
      fates[trace.span.start].edits.any(at => trace.line == at + 1)
    } else {
      fates[trace.span.start].kept is some(at) and trace.line == at + 1
    }
}

fn tracking_of(source: Source, fates: [Fate]) -> Tracking {
  claim every trace in result.traces { is_trace_of(trace, fates) }
  claim every i in 0..fates.size {
    (fates[i].kept is none and fates[i].edits.size == 0)
      or result.traces.any(trace => trace.span.start == i)
  }

  // Each of a line's edits is tracked, and not just one of them.
  claim every i in 0..fates.size {
    every at in fates[i].edits {
      result.traces.any(trace => trace.span.start == i and trace.line == at + 1 and trace.is_edited)
    }
  }

  claim every i in 0..fates.size {
    if fates[i].kept is some(at) { result.has_kept(at) }
  }

  claim identical(result.details, source.details) and confirms_kept_details(result, source)

  var traces = List<Trace>(), confirmed = List<DetailName>()
  for i, fate in fates {
    span = Span { start: i, end: i + 1 }
    if fate.kept is some(at) {
      traces.push(Trace { span, line: at + 1, is_edited: false })
      for name in source.lines[i].blanks() {
        if source.details.has(name) { confirmed.push_unique(name) }
      }
    }

    traces.append(fate.edits.map(at => Trace { span, line: at + 1, is_edited: true }))
  }

  Tracking { details: source.details, confirmed, traces }
}
