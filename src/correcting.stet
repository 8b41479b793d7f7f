// A correction, as the sweep takes it to a usage that's still at the version before.
import ./revision
import ./state { Fix }
import ./template { Line }
import ./tracking { Span }

// The lines of a passage before and after a correction, which was saved `at` that time.
pub data Correcting { faulty: [Line], fixed: [Line], fix: read Fix, at: Moment }

// Where some of the faulty version's lines are in the fixed one.
pub fn Correcting.follow(self, span: Span) -> Span { revision.follow(span, @fix.starts) }

// Those lines, and what they became.
pub fn Correcting.was(self, span: Span) -> [Line] { span.of(@faulty) }
pub fn Correcting.now(self, span: Span) -> [Line] { @follow(span).of(@fixed) }

pub fn Correcting.changes(self, span: Span) -> Bool { @was(span) != @now(span) }
