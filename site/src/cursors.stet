// The two cursors, and the reruns between them.
import ./history { Span }
import ./reruns { reruns_in }
import ./results

pub table Cursor | label: Str {
  start          | "Start cursor"
  end            | "End cursor"
}

// This is none while the cursors take in every build.
var chosen: Span? = none

pub live span = @chosen else results.history.span()
pub live between = reruns_in(results.reruns, @span)

// A cursor stands on an edge between builds. Edge n is just before build n.
pub fn Cursor.edge_of(self, span: Span) -> Int {
  if self == :start { span.first } else { span.last + 1 }
}

// A cursor stops at the end of the history, and a build short of the other cursor.
pub fn move(cursor: Cursor, edge: Int) {
  @chosen = match cursor {
    :start => Span { ..@span, first: edge.clamp(0, @span.last) }
    :end => Span { ..@span, last: (edge - 1).clamp(@span.first, results.history.span().last) }
  }
}

pub fn measure(builds: Span) { @chosen = builds }

pub fn reset() { @chosen = none }
