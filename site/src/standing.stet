// Works out a cause's standing at the file's end, by one rule for tests and for machines.
import ./history { History, Span }
import ./standing_rules { has_recent_row, is_standing_of, lists_unmended, lists_unreported }

// Only what's unmended is still going on. The page puts the note after the cause's kind.
pub table Standing   | note: Str {
  unmended           | " · not mended"
  no_longer_reported | " · no longer reported"
  over               | ""
}

// A cause's standing as a whole, and the platforms on which it isn't over.
pub data Standings {
  overall: Standing = :over,
  unmended_on: List<Text> = [],
  unreported_on: List<Text> = [],
}

// A time for which one test was bad on one platform, and whether it has been mended since.
pub data Part { test: Int, span: Span, is_mended: Bool }

// A test is no longer reported once it has had no row for both this many builds and this long.
const silent_builds = 20
const silent_time = 24h * 14

// Each platform is judged by its own parts, and the whole stands as its worst platform does. For a
// machine's trouble, only the rows on that machine count as reports.
pub fn standings_of(parts: [Part], history: History, machine: Int? = none) -> Standings {
  claim is_standing_of(result.overall, parts, history, machine)
  claim lists_unmended(result, parts, history, machine)
  claim lists_unreported(result, parts, history)

  open = parts.filter(part => not part.is_mended).map(part => part.test)
  reported = open.filter(test => is_still_reported(history, test, machine: machine))
  unmended_on = history.platforms_of(reported)
  taken = Set.of(unmended_on)
  unreported_on = history.platforms_of(open).filter(platform => not taken.has(platform))
  overall = standing_if(not open.is_empty(), not reported.is_empty())
  Standings { overall, unmended_on, unreported_on }
}

table standing_if(is_open: Bool, is_reported: Bool) -> Standing {
  false | _     => :over
  true  | false => :no_longer_reported
  true  | true  => :unmended
}

pub fn is_still_reported(history: History, test: Int, machine: Int? = none) -> Bool {
  claim result == has_recent_row(history, test, machine)

  latest = history.tests[test].runs.last_where(run => machine is none or machine == run.machine)
    else return false
  end = history.span().last
  end - latest.build < silent_builds
    or history.builds[end].started - history.builds[latest.build].started < silent_time
}
