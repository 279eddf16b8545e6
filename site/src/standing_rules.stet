// What `standings_of` promises, given which of a cause's parts are mended. Nothing here is run.
import ./history { History }
import ./standing { Part, Standing, Standings }

// It's over just when all of its parts are mended, and "not mended" just when an unmended part's
// test is still reported.
pub spec fn is_standing_of(
  found: Standing,
  parts: [Part],
  history: History,
  machine: Int?,
) -> Bool {
  (found == :over) == (every it in parts { it.is_mended })
    and (found == :unmended) == any it in parts {
      not it.is_mended and has_recent_row(history, it.test, machine)
    }
}

// Each platform is judged in the same way. These are just the ones that are "not mended",
pub spec fn lists_unmended(
  found: Standings,
  parts: [Part],
  history: History,
  machine: Int?,
) -> Bool {
  every platform: Text {
    found.unmended_on.has(platform) == any it in parts {
      is_open_on(platform, it, history) and has_recent_row(history, it.test, machine)
    }
  }
}

// and these are just the others that have an unmended part.
pub spec fn lists_unreported(found: Standings, parts: [Part], history: History) -> Bool {
  every platform: Text {
    found.unreported_on.has(platform)
      == (not found.unmended_on.has(platform)
        and any it in parts { is_open_on(platform, it, history) })
  }
}

spec fn is_open_on(platform: Text, part: Part, history: History) -> Bool {
  not part.is_mended and history.tests.get(part.test)?.platform == platform
}

// It has a row, if only a skip, in the last 20 builds, or less than 14 days before the last build.
// If a machine is given, only the rows on that machine count.
pub spec fn has_recent_row(history: History, test: Int, machine: Int?) -> Bool {
  (some(found), some(end)) = (history.tests.get(test), history.builds.last()) else return false
  any run in found.runs {
    (machine is none or machine == run.machine)
      and (run.build >= history.builds.size - 20
        or (history.builds.get(run.build) is some(build) and end.started - build.started < 336h))
  }
}
