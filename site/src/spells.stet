// Turns a test's periods into spells, which are what groups.stet compares.
import ./group_rules { is_kept, is_mended_with_its_parts }
import ./history { Run, Span, runs_within }
import ./periods { Period }
import ./standing { Part }
import ./tally { Verdict }

// A time for which one test was broken on one platform, or unreliable on any of them.
pub data Spell {
  // A group has this only once. It's the same for a test's unreliable spells on all platforms.
  test: Int,
  verdict: Verdict,
  span: Span,
  onset: Span?,
  // The build and the attempt of each failure.
  failed_in: Set<(Int, Int)>,
  // The first build of the period that ended it, if one has.
  mended_by: Int?,
  // One for each platform's share of it.
  parts: List<Part>,
}

// Each break is a spell. An unreliable one lasts until the test is healthy, through any breaks and
// changes of rate.
pub fn spells_of(test: Int, runs: [Run], periods: [Period]) -> List<Spell> {
  claim every it in result { is_mended_with_its_parts(it) }

  var spells = List<Spell>(), is_in_spell = false
  for at, period in periods {
    match period.verdict {
      :healthy => is_in_spell = false
      :broken => spells.push(spell_over(test, runs, periods[at..at + 1], periods.get(at + 1)))
      :unreliable => if not is_in_spell {
        is_in_spell = true
        rest = periods[at..]
        length = rest.find_where(it => it.verdict == :healthy) else rest.size
        own = rest[..length].filter(it => it.verdict == :unreliable)
        spells.push(spell_over(test, runs, own, rest.get(length)))
      }
    }
  }

  spells
}

// `mending` is the period that ended these, if one has.
fn spell_over(test: Int, runs: [Run], periods: [Period], mending: Period?) -> Spell {
  claim is_mended_with_its_parts(result)

  var failed_in = Set<(Int, Int)>()
  for period in periods {
    for run in runs_within(runs, period.span) {
      if run.outcome == :failed { failed_in.add((run.build, run.attempt)) }
    }
  }

  Period { verdict, onset, .. } = periods[0]
  span = periods[0].span.joined(periods[periods.size - 1].span)
  part = Part { test, span, is_mended: mending is not none }
  Spell { test, verdict, span, onset, failed_in, mended_by: mending?.span.first, parts: [part] }
}

// These are all of one test's spells, in order of platform. Unreliable ones that overlap become
// one, which is dated by the first to begin.
pub fn join_platforms(spells: [Spell]) -> List<Spell> {
  // No platform is lost, and a spell is mended only once it's mended on all of them.
  claim every spell in spells { is_kept(spell, result) }
  claim if every it in spells { is_mended_with_its_parts(it) } {
    every it in result { is_mended_with_its_parts(it) }
  }

  unreliable = spells.filter(it => it.verdict == :unreliable).sorted_by(it => it.span.first)
  var joined = List<Spell>()
  for done, next in unreliable {
    invariant every it in joined { it.verdict == :unreliable }
    invariant every it in unreliable[..done] { is_kept(it, joined) }
    invariant if every it in unreliable { is_mended_with_its_parts(it) } {
      every it in joined { is_mended_with_its_parts(it) }
    }

    if edit joined.last() is some(last) and last.span.overlaps(next.span) {
      last.take_in(next)
    } else {
      joined.push(Spell { ..next, test: spells[0].test })
    }
  }

  spells.filter(it => it.verdict != :unreliable) + joined
}

fn Spell.take_in(edit self, other: Spell) {
  claim @verdict == old @verdict and @parts == old @parts + other.parts
  claim (@mended_by is none) == (old @mended_by is none or other.mended_by is none)

  @span = @span.joined(other.span)
  @failed_in.add_all(other.failed_in)
  @parts.extend(other.parts)
  @mended_by = match (@mended_by, other.mended_by) {
    (some(own), some(others)) => max(own, others)
    else => none
  }
}

// Of the attempts in which either test failed, the percentage in which both did.
pub fn Spell.percent_like(self, other: Spell) -> Int {
  both = @failed_in.count(attempt => other.failed_in.has(attempt))
  both * 100 / max(@failed_in.size + other.failed_in.size - both, 1)
}
