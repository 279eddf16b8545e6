// Groups the tests that went bad together.
import ./history { Span, Test }
import ./standing { Part }
import ./tally { Verdict }

// A time for which one test was broken on one platform, or unreliable on any of them.
pub data Spell {
  // A group has this only once. It's the same for a test's unreliable spells on all platforms.
  test: Int,
  verdict: Verdict,
  span: Span,
  onset: Span?,
  // The build and the attempt of each failure.
  failed_in: Set<(Int, Int)>,
  // The first build of the period that ended it, if one has.
  mended_by: Int?,
  parts: List<Part> = [],
}

// `onset` has the builds in which all of its tests may have turned.
pub type Group {
  pub readonly verdict: Verdict,
  pub readonly onset: Span?,
  pub readonly spells: List<Spell>,
  // These sum up the spells, so that a newcomer needn't be compared with each.
  tests: Set<Int>,
  last_gone_bad: Int,
  first_mended: Int?,
}
  claim @spells.size > 0
  claim every spell in @spells {
    @tests.has(spell.test)
      and spell.span.first <= @last_gone_bad
      and if spell.mended_by is some(own) { @first_mended is some(first) and first <= own }
  }
  claim every spell in @spells {
    spell.verdict == @verdict and lies_within(@onset, spell.onset)
  }
  claim every later, spell in @spells {
    every earlier in @spells[..later] { earlier.test != spell.test }
  }
  // None of its tests was mended before another had gone bad, or one repair wouldn't have done.
  claim every later, spell in @spells {
    every earlier in @spells[..later] { outlasts(earlier, spell) and outlasts(spell, earlier) }
  }
  claim if @spells.size > 1 and @onset is some(shared) { shared.first <= shared.last }

// The spell hadn't been mended when the other was first seen.
spec fn outlasts(spell: Spell, other: Spell) -> Bool {
  if spell.mended_by is some(build) { other.span.first < build }
}

spec fn lies_within(inner: Span?, outer: Span?) -> Bool {
  match (inner, outer) {
    (some(a), some(b)) => b.first <= a.first and a.last <= b.last
    (none, none) => true
    else => false
  }
}

spec fn is_in_a_group(groups: [Group], spell: Spell) -> Bool {
  any group in groups {
    any it in group.spells { identical(it, spell) }
  }
}

// These are all of one test's spells, in order of platform. Unreliable ones that overlap become
// one, which is dated by the first to begin.
pub fn join_platforms(spells: [Spell]) -> List<Spell> {
  // No platform is lost, and a spell is mended only once it's mended on all of them.
  claim every spell in spells { is_kept(spell, result) }
  claim if every it in spells { is_mended_with_its_parts(it) } {
    every it in result { is_mended_with_its_parts(it) }
  }

  unreliable = spells.filter(it => it.verdict == :unreliable).sorted_by(it => it.span.first)
  var joined = List<Spell>()
  for done, next in unreliable {
    invariant every it in joined { it.verdict == :unreliable }
    invariant every it in unreliable[..done] { is_kept(it, joined) }
    invariant if every it in unreliable { is_mended_with_its_parts(it) } {
      every it in joined { is_mended_with_its_parts(it) }
    }

    if edit joined.last() is some(last) and last.span.overlaps(next.span) {
      last.take_in(next)
    } else {
      joined.push(Spell { ..next, test: spells[0].test })
    }
  }

  spells.filter(it => it.verdict != :unreliable) + joined
}

spec fn is_kept(spell: Spell, joined: [Spell]) -> Bool {
  any it in joined { it.has_parts_of(spell) }
}

spec fn Spell.has_parts_of(self, other: Spell) -> Bool {
  @verdict == other.verdict and every part in other.parts { @parts.has(part) }
}

pub spec fn is_mended_with_its_parts(spell: Spell) -> Bool {
  (spell.mended_by is not none) == every part in spell.parts { part.is_mended }
}

fn Spell.take_in(edit self, other: Spell) {
  claim @verdict == old @verdict and @parts == old @parts + other.parts
  claim (@mended_by is none) == (old @mended_by is none or other.mended_by is none)

  @span = @span.joined(other.span)
  @failed_in.add_all(other.failed_in)
  @parts.extend(other.parts)
  @mended_by = match (@mended_by, other.mended_by) {
    (some(own), some(others)) => max(own, others)
    else => none
  }
}

// The best-dated spells go first, so that a vague one can't tie two different turns together.
pub fn group_spells(spells: [Spell]) -> List<Group> {
  claim result.sum(group => group.spells.size) == spells.size
  claim every spell in spells { is_in_a_group(result, spell) }

  by_range = spells.sorted_by(spell => spell.onset?.size() else 0)
  var groups = List<Group>()
  for done, spell in by_range {
    invariant every it in by_range[..done] { is_in_a_group(groups, it) }

    if best_group(groups, spell) is some(at) {
      groups[at].admit(spell)
    } else {
      groups.push(Group(spell))
    }
  }

  groups
}

// If a spell's range has room for several turns, it joins the tests that it fails most like.
fn best_group(groups: [Group], spell: Spell) -> Int? {
  claim if result is some(at) { 0 <= at < groups.size and groups[at].fits(spell) }

  var fitting = List<Int>()
  for at, group in groups {
    if group.fits(spell) { fitting.push(at) }
  }

  fitting.max_by(at => spell.percent_like(groups[at].spells[0]))
}

fn Group.new(spell: Spell) -> Group {
  Group {
    verdict: spell.verdict,
    onset: spell.onset,
    spells: [spell],
    tests: Set.of([spell.test]),
    last_gone_bad: spell.span.first,
    first_mended: spell.mended_by,
  }
}

// Tests that were bad from their first run have no turn to share, so they must fail together.
fn Group.fits(self, spell: Spell) -> Bool {
  if spell.verdict != @verdict or @tests.has(spell.test) { return false }
  if @first_mended is some(build) and build <= spell.span.first { return false }
  if spell.mended_by is some(build) and build <= @last_gone_bad { return false }
  match (@onset, spell.onset) {
    (some(shared), some(own)) => shared.overlaps(own)
    (none, none) => spell.percent_like(@spells[0]) >= 50
    else => false
  }
}

fn Group.admit(edit self, spell: Spell) {
  proved require @fits(spell)
  claim identical(@spells[..], old @spells + [spell])

  if @onset is some(shared) and spell.onset is some(own) {
    @onset = Span { first: max(shared.first, own.first), last: min(shared.last, own.last) }
  }

  @spells.push(spell)
  @tests.add(spell.test)
  @last_gone_bad = max(@last_gone_bad, spell.span.first)
  if spell.mended_by is some(build) { @first_mended = min(@first_mended else build, build) }
}

pub fn Group.widest_onset(self) -> Span? {
  claim every spell in @spells { lies_within(spell.onset, result) }

  var widest = try @onset
  for spell in @spells { widest = widest.joined(try spell.onset) }
  widest
}

// Of the attempts in which either test failed, the percentage in which both did.
fn Spell.percent_like(self, other: Spell) -> Int {
  both = @failed_in.count(attempt => other.failed_in.has(attempt))
  both * 100 / max(@failed_in.size + other.failed_in.size - both, 1)
}

// Of the attempts in which any of these tests failed, the percentage in which several did. One test
// on several platforms isn't several.
pub fn percent_together(spells: [Spell], tests: [Test]) -> Int {
  var first_failed = Map<(Int, Int), Int>(), together = Set<(Int, Int)>()
  for spell in spells {
    for attempt in spell.failed_in {
      first = first_failed.get_or_insert(attempt, spell.test)
      if tests[first].name != tests[spell.test].name { together.add(attempt) }
    }
  }

  together.size * 100 / max(first_failed.size, 1)
}
