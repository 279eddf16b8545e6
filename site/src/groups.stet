// Groups the tests that went bad together.
import ./group_rules { is_in_a_group, lies_within, outlasts }
import ./history { Span, Test }
import ./spells { Spell }
import ./tally { Verdict }

// `onset` has the builds in which all of its tests may have turned.
pub type Group {
  pub readonly verdict: Verdict,
  pub readonly onset: Span?,
  pub readonly spells: List<Spell>,
  // These sum up the spells, so that a newcomer needn't be compared with each.
  tests: Set<Int>,
  last_gone_bad: Int,
  first_mended: Int?,
}
  claim @spells.size > 0
  claim every spell in @spells {
    @tests.has(spell.test)
      and spell.span.first <= @last_gone_bad
      and if spell.mended_by is some(own) { @first_mended is some(first) and first <= own }
  }
  claim every spell in @spells {
    spell.verdict == @verdict and lies_within(@onset, spell.onset)
  }
  claim every later, spell in @spells {
    every earlier in @spells[..later] { earlier.test != spell.test }
  }
  // None of its tests was mended before another had gone bad, or one repair wouldn't have done.
  claim every later, spell in @spells {
    every earlier in @spells[..later] { outlasts(earlier, spell) and outlasts(spell, earlier) }
  }
  claim if @spells.size > 1 and @onset is some(shared) { shared.first <= shared.last }

// The best-dated spells go first, so that a vague one can't tie two different turns together.
pub fn group_spells(spells: [Spell]) -> List<Group> {
  claim result.sum(group => group.spells.size) == spells.size
  claim every spell in spells { is_in_a_group(result, spell) }

  by_range = spells.sorted_by(spell => spell.onset?.size() else 0)
  var groups = List<Group>()
  for done, spell in by_range {
    invariant every it in by_range[..done] { is_in_a_group(groups, it) }

    if best_group(groups, spell) is some(at) {
      groups[at].admit(spell)
    } else {
      groups.push(Group(spell))
    }
  }

  groups
}

// If a spell's range has room for several turns, it joins the tests that it fails most like.
fn best_group(groups: [Group], spell: Spell) -> Int? {
  claim if result is some(at) { 0 <= at < groups.size and groups[at].fits(spell) }

  var fitting = List<Int>()
  for at, group in groups {
    if group.fits(spell) { fitting.push(at) }
  }

  fitting.max_by(at => spell.percent_like(groups[at].spells[0]))
}

fn Group.new(spell: Spell) -> Group {
  Group {
    verdict: spell.verdict,
    onset: spell.onset,
    spells: [spell],
    tests: Set.of([spell.test]),
    last_gone_bad: spell.span.first,
    first_mended: spell.mended_by,
  }
}

// Tests that were bad from their first run have no turn to share, so they must fail together.
fn Group.fits(self, spell: Spell) -> Bool {
  if spell.verdict != @verdict or @tests.has(spell.test) { return false }
  if @first_mended is some(build) and build <= spell.span.first { return false }
  if spell.mended_by is some(build) and build <= @last_gone_bad { return false }
  match (@onset, spell.onset) {
    (some(shared), some(own)) => shared.overlaps(own)
    (none, none) => spell.percent_like(@spells[0]) >= 50
    else => false
  }
}

fn Group.admit(edit self, spell: Spell) {
  proved require @fits(spell)
  claim identical(@spells[..], old @spells + [spell])

  if @onset is some(shared) and spell.onset is some(own) {
    @onset = Span { first: max(shared.first, own.first), last: min(shared.last, own.last) }
  }

  @spells.push(spell)
  @tests.add(spell.test)
  @last_gone_bad = max(@last_gone_bad, spell.span.first)
  if spell.mended_by is some(build) { @first_mended = min(@first_mended else build, build) }
}

pub fn Group.widest_onset(self) -> Span? {
  claim every spell in @spells { lies_within(spell.onset, result) }

  var widest = try @onset
  for spell in @spells { widest = widest.joined(try spell.onset) }
  widest
}

// Of the attempts in which any of these tests failed, the percentage in which several did. One test
// on several platforms isn't several.
pub fn percent_together(spells: [Spell], tests: [Test]) -> Int {
  var first_failed = Map<(Int, Int), Int>(), together = Set<(Int, Int)>()
  for spell in spells {
    for attempt in spell.failed_in {
      first = first_failed.get_or_insert(attempt, spell.test)
      if tests[first].name != tests[spell.test].name { together.add(attempt) }
    }
  }

  together.size * 100 / max(first_failed.size, 1)
}
