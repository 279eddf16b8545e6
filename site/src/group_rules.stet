// What's promised of spells, by `join_platforms`, `group_spells` and every Group. Nothing here is
// run.
import ./groups { Group }
import ./history { Span }
import ./spells { Spell }

pub spec fn is_kept(spell: Spell, joined: [Spell]) -> Bool {
  any it in joined { has_parts_of(it, spell) }
}

spec fn has_parts_of(whole: Spell, other: Spell) -> Bool {
  whole.verdict == other.verdict and every part in other.parts { whole.parts.has(part) }
}

pub spec fn is_mended_with_its_parts(spell: Spell) -> Bool {
  (spell.mended_by is not none) == every part in spell.parts { part.is_mended }
}

pub spec fn is_in_a_group(groups: [Group], spell: Spell) -> Bool {
  any group in groups {
    any it in group.spells { identical(it, spell) }
  }
}

// The spell hadn't been mended when the other was first seen.
pub spec fn outlasts(spell: Spell, other: Spell) -> Bool {
  if spell.mended_by is some(build) { other.span.first < build }
}

pub spec fn lies_within(inner: Span?, outer: Span?) -> Bool {
  match (inner, outer) {
    (some(a), some(b)) => b.first <= a.first and a.last <= b.last
    (none, none) => true
    else => false
  }
}
