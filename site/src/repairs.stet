// Finds the few repairs that would have saved the most.
//
// Taking the best single repair, and then the next, isn't enough: two causes that fail side by side
// save nothing until both are repaired. So this searches the combinations, by branch and bound.
import ./diagnosis { Cause }
import ./rerun_rules { are_distinct }
import ./reruns { Rerun, bill_for }

// `is_best` is false if the search gave up before it had ruled out every other choice.
pub data Plan { causes: List<Int>, saved_millis: Int, is_best: Bool }

// The time that's saved once all of these causes have been repaired.
data Prize { needs: List<Int>, millis: Int }

type Search { best: Plan, effort_left: Int }

// `effort` limits how many prizes are looked at, so that a tangled history can't freeze the page.
pub fn best_plan(reruns: [Rerun], most: Int, effort: Int = 200_000) -> Plan {
  claim if bill_for(reruns, result.causes) returns bill { result.saved_millis == bill.saved_millis }
  claim result.saved_millis
    == reruns.filter(it => it.is_saved_by(result.causes)).sum(it => it.millis)
  claim result.causes.size <= max(most, 0) and are_distinct(result.causes)

  // Nobody is asked for a repair that has no part in the saving.
  claim every cause in result.causes {
    any it in reruns { it.causes.has(cause) and it.is_saved_by(result.causes) }
  }

  var search = Search {
    best: Plan { causes: [], saved_millis: 0, is_best: true },
    effort_left: effort,
  }

  search.explore(prizes_of(reruns), [], 0, most)
  saved = reruns.filter(rerun => rerun.is_saved_by(search.best.causes))
  needed = search.best.causes.filter(cause => saved.any(rerun => rerun.causes.has(cause)))
  prove every it in reruns { it.is_saved_by(needed) == it.is_saved_by(search.best.causes) }
  Plan { causes: needed, saved_millis: saved.sum(it => it.millis), is_best: search.best.is_best }
}

// The same, from among the causes that are "not mended".
pub fn best_ongoing_plan(reruns: [Rerun], causes: [Cause], most: Int) -> Plan {
  claim if bill_for(reruns, result.causes) returns bill { result.saved_millis == bill.saved_millis }
  claim result.causes.size <= max(most, 0) and are_distinct(result.causes)

  // Nobody is sent to a fault that's over.
  claim every cause in result.causes { causes.get(cause)?.standings.overall == :unmended }

  plan = best_plan(reruns.filter(rerun => is_within_reach(rerun, causes)), most)
  proof nothing_within_reach_is_lost(reruns, causes, plan.causes)
  plan
}

// A rerun with anything else behind it is out of reach, since that would stay unrepaired.
fn is_within_reach(rerun: Rerun, causes: [Cause]) -> Bool {
  rerun.causes.all(cause => causes[cause].is_ongoing())
}

pub fn ongoing_among(picked: [Int], causes: [Cause]) -> List<Int> {
  claim result == picked.filter(cause => causes.get(cause)?.standings.overall == :unmended)

  picked.filter(cause => causes[cause].is_ongoing())
}

fn prizes_of(reruns: [Rerun]) -> List<Prize> {
  var totals = Map<List<Int>, Int>()
  for rerun in reruns {
    if not rerun.causes.is_empty() {
      totals.get_or_insert(rerun.causes.sorted(), 0) += rerun.millis
    }
  }

  totals.map((needs, millis) => Prize { needs, millis })
}

fn Search.explore(edit self, take prizes: List<Prize>, chosen: List<Int>, saved: Int, left: Int) {
  proved require are_distinct(chosen)
  proved require every prize in prizes {
    every cause in chosen { not prize.needs.has(cause) }
  }

  claim @best.causes == old @best.causes
    or (@best.causes.size <= chosen.size + max(left, 0) and are_distinct(@best.causes))

  if saved > @best.saved_millis {
    @best = Plan { ..@best, causes: chosen, saved_millis: saved }
  }

  prizes.retain(prize => 1 <= prize.needs.size <= left)
  while not prizes.is_empty() {
    invariant every prize in prizes {
      every it in chosen { not prize.needs.has(it) }
    }

    shares = shares_of(prizes)
    most_to_gain = shares[..min(left, shares.size)].sum(((_, share)) => share)
    if saved + most_to_gain <= @best.saved_millis { return }
    if @effort_left <= 0 {
      @best.is_best = false
      return
    }

    // Try every plan that has the most promising cause, and then go on without it.
    @effort_left -= prizes.size
    (cause, _) = shares[0]
    rest = prizes.map(prize => Prize {
      needs: prize.needs.filter(it => it != cause),
      millis: prize.millis,
    })

    won = rest.sum(prize => if prize.needs.is_empty() { prize.millis } else { 0 })
    @explore(rest, copy chosen + [cause], saved + won, left - 1)
    prizes.retain(prize => not prize.needs.has(cause))
  }
}

// Splits each prize among the causes that it needs, and puts the largest total first. No choice of
// causes can win more than the sum of their shares.
fn shares_of(prizes: [Prize]) -> List<(Int, Int)> {
  claim every (cause, _) in result {
    any prize in prizes { prize.needs.has(cause) }
  }

  var shares = Map<Int, Int>()
  for prize in prizes {
    for cause in prize.needs {
      shares.get_or_insert(cause, 0) += prize.millis.ceil_div(prize.needs.size)
    }
  }

  shares.map((cause, share) => (cause, share)).sorted_by(((cause, share)) => (-share, cause))
}

// The reruns that a cause had a part in, and the time that repairing it alone would have saved.
pub data Stake { key cause: Int, reruns: Int = 0, millis: Int = 0, millis_alone: Int = 0 }

pub fn stakes_in(reruns: [Rerun]) -> List<Stake> {
  var stakes = Map<Int, Stake>()
  for rerun in reruns {
    for cause in rerun.causes {
      edit stake = stakes.get_or_insert(cause, Stake { cause })
      stake.reruns += 1
      stake.millis += rerun.millis
      if rerun.is_saved_by([cause]) { stake.millis_alone += rerun.millis }
    }
  }

  stakes.values().sorted_by(stake => (-stake.millis, stake.cause))
}

// The rest is for proofs alone.

// Leaving those out changes nothing of what any choice of "not mended" causes would save.
pub proof fn nothing_within_reach_is_lost(reruns: [Rerun], causes: [Cause], repaired: [Int]) {
  require every it in reruns { is_within_reach(it, causes) returns _ }
  require every cause in repaired { causes.get(cause)?.standings.overall == :unmended }
  claim identical(
    reruns.filter(it => is_within_reach(it, causes)).filter(it => it.is_saved_by(repaired)),
    reruns.filter(it => it.is_saved_by(repaired)),
  )

  if reruns.size > 0 {
    nothing_within_reach_is_lost(reruns[..reruns.size - 1], causes, repaired)
  }
}
