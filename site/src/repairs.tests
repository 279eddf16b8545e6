import ./history { Span }
import ./reruns { bill_for }
import ./standing { Standing, Standings }

type Budget = Int where 0 <= it <= 5

fn rerun(millis: Int, causes: List<Int>) -> Rerun { Rerun { build: 0, attempt: 2, millis, causes } }

fn causes_in(bits: Int) -> List<Int> { [0, 1, 2, 3, 4, 5, 6, 7].filter(n => (bits >> n) & 1 == 1) }

const tangled = [rerun(50, [0]), rerun(40, [1, 2]), rerun(40, [2, 1]), rerun(5, [2]), rerun(99, [])]

test "the best two repairs needn't include the best one" {
  expect best_plan(tangled, 1) == Plan { causes: [0], saved_millis: 50, is_best: true }
  expect best_plan(tangled, 2) == Plan { causes: [2, 1], saved_millis: 85, is_best: true }
}

test "a repair that saves nothing isn't proposed" {
  expect best_plan([rerun(40, [1, 2])], 1).causes.is_empty()
  expect best_plan([], 3).causes.is_empty()
}

test "a search that gives up says so" { expect not best_plan(tangled, 2, effort: 1).is_best }

test "a stake tells having a part from being the only cause" {
  expect stakes_in(tangled) == [
    Stake { cause: 2, reruns: 3, millis: 85, millis_alone: 5 },
    Stake { cause: 1, reruns: 2, millis: 80, millis_alone: 0 },
    Stake { cause: 0, reruns: 1, millis: 50, millis_alone: 50 },
  ]
}

test "the plan saves as much as the best of all choices" (drawn: List<(u8, u8, u8)>, most: Budget) {
  reruns = drawn.map(((millis, a, b)) => rerun(millis, causes_in(a & b)))
  choices = List.filled_by(256, bits => causes_in(bits)).filter(choice => choice.size <= most)
  plan = best_plan(reruns, most)
  expect plan.is_best and plan.causes.size <= most
  expect plan.saved_millis == bill_for(reruns, plan.causes).saved_millis
  expect choices.map(choice => bill_for(reruns, choice).saved_millis).max() == plan.saved_millis
}

test "each cause's stake is what the bill says of it" (drawn: List<(u8, u8, u8)>) {
  reruns = drawn.map(((millis, a, b)) => rerun(millis, causes_in(a & b)))
  stakes = stakes_in(reruns)
  behind_some = causes_in(255).filter(cause => reruns.any(it => it.causes.has(cause)))
  expect stakes.map(stake => stake.cause).sorted() == behind_some
  for stake in stakes {
    bill = bill_for(reruns.filter(it => it.causes.has(stake.cause)), [stake.cause])
    expect (stake.reruns, stake.millis) == (bill.reruns, bill.millis)
    expect stake.millis_alone == bill_for(reruns, [stake.cause]).saved_millis
  }
}

test "a search with little effort is either right, or says that it gave up" (
  drawn: List<(u8, u8, u8)>,
  most: Budget,
  effort: u8,
) {
  reruns = drawn.map(((millis, a, b)) => rerun(millis, causes_in(a & b)))
  hurried = best_plan(reruns, most, effort: effort % 32)
  if hurried.is_best {
    expect hurried.saved_millis == best_plan(reruns, most).saved_millis
  }
}

// Cause n has the nth standing, and any further ones up to 7 are unmended.
fn causes_with(standings: [Standing]) -> List<Cause> {
  List.filled_by(8, at => Cause {
    kind: :broken,
    tests: [at],
    span: Span { first: 0, last: 0 },
    standings: Standings { overall: standings.get(at) else :unmended },
  })
}

test "a rerun with a mended cause behind it is no reason to pick another" {
  causes = causes_with([:unmended, each(Standing.over, Standing.no_longer_reported)])
  expect best_ongoing_plan(tangled, causes, 3)
    == Plan { causes: [0, 2], saved_millis: 55, is_best: true }
  expect best_ongoing_plan([rerun(40, [1, 2])], causes, 3).causes.is_empty()
  expect ongoing_among([2, 1, 0], causes) == [2, 0]
}

test "a plan of what's going on saves as much as the best choice of such causes" (
  drawn: List<(u8, u8, u8)>,
  standings: List<Standing>,
  most: Budget,
) {
  reruns = drawn.map(((millis, a, b)) => rerun(millis, causes_in(a & b)))
  causes = causes_with(standings)
  choices = List.filled_by(256, bits => causes_in(bits)).filter(choice => {
    choice.size <= most and choice.all(cause => causes[cause].standings.overall == :unmended)
  })

  plan = best_ongoing_plan(reruns, causes, most)
  expect plan.is_best and choices.has(plan.causes.sorted())
  expect plan.saved_millis == bill_for(reruns, plan.causes).saved_millis
  expect choices.map(choice => bill_for(reruns, choice).saved_millis).max() == plan.saved_millis
}

test "a tangle makes the search give up, and say so, only while it's not mended" {
  standing = each(Standing.unmended, Standing.over)
  causes = List.filled_by(40, at => causes_with([if at == 0 { :unmended } else { standing }])[0])
  var reruns: List<Rerun> = [rerun(1, [0])]
  for one in 1..40 {
    for other in 1..one { reruns.push(rerun(10, [one, other])) }
  }

  expect best_ongoing_plan(reruns, causes, 5).is_best == (standing == :over)
}
