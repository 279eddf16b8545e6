// The same results get the same answer, however the file lists them and whatever it calls machines.
import random
import test_tabs { open_tab }
import ./diagnosis { diagnose }
import ./drawn { drawn_fleet, fleet_builds, fleet_machines }
import ./history { History }
import ./page_helpers { alarm, drop_file, findings }
import ./repairs { best_plan }
import ./reruns { reruns_of }
import ./results_file { read_results, write_results }
import ./sketches { failures, from_build, passes, sketch_fleet, sketch_matrix }
import ./words { cause_title }

// All that's said of one platform's tests, in the order that the page has it.
fn answer(history: History, platform: Str = "") -> List<Text> {
  diagnosis = diagnose(history)
  var lines = List<Text>()
  for number, test in history.tests {
    if test.platform != platform { continue }
    for it in diagnosis.periods[number] {
      lines.push("{test.name} {it.verdict.name} {it.span.first}-{it.span.last} {it.tally.failures}")
    }
  }

  for it in diagnosis.causes {
    (title, names) = (cause_title(history, it), history.names_of(it.tests).join(" "))
    lines.push(
      "{title} {it.kind.name} {it.standings.overall.name} {it.span.first}-{it.span.last} {names}"
    )
  }

  reruns = reruns_of(history, diagnosis.failures)
  for most in 1..=3 {
    plan = best_plan(reruns, most)
    lines.push("{plan.causes.map(it => "{it}").join(" ")} save {plan.saved_millis}")
  }

  lines
}

fn shuffled(history: History, seed: Int) -> History {
  var lines = write_results(history).lines(), rng = random.new(seed)
  rng.shuffle(edit lines[1..])
  read_results(lines.join("\n"))
}

const always_fails = from_build(1, failures(200))
const flakes_twice = from_build(195, "r..r")
const never_fails = from_build(1, "")

const three_machines: List<(Text, Text, Text)> = [
  ("a", "elm", always_fails),
  ("a", "oak", flakes_twice),
  ("a", "ash", never_fails),
]

test "three machines' rows get one answer in any order" {
  [elm, oak, ash] = three_machines else panic("there are three")
  history = sketch_matrix([elm, oak, ash])
  expect answer(history)[..4] == [
    "a healthy 0-193 0", "a unreliable 194-199 2",
    "elm machine unmended 0-199 a", "a unreliable unmended 194-199 a",
  ]
  expect answer(sketch_matrix([elm, ash, oak])) == answer(history)
  expect answer(shuffled(history, each(0..5))) == answer(history)
}

test "swapping two machines' names changes nothing else" {
  swapped = sketch_matrix([
    ("a", "elm", always_fails),
    ("a", "oak", never_fails),
    ("a", "ash", flakes_twice),
  ])
  expect answer(swapped) == answer(sketch_matrix(three_machines))
}

test "another platform's passing rows don't change the answer for three machines" {
  py3 = three_machines.map(((test, machine, letters)) => {
    row: (Text, Text, Text, Text) = (test, "py3", machine, letters)
    row
  })

  both = sketch_fleet([("a", "py2", "elm", never_fails), ("a", "py2", "ash", never_fails)] + py3)
  expect answer(both, platform: "py3") == answer(sketch_fleet(py3), platform: "py3")
}

test "whose rows come first doesn't decide whether a machine is blamed" {
  (elm, oak) = ("_" + passes(10) + failures(20), "_" + passes(28) + failures(2))
  found = answer(sketch_matrix([("a", "elm", elm), ("a", "oak", oak)]))
  expect found == answer(sketch_matrix([("a", "oak", oak), ("a", "elm", elm)]))
  expect found[2..4] == ["elm machine unmended 10-29 a", "a broken unmended 28-29 a"]
}

test "any fleet's rows get one answer, in any order" (seed: u32, order: u8) {
  history = sketch_matrix(drawn_fleet(seed))
  expect answer(shuffled(history, order)) == answer(history)
}

test "renaming any of a fleet's machines changes only their names" (seed: u32, renames: [Bool; 4]) {
  rows = drawn_fleet(seed)
  renamed = rows.map(((test, machine, letters)) => {
    is_renamed = renames[fleet_machines.find(machine) else panic("it's in the fleet")]
    row: (Text, Text, Text) = (test, if is_renamed { "z-{machine}" } else { machine }, letters)
    row
  })

  expect answer(sketch_matrix(renamed.sorted())).map(line => line.replace("z-", ""))
    == answer(sketch_matrix(rows))
}

test "passing rows on another platform, on any machines, change nothing for any fleet" (
  seed: u32,
  others: List<u8>,
) {
  var py3 = List<(Text, Text, Text, Text)>(), py2 = List<(Text, Text, Text, Text)>()
  for (test, machine, letters) in drawn_fleet(seed) { py3.push((test, "py3", machine, letters)) }
  for machine in Set.of(others.map(it => fleet_machines[it % 4])) {
    py2.push(("t0", "py2", machine, passes(fleet_builds)))
  }

  expect answer(sketch_fleet(py2 + py3), platform: "py3")
    == answer(sketch_fleet(py3), platform: "py3")
}

// This is a limit that README.md gives.
test "builds that start together go by name, which can raise or hide the alarm" with test_tabs {
  (last_day, found, warning) = each(
    (
      [("c771", "failed"), ("e02b", "failed"), ("1b44", "passed")],
      "Broken · not mended | a | Broke in build c771.",
      "1 test still broken.",
    ),
    (
      [("e771", "passed"), ("c02b", "failed"), ("1b44", "failed")],
      "Broken | a | Broke in build 1b44.",
      "",
    ),
  )
  var file = "test,build,attempt,machine,outcome,started,seconds\n"
  for day in 1..=27 {
    file.add("a,b{day},1,oak,passed,2026-01-{day.zero_pad(2)},60\n")
  }

  for (build, outcome) in last_day { file.add("a,{build},1,oak,{outcome},2026-01-28,60\n") }
  tab = open_tab("/")
  drop_file(tab, "hashes.csv", file)
  expect findings(tab) == found and alarm(tab) == warning
}
