// What the page says of a bad machine, when its test also fails elsewhere now and then.
import test_tabs { BrowserTab, css }
import ./diagnosis { diagnose }
import ./history { History }
import ./shop { open_with, outlines, text_of }
import ./sketches { from_build, passes, sketch_matrix }

const box = "Only what's still going on"

// Each machine's finding, by the names of its builds.
fn machine_findings(history: History) -> List<Text> {
  diagnose(history).causes.filter_map(cause => {
    (first, last) = (history.builds[cause.span.first].name, history.builds[cause.span.last].name)
    "{history.machines[try cause.machine]} {first}-{last}{cause.status.note}"
  })
}

fn best_one(tab: BrowserTab) -> Text {
  tab.click("Best 1")
  text_of(tab, ".stakes :checked + b, .figure")
}

// It flakes in every so many builds, from 1 to 200.
fn flaking_every(gap: Size) -> Text { from_build(1, (passes(gap - 1) + "r").repeat(200 / gap)) }

fn with_elm_always_failing(on_oak: Text) -> History {
  sketch_matrix([("a", "elm", from_build(1, "X".repeat(200))), ("a", "oak", on_oak)])
}

test "a machine that always fails is one repair, though the test flakes on another" with test_tabs {
  (gap, saved, share) = each(
    (30, "3 h 14 min", "94% of the 3 h 26 min between the cursors, or 194 of 200 reruns."),
    (20, "3 h 10 min", "90% of the 3 h 30 min between the cursors, or 190 of 200 reruns."),
  )
  history = with_elm_always_failing(flaking_every(gap))
  expect machine_findings(history) == ["elm 1-200 · not mended"]
  tab = open_with(history)
  for _ in 0..2 {
    expect best_one(tab) == "{saved} | elm" and text_of(tab, "#saving .muted") == share
    tab.click(box)
  }
}

test "a break on both machines is still a break, and the machine is still one repair" {
  flaky = flaking_every(30)
  history = with_elm_always_failing("{flaky.first_bytes(101)}{"X".repeat(10)}{flaky[111..]}")
  expect outlines(history) == ["unreliable 1-100, broken 101-110, unreliable 111-200"]
  expect machine_findings(history) == ["elm 1-200 · not mended"]
}
