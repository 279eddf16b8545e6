// The standing of each cause in Repairs, and the box that keeps only what's still going on.
import test_tabs { BrowserTab, css }
import ./history { History }
import ./shop { open_with, text_of }
import ./sketches { from_build, passes, sketch, sketch_platforms }

with test_tabs

// Builds are named 1 to 200. Test a is broken in 21 to 50, and then has these letters.
fn four_faults(rest_of_a: Str = "") -> History {
  sketch([
    ("a", from_build(21, "X".repeat(30) + rest_of_a)),
    ("b", from_build(102, "r....".repeat(19) + "r")),
    ("c", from_build(198, "XXX")),
    ("d", from_build(70, "r")),
  ])
}

// Test a is broken in 21 to 50 on both platforms, and never seen to pass again on win.
fn mended_on_linux_alone() -> History {
  sketch_platforms([
    ("a", "linux", from_build(21, "X".repeat(30))),
    ("a", "win", from_build(21, "X".repeat(30) + "s".repeat(150))),
  ])
}

fn listed(tab: BrowserTab) -> Text { text_of(tab, ".stakes b, .stakes .kind") }

fn picked(tab: BrowserTab) -> Text { text_of(tab, ".stakes :checked + b") }

fn saving(tab: BrowserTab) -> Text { text_of(tab, "#saving p") }

test "each cause gives its standing, and one that's over gives just its kind" {
  tab = open_with(four_faults())
  expect listed(tab)
    == "a | Broken | b | Unreliable · not mended | c | Broken · not mended | d | Lone failure"
  expect picked(tab) == "a | b | c"
  expect saving(tab)
    == "3 repairs would have saved | 53 min | "
      + "98% of the 54 min between the cursors, or 53 of 54 reruns."
}

test "a cause whose test is no longer reported says so" {
  tab = open_with(four_faults(rest_of_a: "_".repeat(150)))
  expect listed(tab).starts_with("a | Broken · no longer reported | b")
  tab.click("Best 1")
  expect text_of(tab, ".figure") == "30 min"
}

test "a cause that's mended on only some of its platforms says where it isn't" {
  tab = open_with(mended_on_linux_alone())
  expect listed(tab) == "a | Broken · not mended"
  expect text_of(tab, ".stakes .platforms") == "On linux and win. Not mended on win."
}

test "a machine gives its standing too" {
  (after, standing) = each(("", "One machine · not mended"), (passes(60), "One machine"))
  letters = passes(60) + ".X.".repeat(10) + after
  tab = open_with(sketch([("a", letters)], machines: ["oak", "elm", "ash"]))
  expect listed(tab) == "elm | {standing}"
}

test "the longest standing leaves room for the title on a phone" {
  letters = passes(30) + "r.".repeat(20)
  tab = open_with(sketch([("net/reconnect", letters), ("other", passes(120))]))
  tab.resize(390, 800)
  expect listed(tab) == "net/reconnect | Unreliable · no longer reported"
  expect tab.bounding_box(css(".stakes b")).width >= 120.0
}
