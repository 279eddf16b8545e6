import test_tabs { BrowserTab, css, open_tab }
import ./page_helpers { open_with }
import ./shop { shop }
import ./sketches { from_build, on_three_platforms, passes, sketch }

with test_tabs

test "the page opens on the sample's whole year, and zooms down to a few builds" {
  tab = open_tab("/")
  expect tab.texts(css("#in-view")) == ["1 Jan – 31 Dec 2026 · 900 builds"]
  expect tab.count(css(".names button")) == 40 and tab.is_disabled("Zoom out")
  for _ in 0..8 { tab.click("Zoom in") }
  expect tab.has_text(css("#in-view"), "· 4 builds") and tab.is_disabled("Zoom in")
  tab.click("Show everything")
  expect tab.has_text(css("#in-view"), "· 900 builds")
}

test "nothing that someone does at random breaks the page" {
  set_time_limit(120s)
  open_with(shop()).run_random_steps(60)
}

test "nothing that someone does at random breaks a page with platforms" {
  set_time_limit(120s)
  open_with(on_three_platforms([
    ("a", "mac", from_build(101, "x")),
    ("a", "win", from_build(101, "x")),
    ("b", "win", from_build(151, "r".repeat(50))),
  ])).run_random_steps(40)
}

// The blank between the carpet's help line and the table, in pixels.
fn blank_above_table(tab: BrowserTab) -> F64 {
  help = tab.bounding_box(css(".how-to"))
  tab.bounding_box(css("#tests")).y - help.y - help.height
}

test "with two tests, the table follows the carpet closely" {
  tab = open_with(sketch([("a", passes(200)), ("b", passes(200))]))
  expect 0.0 <= blank_above_table(tab) <= 48.0
}

test "however many rows the carpet has, the table follows it and the side panel has room" {
  set_time_limit(120s)

  // A search leaves the first so many tests. Each has a break of its own, so Findings is long.
  tab = open_with(sketch(List.filled_by(24, n => {
    ("a".repeat(24 - n), passes(20 + 3 * n) + "xx" + passes(100 - 3 * n))
  })))

  tab.click("Findings")
  for rows in [0, 1, 2, 8, 15, 18, 19, 24] {
    tab.type("Find a test", "a".repeat(25 - rows))
    for (width, height) in [(1000, 600), (1400, 900), (2400, 1400)] {
      tab.resize(width, height)
      expect 0.0 <= blank_above_table(tab) <= 48.0
      (side, table) = (tab.bounding_box(css("aside")), tab.bounding_box(css("#tests")))
      expect 700.0 <= side.height <= 900.0
      expect table.x + table.width <= side.x or side.y + side.height <= table.y
      expect not tab.overflows_horizontally(css("html"))
    }
  }
}
