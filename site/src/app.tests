import test_tabs { BrowserTab, css, open_tab }
import ./shop { open_with, shop }
import ./sketches { passes, sketch }

with test_tabs

test "the page opens on the sample's whole year, and zooms down to a few builds" {
  tab = open_tab("/")
  expect tab.texts(css("#in-view")) == ["1 Jan – 31 Dec 2026 · 900 builds"]
  expect tab.count(css(".names button")) == 40 and tab.is_disabled("Zoom out")
  for _ in 0..8 { tab.click("Zoom in") }
  expect tab.has_text(css("#in-view"), "· 4 builds") and tab.is_disabled("Zoom in")
  tab.click("Show everything")
  expect tab.has_text(css("#in-view"), "· 900 builds")
}

test "nothing that someone does at random breaks the page" {
  set_time_limit(120s)
  open_with(shop()).run_random_steps(60)
}

// The blank between the carpet's help line and the table, in pixels.
fn blank_above_table(tab: BrowserTab) -> F64 {
  help = tab.bounding_box(css(".how-to"))
  tab.bounding_box(css("#tests")).y - help.y - help.height
}

test "with two tests, the table follows the carpet closely" {
  tab = open_with(sketch([("a", passes(200)), ("b", passes(200))]))
  expect 0.0 <= blank_above_table(tab) <= 48.0
}
