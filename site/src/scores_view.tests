import test_tabs { BrowserTab, css }
import ./shop { open_with, shop, text_of }
import ./sketches { passes, sketch }

with test_tabs

fn rows_of(tab: BrowserTab) -> List<Text> {
  cells = tab.texts(css("#tests tbody :is(td, th)"))
  List.filled_by(cells.size / 6, row => cells[row * 6..row * 6 + 6].join(" ").lower_ascii())
}

test "the table counts skips apart from passes, between the cursors" {
  tab = open_with(shop())
  expect rows_of(tab) == [
    "login healthy 100 10 0 9%", "cart healthy 90 7 3 7%", "checkout healthy 91 6 3 6%",
    "search broken 95 5 0 5%", "mail healthy 100 2 0 2%", "tax healthy 100 1 0 1%",
    "print not run 0 0 100 –",
  ]
  for _ in 0..6 { tab.press_in("End cursor", "shift+left") }
  expect rows_of(tab)[0] == "cart broken 30 7 3 19%"
}

test "a test in the table opens with its count on each machine" {
  tab = open_with(sketch([("a", passes(60) + ".x.".repeat(10))], machines: ["oak", "elm", "ash"]))
  tab.click(css("#tests button", text: "a"))
  expect text_of(tab, "aside tbody :is(td, th)") == "elm | 20 | 10 | oak | 30 | 0 | ash | 30 | 0"
  expect tab.is_visible("These leave out 10 failures that a machine is blamed for.")
}
