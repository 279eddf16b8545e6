import test_tabs { BrowserTab, css }
import ./page_helpers { drop_file, open_with, text_of }
import ./results_file { write_results }
import ./shop { shop }
import ./sketches { passes, sketch, sketch_platforms }

with test_tabs

fn rows_of(tab: BrowserTab, columns: Int = 6) -> List<Text> {
  cells = tab.texts(css("#tests tbody :is(td, th)"))
  List.filled_by(
    cells.size / columns,
    row => cells[row * columns..(row + 1) * columns].join(" ").lower_ascii(),
  )
}

test "the table counts skips apart from passes, between the cursors" {
  tab = open_with(shop())
  expect rows_of(tab) == [
    "login healthy 100 10 0 9%", "cart healthy 90 7 3 7%", "checkout healthy 91 6 3 6%",
    "search broken 95 5 0 5%", "mail healthy 100 2 0 2%", "tax healthy 100 1 0 1%",
    "print not run 0 0 100 –",
  ]
  for _ in 0..6 { tab.press_in("End cursor", "shift+left") }
  expect rows_of(tab)[0] == "cart broken 30 7 3 19%"
}

test "a test in the table opens with its count on each machine" {
  tab = open_with(sketch([("a", passes(60) + ".x.".repeat(10))], machines: ["oak", "elm", "ash"]))
  tab.click(css("#tests button", text: "a"))
  expect text_of(tab, "aside tbody :is(td, th)") == "elm | 20 | 10 | oak | 30 | 0 | ash | 30 | 0"
  expect tab.is_visible("These leave out 10 failures that a machine is blamed for.")
}

test "the table has a row for each test on each platform, and can be filtered by platform" {
  tab = open_with(sketch_platforms([
    ("a", "mac", "...s"), ("a", "win, 64:bit", ".xxx"), ("b", "win, 64:bit", "...."),
  ]))
  on_win: List<Text> = ["a win, 64:bit broken 1 3 0 75%", "b win, 64:bit healthy 4 0 0 0%"]
  expect rows_of(tab, columns: 7) == [on_win[0], "a mac healthy 3 0 1 0%", on_win[1]]
  tab.click(css("#tests button:not(th *)", text: "Platform"))
  tab.click(css("#tests label:has([type=checkbox])", showing: "win, 64:bit"))
  expect rows_of(tab, columns: 7) == on_win

  // A file of the same name isn't left with a filter on a platform that it doesn't have.
  drop_file(tab, "shop.csv", write_results(sketch([("a", "....")])))
  expect rows_of(tab) == ["a healthy 4 0 0 0%"]
}
