// Helpers that work the page and read it back.
import test_tabs { BrowserTab, css, open_tab, wait }
import ./history { History }
import ./results_file { write_results }

pub const ongoing_box = "Only what's still going on"

pub fn open_with(history: History) -> BrowserTab {
  tab = open_tab("/")
  tab.resize(1400, 900)
  drop_file(tab, "shop.csv", write_results(history))
  tab
}

pub fn drop_file(tab: BrowserTab, name: Str, contents: [u8]) {
  tab.add_file(name, "text/csv", contents)
  tab.drop_files(css("h1"), [name])
  wait(100ms)
}

// Opens a file with one rerun, which no failure called for.
pub fn drop_needless_rerun(tab: BrowserTab) {
  drop_file(
    tab,
    "one.csv",
    """
      test,build,attempt,machine,outcome,started,seconds
      a,1,1,oak,passed,2026-03-01,5
      a,1,2,oak,passed,2026-03-01,5
      """,
  )
}

pub fn text_of(tab: BrowserTab, selector: Str) -> Text { tab.texts(css(selector)).join(" | ") }

pub fn alarm(tab: BrowserTab) -> Text { text_of(tab, "#alarm b") }

pub fn findings(tab: BrowserTab) -> Text {
  tab.click("Findings")
  text_of(tab, ".findings .kind, .findings b, .findings .platforms, .findings .story")
}

pub fn best_one(tab: BrowserTab) -> Text {
  tab.click("Best 1")
  text_of(tab, ".stakes :checked + b, .figure")
}

pub fn listed(tab: BrowserTab) -> Text { text_of(tab, ".stakes b, .stakes .kind") }

pub fn pick(tab: BrowserTab, title: Str) { tab.click(css(".stakes b", text: title)) }

pub fn picked(tab: BrowserTab) -> Text { text_of(tab, ".stakes :checked + b") }

// Where a point is on the carpet, given as a share of its width and of its height.
pub fn carpet_point(tab: BrowserTab, across: F64, down: F64) -> (F64, F64) {
  box = tab.bounding_box(css("#carpet"))
  (across * box.width, down * box.height)
}

pub fn point_at(tab: BrowserTab, across: F64, down: F64) {
  (x, y) = carpet_point(tab, across, down)
  tab.point_at(css("#carpet"), x, y)
}

pub fn color_at(tab: BrowserTab, across: F64, down: F64) -> Text {
  (x, y) = carpet_point(tab, across, down)
  color = tab.color_at(css("#carpet"), x, y)
  "#{color.r.hex(2)}{color.g.hex(2)}{color.b.hex(2)}"
}

pub fn point_at_chart(tab: BrowserTab, across: F64) {
  tab.point_at(css("#reruns"), carpet_point(tab, across, 0.0).0, 20.0)
}

pub fn drag_across_chart(tab: BrowserTab, from: F64, to: F64) {
  point_at_chart(tab, from)
  tab.pointer_down()
  point_at_chart(tab, to)
  tab.pointer_up()
}
