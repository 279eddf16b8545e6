// A small history that the page tests share, simple enough to work out by hand.
import test_tabs { BrowserTab, css, open_tab, wait }
import ./diagnosis { diagnose }
import ./history { History }
import ./results_file { write_results }
import ./sketches { failures, passes, sketch }

// There are 100 builds, from 1 January to 10 April. Their 12 reruns take 13 minutes:
//   build 35          1 minute, after mail, cart and checkout failed
//   build 52          2 minutes, after login and tax failed
//   50, and 54 to 68  9 of 1 minute, after login failed
//   build 80          1 minute, after mail failed
pub fn shop() -> History {
  sketch([
    ("cart", passes(30) + "sss" + failures(7) + passes(60)),
    ("checkout", passes(31) + "sss" + failures(6) + passes(60)),
    ("login", passes(50) + "r.".repeat(10) + passes(30)),
    ("mail", passes(35) + "r" + passes(44) + "r" + passes(19)),
    ("print", "s".repeat(100)),
    ("search", passes(95) + failures(5)),
    ("tax", passes(52) + "r" + passes(47)),
  ])
}

pub fn open_with(history: History) -> BrowserTab {
  tab = open_tab("/")
  tab.resize(1400, 900)
  drop_file(tab, "shop.csv", write_results(history))
  tab
}

pub fn drop_file(tab: BrowserTab, name: Str, contents: [u8]) {
  tab.add_file(name, "text/csv", contents)
  tab.drop_files(css("h1"), [name])
  wait(100ms)
}

pub fn text_of(tab: BrowserTab, selector: Str) -> Text { tab.texts(css(selector)).join(" | ") }

// Each test's periods, by the names of their builds.
pub fn outlines(history: History) -> List<Text> {
  diagnose(history).periods.map(periods => {
    periods
      .map(period => {
        (first, last) = (history.builds[period.span.first], history.builds[period.span.last])
        "{period.verdict.name} {first.name}-{last.name}"
      })
      .join(", ")
  })
}

// Each machine's finding, by the names of its builds.
pub fn machine_findings(history: History) -> List<Text> {
  diagnose(history).causes.filter_map(cause => {
    (first, last) = (history.builds[cause.span.first].name, history.builds[cause.span.last].name)
    "{history.machines[try cause.machine]} {first}-{last}{cause.status.note}"
  })
}

pub fn best_one(tab: BrowserTab) -> Text {
  tab.click("Best 1")
  text_of(tab, ".stakes :checked + b, .figure")
}

pub fn findings(tab: BrowserTab) -> Text {
  tab.click("Findings")
  text_of(tab, ".findings .kind, .findings b, .findings .platforms, .findings .story")
}

// Where a point is on the carpet, given as a share of its width and of its height.
pub fn carpet_point(tab: BrowserTab, across: F64, down: F64) -> (F64, F64) {
  box = tab.bounding_box(css("#carpet"))
  (across * box.width, down * box.height)
}

pub fn point_at(tab: BrowserTab, across: F64, down: F64) {
  (x, y) = carpet_point(tab, across, down)
  tab.point_at(css("#carpet"), x, y)
}

pub fn color_at(tab: BrowserTab, across: F64, down: F64) -> Text {
  (x, y) = carpet_point(tab, across, down)
  color = tab.color_at(css("#carpet"), x, y)
  "#{color.r.hex(2)}{color.g.hex(2)}{color.b.hex(2)}"
}
