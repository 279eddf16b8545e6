import test_tabs { BrowserTab, css, wait }
import ./page_helpers { color_at, drop_file, open_with, point_at, text_of }
import ./results_file { write_results }
import ./shop { shop }
import ./sketches { passes, sketch, sketch_platforms }

with test_tabs

test "each run is painted in its test's row, at its build, in its color" {
  tab = open_with(shop())
  expect text_of(tab, ".names button") == "cart | checkout | login | search | mail | print | tax"
  expect color_at(tab, 0.295, 0.5 / 7.0) == "#17494d"
  expect color_at(tab, 0.315, 0.5 / 7.0) == "#666c7a"
  expect color_at(tab, 0.335, 0.5 / 7.0) == "#ff5c5c"
  expect color_at(tab, 0.502, 2.5 / 7.0) == "#ffc247"
  expect color_at(tab, 0.507, 2.5 / 7.0) == "#54481f"
  expect color_at(tab, 0.802, 4.5 / 7.0) == "#ffffff"
}

test "rows can be put in order of name, and searched" {
  tab = open_with(shop())
  tab.click("By name")
  expect text_of(tab, ".names button") == "cart | checkout | login | mail | print | search | tax"
  expect color_at(tab, 0.802, 3.5 / 7.0) == "#ffffff"
  tab.type("Find a test", "CH")
  expect text_of(tab, ".names button") == "checkout | search"
  expect color_at(tab, 0.975, 0.75) == "#ff5c5c"
  tab.type("Find a test", "nothing")
  expect tab.is_visible("No test has that in its name.")
}

test "a lone failure among 5,000 builds is painted at every zoom" {
  set_time_limit(120s)
  tab = open_with(sketch([("a", passes(2500) + "x" + passes(2499))]))
  while tab.is_enabled("Zoom in") {
    expect color_at(tab, 0.5005, 0.5) == "#ffffff" and color_at(tab, 0.48, 0.5) != "#ffffff"
    tab.click("Zoom in")
  }

  expect color_at(tab, 0.6, 0.5) == "#ffffff" and tab.has_text(css("#in-view"), "· 4 builds")
}

test "a lone failure is painted when there are more tests than pixels" {
  set_time_limit(120s)
  tests = List.filled_by(1200, n => (n.zero_pad(4), "..{if n == 600 { "x" } else { "." }}.."))
  tab = open_with(sketch(tests))
  expect color_at(tab, 0.5, 0.501) == "#ffffff" and tab.count(css(".names button")) == 0
  for _ in 0..5 { tab.click("Taller rows") }
  expect tab.count(css(".names button")) == 38
}

test "after the rows are zoomed, a search or a new file still has every row in view" {
  tab = open_with(sketch(List.filled_by(100, n => (n.zero_pad(2), "....."))))
  tab.click("Taller rows")
  tab.type("Find a test", "7")
  expect tab.count(css(".names button")) == 19
  tab.click("Taller rows")
  drop_file(tab, "next.csv", write_results(sketch([("a", "....."), ("b", "..x..")])))
  expect text_of(tab, ".names button") == "a | b"
  expect color_at(tab, 0.5, 0.75) == "#ffffff"
}

test "dragging moves through time until the button is let go" {
  tab = open_with(shop())
  tab.click("Zoom in")
  expect text_of(tab, "#in-view") == "26 Jan – 16 Mar 2026 · 50 builds"
  point_at(tab, 0.2, 0.5)
  tab.pointer_down()
  point_at(tab, 0.41, 0.5)
  tab.pointer_up()
  point_at(tab, 0.9, 0.5)
  expect text_of(tab, "#in-view") == "15 Jan – 6 Mar 2026 · 51 builds"
}

test "the wheel zooms in on the pointer, and the 0 key zooms back out" {
  tab = open_with(shop())
  for _ in 0..40 { tab.scroll_by(css("#carpet"), 0.0, -300.0) }
  expect tab.has_text(css("#in-view"), "Feb 2026") and tab.is_disabled("Zoom in")
  tab.press_in(css("#carpet"), "0")
  expect tab.is_disabled("Zoom out")
}

test "a narrower window is painted again, to fit" {
  tab = open_with(shop())
  tab.resize(390, 800)
  wait(100ms)
  expect color_at(tab, 0.802, 4.5 / 7.0) == "#ffffff"
  expect not tab.overflows_horizontally(css("html"))
}

test "a new file of the same shape is painted afresh" {
  tab = open_with(sketch([("a", ".....")]))
  drop_file(tab, "next.csv", write_results(sketch([("a", "..x..")])))
  expect color_at(tab, 0.5, 0.5) == "#ffffff"
}

// Four tests share each pixel. Test 0500 is always skipped, and test 1000 fails once.
fn open_crowded() -> BrowserTab {
  var tests = List.filled_by(2080, n => (n.zero_pad(4), passes(5)))
  tests[500].1 = "sssss"
  tests[1000].1 = "..x.."
  open_with(sketch(tests))
}

test "where tests share a pixel, pointing at a failure shows the test that failed" {
  set_time_limit(120s)
  tab = open_crowded()
  down = 251.5 / 520.0
  expect color_at(tab, 0.5, down) == "#ffffff"
  point_at(tab, 0.5, down)
  expect text_of(tab, ".hint b") == "1000 | failed"
}

test "where tests share a pixel, a skipped one isn't painted as a pass" {
  set_time_limit(120s)
  expect color_at(open_crowded(), 0.5, 125.5 / 520.0) == "#666c7a"
}

test "each platform has a row, in order of test and then of platform, and is found by its label" {
  // By its label, "a !" would come first.
  tab = open_with(sketch_platforms([
    ("a !", "mac", "....."), ("a", "win", "..x.."), ("a", "mac", "....."), ("b", "linux", "....."),
  ]))
  expect text_of(tab, "#source") == "shop.csv: 20 results of 3 tests, on 3 platforms and 3 machines"
  tab.click("By name")
  expect text_of(tab, ".names button") == "a · mac | a · win | a ! · mac | b · linux"
  point_at(tab, 0.5, 1.5 / 4.0)
  expect text_of(tab, ".hint b") == "a · win | failed"
  tab.type("Find a test", "MAC")
  expect text_of(tab, ".names button") == "a · mac | a ! · mac"
  tab.type("Find a test", "a · w")
  expect text_of(tab, ".names button") == "a · win"
}

test "a long label still shows its platform, whichever way its name is written" {
  name = each("suite/module/", "בדיקה/ארוכה/").repeat(10)
  tab = open_with(sketch_platforms([(name, "windows-py3.12", "...")]))
  for width in [1400, 390] {
    tab.resize(width, 900)
    (names, platform) = (tab.bounding_box(css(".names")), tab.bounding_box(css(".names bdi + bdi")))
    expect names.x + 8.0 <= platform.x
      and platform.x + platform.width <= names.x + names.width + 0.5
  }
}

test "a lone failure on one platform is painted in its own row at every zoom" {
  set_time_limit(120s)
  (clean, once) = (passes(2000), passes(1000) + "x" + passes(999))
  tab = open_with(sketch_platforms([("a", "mac", clean), ("a", "win", once)]))
  while tab.is_enabled("Zoom in") {
    expect color_at(tab, 0.5005, 0.75) == "#ffffff" and color_at(tab, 0.5005, 0.25) != "#ffffff"
    tab.click("Zoom in")
  }
}
