import test_tabs { BrowserTab, css, wait }
import ./page_helpers { drop_file, findings, open_with, point_at, text_of }
import ./results_file { write_results }
import ./shop { shop }
import ./sketches { failures, from_build, passes, sketch, sketch_matrix, sketch_platforms }

with test_tabs

test "a test's periods give its own range, which may be wider than its group's" {
  tab = open_with(shop())
  tab.click(css(".names button", text: "cart"))
  expect tab.texts(css(".periods .story")) == [
    "Failed 0 of 30 runs.",
    "Failed 7 of 7 runs. Broke in one of the 4 builds from 30 to 33.",
    "Failed 0 of 60 runs. Mended in build 40.",
  ]
  tab.click(css(".names button", text: "print"))
  expect tab.is_visible("It was always skipped, so nothing is known about it.")
}

test "a mending and an unreliable turn among skips are each told as a range" {
  letters = passes(30) + "xxxxsss" + passes(100) + "ssss" + "x...".repeat(10) + "x"
  tab = open_with(sketch([("a", letters)]))
  tab.click(css(".names button", text: "a"))
  expect tab.texts(css(".periods .story")) == [
    "Failed 0 of 30 runs.",
    "Failed 4 of 4 runs. Broke in build 30.",
    "Failed 0 of 100 runs. Mended in one of the 4 builds from 34 to 37.",
    "Failed 11 of 41 runs. Probably turned unreliable in one of the 13 builds from 129 to 141.",
  ]
}

test "pointing at the carpet shows single runs, and a click keeps them" {
  tab = open_with(shop())
  runs =
    "Build 35, 5 Feb 2026 | Attempt 1 failed on oak in 1 min | Attempt 2 passed on oak in 1 min"
  point_at(tab, 0.355, 4.5 / 7.0)
  expect text_of(tab, ".hint p") == runs and text_of(tab, ".hint > b") == "mail"
  tab.pointer_down()
  tab.pointer_up()
  expect text_of(tab, "#build p") == runs and tab.is_disabled("Earlier failure")
  tab.click("Later failure")
  wait(500ms)
  expect tab.is_visible("Build 80, 22 Mar 2026") and tab.count(css(".hint")) == 0
  expect text_of(tab, "#in-view") == "18 Mar – 26 Mar 2026 · 9 builds"
}

test "a smaller file can be dropped while a test is pointed at and inspected" {
  tab = open_with(shop())
  point_at(tab, 0.9, 0.9)
  tab.pointer_down()
  tab.pointer_up()
  drop_file(tab, "tiny.csv", write_results(sketch([("a", passes(1))])))
  expect tab.is_visible("Click the carpet, or a test's name, to see its periods and its runs.")
}

test "a test's name, and the ring round its latest failure, line up with its row" {
  tab = open_with(shop())
  tab.click(css(".names button", text: "search"))
  (carpet, ring) = (tab.bounding_box(css("#carpet")), tab.bounding_box(css(".ring")))
  fourth_row = 3.0 * 28.0
  expect (tab.bounding_box(css(".names .is-lit")).y - carpet.y).round() == fourth_row
  expect (ring.y - carpet.y).round() == fourth_row
  expect ((ring.x - carpet.x) / carpet.width * 100.0).round() == 99.0
}

test "the keyboard alone reaches a test's runs in every build" {
  tab = open_with(sketch([("a", ".xs")]))
  tab.press_in(css(".names button"), "enter")
  tab.press_in("Later build", "enter")
  expect text_of(tab, "#build p") == "Build 2, 3 Jan 2026 | Attempt 1 skipped on oak"
  expect tab.is_disabled("Later build")
  for _ in 0..2 { tab.press_in("Earlier build", "enter") }
  expect text_of(tab, "#build p") == "Build 0, 1 Jan 2026 | Attempt 1 passed on oak in 1 min"
  expect tab.is_disabled("Earlier build")
}

test "the panel is about one platform, and leads to the others, with the last verdict of each" {
  tab = open_with(sketch_platforms([
    ("a", "bsd", "sss"),
    ("a", "linux", failures(10) + passes(30)),
    ("a", "mac", "r".repeat(40)),
    ("a", "win", passes(20) + failures(10)),
    ("b", "win", passes(40)),
  ]))
  tab.click(css(".names button", text: "a · linux"))
  expect text_of(tab, "#other-platforms :is(bdi, .kind)")
    == "bsd | not run | mac | unreliable | win | broken"
  tab.type("Find a test", "linux")
  tab.click(css("#other-platforms bdi", text: "win"))
  expect text_of(tab, "aside h2, .names .is-lit") == "a · win | a · win"
  expect text_of(tab, "#other-platforms :is(bdi, .kind)")
    == "bsd | not run | linux | healthy | mac | unreliable"
  expect text_of(tab, "#build p") == "Build 29, 30 Jan 2026 | Attempt 1 failed on win-1 in 1 min"
  expect text_of(tab, ".periods .kind") == "healthy | broken"
  expect text_of(tab, "aside tbody :is(td, th)") == "win-1 | 20 | 10"
  tab.click(css(".names button", text: "b · win"))
  expect tab.count(css("#other-platforms")) == 0
}

// Turns the wheel over the panel, and then over the table of machines if that has come into view.
fn scroll_to_end(tab: BrowserTab) {
  for target in [css("aside h2"), css("aside table")] { tab.scroll_by(target, 0.0, 100_000.0) }
}

// Whether the row is wholly inside the window, the panel and the table's own frame.
fn can_be_seen(tab: BrowserTab, row: Str, window_height: Int) -> Bool {
  box = tab.bounding_box(row)
  frames = tab.bounding_boxes(css(".panel, .panel > :has(table)"))
  frames.size == 2
    and 0.0 <= box.y
    and box.y + box.height <= F64(window_height)
    and frames.all(frame => {
      frame.y <= box.y and box.y + box.height <= frame.y + frame.height + 1.0
    })
}

test "the table of machines can be seen below seven periods, in a narrow window or a wide one" {
  set_time_limit(120s)
  letters = from_build(40, ("X".repeat(10) + passes(30)).repeat(3))
  tab = open_with(sketch_matrix([("a", "elm", letters), ("a", "oak", letters)]))
  tab.resize(each(900, 1400, 1920), 900)
  tab.click(css(".names button", text: "a"))
  expect tab.count(css(".periods li")) == 7
  scroll_to_end(tab)
  expect text_of(tab, "aside tbody :is(td, th)") == "elm | 170 | 60 | oak | 170 | 60"
  for machine in ["elm", "oak"] {
    expect can_be_seen(tab, css("aside tbody tr", showing: machine), 900)
  }
}

test "scrolling reaches the last machine, however many periods and machines there are" {
  set_time_limit(120s)
  (breaks, machines) = each((0, 2), (2, 5), (25, 2), (0, 400), (25, 400))
  letters = (passes(30) + failures(10)).repeat(breaks).pad_end(1000, fill: '.')

  // Yew has just the last build, which passes, so it's the table's last row.
  names = List.filled_by(1001, n => if n == 1000 { "yew" } else { "m{n % machines}" })
  tab = open_with(sketch([("a", letters + ".")], machines: names))
  tab.click(css(".names button", text: "a"))
  for (width, height) in [(390, 800), (900, 900), (1000, 600), (1400, 900), (2560, 1400)] {
    tab.resize(width, height)
    scroll_to_end(tab)
    expect can_be_seen(tab, css("aside tbody tr", showing: "yew"), height)

    // A long table only draws the rows that are near.
    expect tab.count(css("aside tbody tr")) <= 100
  }
}

test "an unreliable test whose rate changed has a period for each rate, and one finding" {
  letters = "_" + (passes(19) + "r").repeat(10) + ".r".repeat(100)
  tab = open_with(sketch([("a", letters)]))
  tab.click(css(".names button", text: "a"))
  expect tab.texts(css(".periods :is(.kind, small, .story)")) == [
    "unreliable",
    "2 Jan – 19 Jul 2026",
    "Failed 9 of 208 runs.",
    "unreliable",
    "20 Jul 2026 – 5 Feb 2027",
    "Failed 101 of 302 runs. Its rate changed around build 200.",
  ]
  expect findings(tab) == "Unreliable · not mended | a | Unreliable from the start."
}

test "a build in which the test has no row says that no result was reported" {
  tab = open_with(sketch([("a", "_xx_xx"), ("b", "_.....")]))
  expect findings(tab) == "Broken · not mended | a | Broken from the first run."
  tab.click(css(".names button", text: "a"))
  for _ in 0..2 { tab.click("Earlier build") }
  expect text_of(tab, "#build p") == "Build 3, 4 Jan 2026 | No result was reported."
}
