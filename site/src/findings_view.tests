import test_tabs { css, wait }
import ./page_helpers { alarm, findings, open_with, text_of }
import ./shop { shop }
import ./sketches { failures, from_build, passes, sketch }
import ./summaries { outlines }

with test_tabs

test "findings say what turned and when, with a range for a break among skips" {
  tab = open_with(shop())
  tab.click("Findings")
  expect text_of(tab, ".findings b") == "search | login | cart and checkout"
  expect text_of(tab, ".findings small")
    == "6 Apr – 10 Apr 2026 | 20 Feb – 10 Mar 2026 | 3 Feb – 9 Feb 2026"
  expect tab.texts(css(".story")) == [
    "Broke in build 95.",
    "Probably turned unreliable in one of the 6 builds from 45 to 50.",
    "Broke in one of the 5 builds from 30 to 34. If they broke together, it was in one of the 3 "
      + "builds from 31 to 33. When one fails, another does 85% of the time.",
  ]
}

test "choosing a finding brings it into view, even if a search had hidden it" {
  tab = open_with(shop())
  tab.type("Find a test", "tax")
  tab.click("Findings")
  tab.click(css(".findings b", text: "cart and checkout"))
  wait(1s)
  expect text_of(tab, "#in-view") == "28 Jan – 13 Feb 2026 · 17 builds"
  expect text_of(tab, ".names .is-lit") == "cart | checkout"
  tab.click(css(".members button", text: "checkout"))
  expect text_of(tab, "aside h2") == "checkout"
}

test "the alarm leads to the open break, and the glide there can be interrupted" {
  tab = open_with(shop())
  tab.click("1 test still broken. Reruns won't help.")
  expect text_of(tab, ".names .is-lit") == "search"
  wait(100ms)
  tab.click("Show everything")
  wait(1s)
  expect tab.has_text(css("#in-view"), "· 100 builds")
}

test "trouble on one machine is named for the machine, and raises no alarm" {
  tab = open_with(sketch([("a", passes(60) + ".x.".repeat(10))], machines: ["oak", "elm", "ash"]))
  tab.click("Findings")
  expect text_of(tab, ".findings b") == "elm" and tab.count(css("#alarm")) == 0
  expect text_of(tab, ".story") == "1 test failed here while passing on the other machines."
}

test "a clean history has no findings" {
  tab = open_with(sketch([("a", "..x..")]))
  tab.click("Findings")
  expect tab.is_visible("No test was found broken or unreliable, and no machine in trouble.")
}

test "the alarm leaves out the tests of a group that have been mended" {
  tab = open_with(sketch([
    ("a", passes(30) + "xxxxxxxx" + "s".repeat(20)),
    ("b", passes(30) + "xxxxxxxx" + passes(20)),
  ]))
  expect alarm(tab) == "1 test still broken."
}

test "a group's mended tests don't keep the alarm on for one that's no longer reported" {
  tab = open_with(sketch([
    ("a", passes(30) + "xxxxxxxx"),
    ("b", passes(30) + "xxxxxxxx" + passes(20)),
  ]))
  expect tab.count(css("#alarm")) == 0
  expect findings(tab).starts_with("Broken · no longer reported | a and b")
}

// Test a fails from build 101 to this one of 200, and is then skipped or has no row.
fn broken_until(last: Size, afterward: Str) -> Text {
  from_build(101, failures(last - 100) + afterward.repeat(200 - last))
}

test "a broken test that's no longer reported raises no alarm, and isn't called mended" {
  history = sketch([("a", broken_until(180, "_")), ("b", from_build(1, ""))])
  expect outlines(history)[0] == "healthy 1-100, broken 101-180"
  tab = open_with(history)
  expect tab.count(css("#alarm")) == 0
  expect findings(tab) == "Broken · no longer reported | a | Broke in build 101."
  expect text_of(tab, "#tests .kind") == "broken | healthy"
}

test "a test is still reported if it has a row in the last 20 builds, or in the last 14 days" {
  (letters, apart) =
    each((broken_until(181, "_"), 24h), (broken_until(180, "s"), 24h), (broken_until(180, "_"), 1h))
  tab = open_with(sketch([("a", letters), ("b", from_build(1, ""))], apart: apart))
  expect alarm(tab) == "1 test still broken."
  expect findings(tab) == "Broken · not mended | a | Broke in build 101."
}

test "a group isn't over while one of its unmended tests is reported, and only that one counts" {
  tab = open_with(sketch([("a", broken_until(110, "_")), ("b", broken_until(200, "_"))]))
  expect alarm(tab) == "1 test still broken."
  tab.click("Findings")
  expect text_of(tab, ".findings .kind, .findings b") == "Broken · not mended | a and b"
}

test "findings that are no longer reported are listed with the mended, and the alarm passes them by" {
  tab = open_with(sketch([
    ("a", passes(10) + failures(190)),
    ("b", passes(50) + failures(10)),
    ("c", passes(70) + failures(10) + passes(120)),
    ("d", passes(100) + "r".repeat(30)),
    ("e", passes(5) + "r".repeat(195)),
  ]))
  tab.click("1 test still broken. Reruns won't help.")
  expect text_of(tab, ".names .is-lit") == "a"
  expect tab.texts(css(".findings .kind, .findings b")) == [
    "Broken · not mended", "a", "Unreliable · not mended", "e",
    "Unreliable · no longer reported", "d", "Broken", "c", "Broken · no longer reported", "b",
  ]
}
