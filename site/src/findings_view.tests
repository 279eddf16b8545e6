import test_tabs { css, wait }
import ./page_helpers { findings, open_with, text_of }
import ./shop { shop }
import ./sketches { failures, from_build, passes, sketch, sketch_platforms }

with test_tabs

test "findings say what turned and when, with a range for a break among skips" {
  tab = open_with(shop())
  tab.click("Findings")
  expect text_of(tab, ".findings b") == "search | login | cart and checkout"
  expect text_of(tab, ".findings small")
    == "6 Apr – 10 Apr 2026 | 20 Feb – 10 Mar 2026 | 3 Feb – 9 Feb 2026"
  expect tab.texts(css(".story")) == [
    "Broke in build 95.",
    "Probably turned unreliable in one of the 6 builds from 45 to 50.",
    "Broke in one of the 5 builds from 30 to 34. If they broke together, it was in one of the 3 "
      + "builds from 31 to 33. When one fails, another does 85% of the time.",
  ]
}

test "choosing a finding brings it into view, even if a search had hidden it" {
  tab = open_with(shop())
  tab.type("Find a test", "tax")
  tab.click("Findings")
  tab.click(css(".findings b", text: "cart and checkout"))
  wait(1s)
  expect text_of(tab, "#in-view") == "28 Jan – 13 Feb 2026 · 17 builds"
  expect text_of(tab, ".names .is-lit") == "cart | checkout"
  tab.click(css(".members button", text: "checkout"))
  expect text_of(tab, "aside h2") == "checkout"
}

test "the alarm leads to the open break, and the glide there can be interrupted" {
  tab = open_with(shop())
  tab.click("1 test still broken. Reruns won't help.")
  expect text_of(tab, ".names .is-lit") == "search"
  wait(100ms)
  tab.click("Show everything")
  wait(1s)
  expect tab.has_text(css("#in-view"), "· 100 builds")
}

test "trouble on one machine is named for the machine, and raises no alarm" {
  tab = open_with(sketch([("a", passes(60) + ".x.".repeat(10))], machines: ["oak", "elm", "ash"]))
  tab.click("Findings")
  expect text_of(tab, ".findings b") == "elm" and tab.count(css("#alarm")) == 0
  expect text_of(tab, ".story") == "1 test failed here while passing on the other machines."
}

test "a clean history has no findings" {
  tab = open_with(sketch([("a", "..x..")]))
  tab.click("Findings")
  expect tab.is_visible("No test was found broken or unreliable, and no machine in trouble.")
}

test "findings that are no longer reported are listed with the mended, and the alarm passes them by" {
  tab = open_with(sketch([
    ("a", passes(10) + failures(190)),
    ("b", passes(50) + failures(10)),
    ("c", passes(70) + failures(10) + passes(120)),
    ("d", passes(100) + "r".repeat(30)),
    ("e", passes(5) + "r".repeat(195)),
  ]))
  tab.click("1 test still broken. Reruns won't help.")
  expect text_of(tab, ".names .is-lit") == "a"
  expect tab.texts(css(".findings .kind, .findings b")) == [
    "Broken · not mended", "a", "Unreliable · not mended", "e",
    "Unreliable · no longer reported", "d", "Broken", "c", "Broken · no longer reported", "b",
  ]
}

test "a title, and how often tests fail together, count each test once" {
  (long, short) = (from_build(101, failures(20)), from_build(101, failures(5)))
  rows: List<(Text, Text, Text)> = [("a", "mac", long), ("a", "win", long), ("b", "linux", short)]
  expect findings(open_with(sketch_platforms(rows)))
    == "Broken | a and b | On linux, mac and win. | "
      + "Broke in build 101. When one fails, another does 25% of the time."
  expect findings(open_with(sketch_platforms(rows + [("c", "mac", short), ("c", "win", short)])))
    .starts_with("Broken | a and 2 more | ")
}
