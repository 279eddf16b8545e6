import test_tabs { css, wait }
import ./shop { open_with, shop, text_of }
import ./sketches { failures, passes, sketch, sketch_matrix }

with test_tabs

test "findings say what turned and when, with a range for a break among skips" {
  tab = open_with(shop())
  tab.click("Findings")
  expect text_of(tab, ".findings b") == "search | login | cart and checkout"
  expect text_of(tab, ".findings small")
    == "6 Apr – 10 Apr 2026 | 20 Feb – 10 Mar 2026 | 3 Feb – 9 Feb 2026"
  expect tab.texts(css(".story")) == [
    "Broke in build 95.",
    "Probably turned unreliable in one of the 6 builds from 45 to 50.",
    "Broke in one of the 5 builds from 30 to 34. If they broke together, it was in one of the 3 "
      + "builds from 31 to 33. When one fails, another does 85% of the time.",
  ]
}

test "choosing a finding brings it into view, even if a search had hidden it" {
  tab = open_with(shop())
  tab.type("Find a test", "tax")
  tab.click("Findings")
  tab.click(css(".findings b", text: "cart and checkout"))
  wait(1s)
  expect text_of(tab, "#in-view") == "28 Jan – 13 Feb 2026 · 17 builds"
  expect text_of(tab, ".names .is-lit") == "cart | checkout"
  tab.click(css(".members button", text: "checkout"))
  expect text_of(tab, "aside h2") == "checkout"
}

test "the alarm leads to the open break, and the glide there can be interrupted" {
  tab = open_with(shop())
  tab.click("1 test still broken. Reruns won't help.")
  expect text_of(tab, ".names .is-lit") == "search"
  wait(100ms)
  tab.click("Show everything")
  wait(1s)
  expect tab.has_text(css("#in-view"), "· 100 builds")
}

test "trouble on one machine is named for the machine, and raises no alarm" {
  tab = open_with(sketch([("a", passes(60) + ".x.".repeat(10))], machines: ["oak", "elm", "ash"]))
  tab.click("Findings")
  expect text_of(tab, ".findings b") == "elm" and tab.count(css("#alarm")) == 0
  expect text_of(tab, ".story") == "1 test failed here while passing on the other machines."
}

test "a clean history has no findings" {
  tab = open_with(sketch([("a", "..x..")]))
  tab.click("Findings")
  expect tab.is_visible("No test was found broken or unreliable, and no machine in trouble.")
}

test "the alarm leaves out the tests of a group that have been mended" {
  tab = open_with(sketch([
    ("a", passes(30) + "xxxxxxxx"),
    ("b", passes(30) + "xxxxxxxx" + passes(20)),
  ]))
  expect text_of(tab, "#alarm b") == "1 test still broken."
}

test "a break that only one machine saw raises the alarm, and isn't put down to that machine" {
  // Once a test has failed on oak, its runs on elm are called off.
  called_off = each("_", "s").repeat(20)
  tab = open_with(sketch_matrix([
    ("a", "oak", passes(60) + failures(20) + passes(20)),
    ("a", "elm", passes(60) + called_off + passes(20)),
    ("b", "oak", passes(80) + failures(20)),
    ("b", "elm", passes(80) + called_off),
  ]))
  tab.click("Findings")
  expect text_of(tab, ".findings .kind, .findings b, .findings .story")
    == "Broken · not mended | b | Broke in build 80. | Broken | a | Broke in build 60."
  expect text_of(tab, "#alarm b") == "1 test still broken."
}

test "two machines that each fail a test of their own are both noticed" {
  (fine, bad) = (passes(60), passes(30) + failures(30))
  tab = open_with(sketch_matrix([
    ("a", "oak", bad), ("a", "elm", fine), ("a", "ash", fine),
    ("b", "oak", fine), ("b", "elm", bad), ("b", "ash", fine),
  ]))
  tab.click("Findings")
  expect text_of(tab, ".findings .kind, .findings b")
    == "One machine · not mended | oak | One machine · not mended | elm"
}

test "skipping a test on the machine that fails it doesn't mend the machine" {
  tab = open_with(sketch_matrix([
    ("a", "oak", passes(90)),
    ("a", "elm", passes(30) + failures(30) + "s".repeat(30)),
    ("b", "oak", passes(90)),
    ("b", "elm", passes(90)),
  ]))
  tab.click("Findings")
  expect text_of(tab, ".findings .kind, .findings b") == "One machine · not mended | elm"
}
