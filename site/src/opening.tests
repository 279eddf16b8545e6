import test_tabs { css, open_tab }
import ./page_helpers { alarm, drop_file, findings, open_with, text_of }
import ./shop { shop }

with test_tabs

test "a file replaces the sample, and the view starts over" {
  tab = open_tab("/")
  tab.click("Zoom in")
  tab.type("Find a test", "db/")
  drop_file(tab, "shop.csv", write_results(shop()))
  expect text_of(tab, "#source") == "shop.csv: 713 results of 7 tests, on 1 machine"
  expect text_of(tab, "#in-view") == "1 Jan – 10 Apr 2026 · 100 builds"
  expect tab.count(css(".names button")) == 7
  tab.click("Back to the sample")
  expect tab.count(css(".names button")) == 40
}

test "a file that can't be read says why, and leaves what was open" {
  tab = open_with(shop())
  drop_file(tab, "bad.csv", "test,build,attempt,machine,outcome\n")
  expect text_of(tab, ".alert span") == "bad.csv wasn't opened. Its header lacks: started, seconds."
  drop_file(tab, "photo.csv", [255, 216, 255])
  expect text_of(tab, ".alert span") == "photo.csv wasn't opened. It isn't UTF-8 text."
  tab.drop_files(css("h1"), ["shop.csv", "bad.csv"])
  expect text_of(tab, ".alert span") == "Open one file at a time, with all of the results in it."
  expect tab.count(css(".names button")) == 7
  tab.click("Dismiss")
  expect tab.count(css(".alert")) == 0
}

test "the downloaded sample opens as the same results" {
  set_time_limit(120s)
  tab = open_tab("/")
  (_, counts) = text_of(tab, "#source").cut(':')
  tab.click("File format")
  tab.click("Download the sample")
  tab.click("Close")
  drop_file(tab, "sample.csv", tab.downloads()[0].body)
  expect text_of(tab, "#source") == "sample.csv:{counts else ""}"
}

test "the example of the format can be read" { expect read_results(example).tests.size == 2 }

test "the sample with platforms can be opened or downloaded, and is the same either way" {
  set_time_limit(120s)
  tab = open_tab("/")
  tab.click("Sample with platforms")
  (_, counts) = text_of(tab, "#source").cut(':')
  expect (counts else "").ends_with("results of 14 tests, on 3 platforms and 6 machines")
  expect alarm(tab) == "2 tests still broken."
  found = findings(tab)
  tab.click("Back to the sample")
  expect tab.count(css(".names button")) == 40
  tab.click("File format")
  expect text_of(tab, ".format code") == "platform"
  tab.click("Download the sample with platforms")
  tab.click("Close")
  drop_file(tab, "platforms.csv", tab.downloads()[0].body)
  expect text_of(tab, "#source") == "platforms.csv:{counts else ""}" and findings(tab) == found
}
