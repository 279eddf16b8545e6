// The example in README.md runs as shown.
import test_tabs { css, open_tab }
import ./page_helpers { alarm, drop_file, findings, text_of }

const readme: [u8] = embed "../../README.md"

fn example_file() -> List<u8> {
  (_, rest) = readme.cut_bytes("```csv\n")
  (rest else panic("README.md has an example")).cut_bytes("```").0
}

test "the page says of README.md's example what README.md says that it does" with test_tabs {
  tab = open_tab("/")
  drop_file(tab, "example.csv", example_file())
  expect alarm(tab) == "1 test still broken."
  expect tab.texts(css("#saving p"))[..2] == ["2 repairs would have saved", "5 min"]
  expect text_of(tab, ".stakes :is(b, .kind, small)")
    == "search | Broken · not mended | Behind 2 reruns. Saves 4 min alone. | "
      + "login | Lone failure | Behind 1 rerun. Saves 1 min alone."
  expect findings(tab) == "Broken · not mended | search | Broke in one of the 2 builds from 2 to 3."
}
