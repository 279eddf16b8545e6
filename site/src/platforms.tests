// A test is judged separately on each platform, and one platform is as good as none.
import test_tabs
import ./diagnosis { Cause, Diagnosis, diagnose }
import ./drawn { drawn_letters }
import ./history { History }
import ./page_helpers { alarm, drop_file, findings, open_with, text_of }
import ./results_file { write_results }
import ./shop { shop }
import ./sketches { failing_from, on_three_platforms, sketch, sketch_fleet, sketch_platforms }
import ./standing { Standings }
import ./summaries { outlines }

fn two_breaks_on_win() -> History {
  on_three_platforms([("a", "win", failing_from(51)), ("b", "win", failing_from(151))])
}

test "a test that always fails on one platform is broken there" with test_tabs {
  expect outlines(two_breaks_on_win())[..3]
    == ["healthy 1-200", "healthy 1-200", "healthy 1-50, broken 51-200"]
  tab = open_with(two_breaks_on_win())
  expect text_of(tab, "#source")
    == "shop.csv: 1,200 results of 2 tests, on 3 platforms and 3 machines"
  expect text_of(tab, ".names button")
    == "a · win | b · win | a · linux | a · mac | b · linux | b · mac"
  expect findings(tab)
    == "Broken · not mended | b | On win. | Broke in build 151. | "
      + "Broken · not mended | a | On win. | Broke in build 51."
  expect alarm(tab) == "2 tests still broken."
}

test "without the platform column, one platform's failures are put down to its machine"
    with test_tabs {
  tab = open_with(shop())
  lines = write_results(two_breaks_on_win()).lines().map(line => line.cut_last(',').0)
  drop_file(tab, "plain.csv", lines.join("\n"))
  expect text_of(tab, "#source") == "plain.csv: 1,200 results of 2 tests, on 3 machines"
  expect findings(tab)
    == "One machine · not mended | win-1 | 2 tests failed here while passing on the other machines."
  expect alarm(tab) == ""
}

test "two rows that differ only in their platform are two results of one test" with test_tabs {
  tab = open_with(sketch_fleet([("a", "mac", "oak", "."), ("a", "win", "oak", ".")]))
  expect text_of(tab, "#source") == "shop.csv: 2 results of 1 test, on 2 platforms and 1 machine"
}

test "with just one platform, the diagnosis is as it is with none" (rows: [List<(u8, u8)>; 3]) {
  letters = rows.map(streaks => "." + drawn_letters(streaks))
  with_one = diagnose(sketch_platforms(List.filled_by(3, n => ("{n}", "win", letters[n]))))
  with_none = diagnose(sketch(List.filled_by(3, n => ("{n}", letters[n]))))
  unnamed = with_one.causes.map(cause => Cause {
    ..cause,
    standings: Standings {
      ..cause.standings,
      unmended_on: cause.standings.unmended_on.map(name => name.replace("win", "")),
      unreported_on: cause.standings.unreported_on.map(name => name.replace("win", "")),
    },
  })

  expect Diagnosis { ..with_one, causes: unnamed } == with_none
}
