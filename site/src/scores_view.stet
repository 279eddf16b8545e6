// The table of tests, and the table of one test's machines.
import extra/data_table { DataTable, column }
import ./camera
import ./cursors
import ./results
import ./scores { machine_scores, test_scores }
import ./selection
import ./words { percent_text }

pub view TestTable() {
  live scores = test_scores(results.history, results.diagnosis.periods, cursors.span)
  live columns = [
    column("name", "Test"),
    column("platform", "Platform", filter: true),
    column("last_seen", "Last seen", filter: true),
    column("passed", "Passed", numeric: true),
    column("failed", "Failed", numeric: true),
    column("skipped", "Skipped", numeric: true),
    column("rate", "Failure rate", numeric: true, searchable: false),
  ].filter(it => it.field != "platform" or results.history.has_platforms())
  live table =
    data_table.table(@scores, score => "{score.number}", @columns, default_sort: "-failed")

  <section id="tests" class="stack">
    <h2>"Every test, between the cursors"</h2>
    <DataTable table={@table} label="Tests">
      view cell(score, field) {
        match field {
          "name" => <button class="link" on.click={show_test(score.number)}>{score.name}</button>
          "last_seen" => <span class="kind" data-verdict={score.last_seen}>{score.last_seen}</span>
          "rate" if score.passed + score.failed == 0 => "–"
          "rate" => "{percent_text(score.failed, score.passed + score.failed)}"
          else => "{@table.cell_text(score, field)}"
        }
      }
    </DataTable>
  </section>
}

pub fn show_test(test: Int) {
  selection.inspect_test(test)
  camera.show_tests([test])
}

pub view MachineTable(test: Int) {
  live scores = machine_scores(results.history, test)
  live columns = [
    column("name", "Machine"),
    column("passed", "Passed", numeric: true),
    column("failed", "Failed", numeric: true),
  ]
  live table = data_table.table(
    @scores,
    score => score.name,
    @columns,
    default_sort: "-failed",
    is_paged: false,
  )

  <data_table.Table table={@table} label="Machines" class="machines" cards={false}/>
}
