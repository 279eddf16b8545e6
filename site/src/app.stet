import uploads
import widgets/tabs
import widgets/tooltips
import ./camera
import ./carpet_view { Carpet }
import ./cursors_view { Measurement, RerunChart }
import ./findings_view { Alarm, Findings }
import ./opening { OpenButtons, Problem }
import ./repairs_view { Repairs }
import ./results
import ./scores_view { TestTable }
import ./selection { Panel }
import ./test_view { TestPanel }
import ./toolbar { Legend, Toolbar }
import ./words { counted }

view Page() {
  <uploads.DropZone class="dark page" on.files={opening.open_files(value)}>
    <Masthead/>
    <Problem/>
    <main class.few-rows={not camera.is_crowded}>
      <section class="stack workbench" aria-label="Carpet">
        <Toolbar/>
        <Carpet><RerunChart repaired={repairs_view.repaired}/></Carpet>
        <Legend/>
        <Measurement/>
        <p class="muted how-to">
          "Scroll or pinch to zoom, drag to move, and click for a test's runs. "
          "Drag across the chart to measure part of the history."
        </p>
      </section>
      <Sidebar/>
      // A filter mustn't outlive the platforms that it picks from.
      <TestTable key="{results.file_name else ""} {results.platforms.join(",")}"/>
    </main>
    <tooltips.Tooltips/>
  </uploads.DropZone>
}

view Masthead() {
  <header class="row">
    <h1>
      <span class="ink-broken">"Broken"</span>" or just "<em class="ink-unreliable">"flaky"</em>
    </h1>
    <p id="source" class="muted">
      history = results.history
      "{results.file_name else "A made-up sample"}: "
      "{counted(history.tests.sum(test => test.runs.size), "result")} of "
      "{counted(history.names_of(history.all_tests()).size, "test")}, on "
      if history.has_platforms() { "{counted(results.platforms.size, "platform")} and " }
      {counted(history.machines.size, "machine")}
    </p>
    <OpenButtons/>
  </header>
}

view Sidebar() {
  <aside>
    <Alarm/>
    <tabs.Tabs
      id="panels"
      aria-label="Panels"
      items={Panel.all}
      selected={selection.panel}
      on.select={selection.open_panel(value)}
    >
      view label(panel) { {panel.label} }
    </tabs.Tabs>
    <tabs.Panel id="panels" class="panel">
      match selection.panel {
        :repairs => <Repairs/>
        :findings => <Findings/>
        :test => <TestPanel/>
      }
    </tabs.Panel>
  </aside>
}
