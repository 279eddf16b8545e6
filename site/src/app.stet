import widgets/tooltips
import ./carpet_view { Carpet }
import ./toolbar { Legend, Toolbar }

view Page() {
  <div class="dark page">
    <header class="row">
      <h1>
        <span class="ink-broken">"Broken"</span>" or just "<em class="ink-unreliable">"flaky"</em>
      </h1>
    </header>
    <main>
      <section class="stack workbench" aria-label="Carpet">
        <Toolbar/>
        <Carpet/>
        <Legend/>
      </section>
    </main>
    <tooltips.Tooltips/>
  </div>
}
