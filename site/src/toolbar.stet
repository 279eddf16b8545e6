// The controls above the carpet, and the legend below it.
import icons { Icon }
import ./camera
import ./diagnosis { Kind }
import ./paint { color_of }
import ./results
import ./row_order { Arrangement }
import ./threads { Ink }
import ./words { counted, days_text }

pub view Toolbar() {
  <div class="row toolbar">
    <input
      type="search"
      aria-label="Find a test"
      placeholder="Find a test"
      value={camera.search}
      on.input={camera.search_for(value)}
    />
    <div class="segmented" role="group" aria-label="Order of the rows">
      for choice in Arrangement.all {
        <button aria-pressed={camera.arrangement == choice} on.click={camera.arrange(choice)}>
          {choice.label}
        </button>
      }
    </div>
    <span id="in-view" class="muted end">
      "{days_text(results.history, camera.span)} · {counted(camera.span.size(), "build")}"
    </span>
    <Zoomers/>
  </div>
}

view Zoomers() {
  <div class="row zoomers">
    <Tool label="Zoom in" disabled={not camera.builds.can_zoom_in()} on.click={camera.zoom(2.0)}>
      <Icon name={icons.zoom_in}/>
    </Tool>
    <Tool label="Zoom out" disabled={camera.builds.shows_all()} on.click={camera.zoom(0.5)}>
      <Icon name={icons.zoom_out}/>
    </Tool>
    if camera.is_crowded {
      <Tool
        label="Taller rows"
        disabled={not camera.rows.can_zoom_in()}
        on.click={camera.zoom_rows(2.0)}
      >
        <Icon name={icons.unfold_vertical}/>
      </Tool>
      <Tool
        label="Shorter rows"
        disabled={camera.rows.shows_all()}
        on.click={camera.zoom_rows(0.5)}
      >
        <Icon name={icons.fold_vertical}/>
      </Tool>
    }
    <Tool label="Show everything" on.click={camera.show_all()}><Icon name={icons.maximize}/></Tool>
  </div>
}

view Tool(label: Str, children: view(), ...button) {
  <button class="ghost icon" aria-label={label} data-tip={label} ...>children()</button>
}

pub view Legend() {
  <ul class="legend" aria-label="Legend">
    <Swatch ink={:pass}>"Passed"</Swatch>
    <Swatch ink={:unreliable_pass}>"Passed while unreliable"</Swatch>
    <Swatch ink={:skip}>"Skipped"</Swatch>
    for kind in Kind.all { <Swatch ink={:failure(kind)}>{kind.label}</Swatch> }
    <li><i class="outline"></i>"Broke somewhere in here"</li>
  </ul>
}

view Swatch(ink: Ink, children: view()) {
  <li><i style.background-color={color_of(ink)}></i>children()</li>
}
