// The chart of rerun time under the carpet, and the cursors that stand on both.
import ./bars { bars_for }
import ./camera
import ./cursors { Cursor }
import ./history { Span }
import ./reruns { bill_for }
import ./results
import ./words { counted, day_text, days_text, duration_text }

const bar_pixels = 6

pub view RerunChart(repaired: [Int]) {
  live bars = bars_for(results.reruns, repaired, camera.span, camera.width.ceil_div(bar_pixels))
  live tallest = @bars.map(bar => bar.bill.millis).max() else 0

  <p class="caption">
    <b>"Time on reruns"</b>
    <span class="muted">
      "Up to {duration_text(@tallest)} in {counted(@bars[0].builds.size(), "build")}"
    </span>
    <span class="wide-only ink-healthy">"Saved by the repairs"</span>
  </p>
  <Brush>
    for bar in @bars key bar.builds.first {
      if bar.bill.millis == 0 { continue }
      <Stretch class="bar" builds={bar.builds} style.height="{percent(bar.bill.millis, @tallest)}%">
        <div class="saved" style.height="{percent(bar.bill.saved_millis, bar.bill.millis)}%"></div>
      </Stretch>
    }
    <Stretch class="measured" builds={cursors.span}/>
  </Brush>
  <div class="cursors">
    for cursor in Cursor.all { <Handle cursor={cursor}/> }
  </div>
}

fn percent(part: Int, whole: Int) -> F64 { F64(part) * 100.0 / F64(whole) }

// How far across the view an edge between builds is, or the nearer side if it's out of view.
fn percent_across(edge: Int) -> F64 { camera.builds.share_at(edge).clamp(0.0, 1.0) * 100.0 }

// A box that's as wide as some builds.
pub view Stretch(builds: Span, children: view(), ...div) {
  <div
    style.position="absolute"
    style.left="{percent_across(builds.first)}%"
    style.right="{100.0 - percent_across(builds.last + 1)}%"
    ...
  >
    children()
  </div>
}

// Dragging across this puts the cursors round the builds that were crossed.
view Brush(children: view()) {
  // The build where the drag began, and what was measured until then.
  var drag: (Int, Span)? = none

  <div
    id="reruns"
    on.pointerdown={if event.button == 0 { @drag = (build_under(event), cursors.span) }}
    on.pointermove={
      (anchor, _) = @drag else return
      build = build_under(event)
      cursors.measure(Span { first: min(anchor, build), last: max(anchor, build) })
    }
    on.pointerup={@drag = none}
    on.pointercancel={if @drag.take() is some((_, before)) { cursors.measure(before) }}
  >
    children()
  </div>
}

fn build_under(event: PointerEvent) -> Int { camera.builds.item_at(event.x / event.width) }

view Handle(cursor: Cursor) {
  // While it's held, this is where the pointer would be if the cursor were at the view's left side.
  var origin: F64? = none

  live edge = cursor.edge_of(cursors.span)
  live build = results.history.builds[if cursor == :start { @edge } else { @edge - 1 }]

  fn press_key(event: KeyEvent) {
    step = if event.shift { 10 } else { 1 }
    cursors.move(cursor, match event.key {
      "ArrowLeft" | "ArrowDown" => @edge - step
      "ArrowRight" | "ArrowUp" => @edge + step
      "Home" => 0
      "End" => results.history.builds.size
      else => return
    })

    event.prevent_default()
  }

  <div
    class="cursor at-{cursor.name}"
    class.is-away={not (0.0 <= camera.builds.share_at(@edge) <= 1.0)}
    style.left="{percent_across(@edge)}%"
  >
    <div
      role="slider"
      tabindex="0"
      aria-label={cursor.label}
      aria-valuemin="0"
      aria-valuemax={results.history.builds.size}
      aria-valuenow={@edge}
      aria-valuetext="Build {@build.name}, {day_text(@build.started)}"
      on.pointerdown={
        if event.button == 0 {
          @origin = event.client_x - percent_across(@edge) / 100.0 * F64(camera.width)
        }
      }
      on.pointermove={
        left = @origin else return
        cursors.move(cursor, camera.builds.edge_at((event.client_x - left) / F64(camera.width)))
      }
      on.pointerup={@origin = none}
      on.pointercancel={@origin = none}
      on.keydown={press_key(event)}
    ></div>
  </div>
}

pub view Measurement() {
  live bill = bill_for(cursors.between, [])

  <div class="row measurement">
    <p id="measured">
      <strong>{duration_text(@bill.millis)}</strong>
      " on {counted(@bill.reruns, "rerun")} between the cursors, {days_text(results.history, cursors.span)}"
    </p>
    <div class="row end">
      <button
        class="small"
        disabled={cursors.span == camera.span}
        on.click={cursors.measure(camera.span)}
      >
        "Measure this view"
      </button>
      <button
        class="small"
        disabled={cursors.span == results.history.span()}
        on.click={cursors.reset()}
      >
        "Measure all"
      </button>
    </div>
  </div>
}
