// The carpet, with the dates above it and the tests' names beside it.
import browser
import extra/gestures
import ./axis { steps_per_item }
import ./camera
import ./carpet { Spot }
import ./cursors_view { Stretch }
import ./history { Span }
import ./paint { paint }
import ./results
import ./ruler { ticks_for }
import ./selection
import ./test_view { Runs }

// A row has to be this many pixels high to have its name beside it.
const least_named_row = 10

// Its children go in the same grid, so that they line up with the builds.
pub view Carpet(children: view()) {
  <div class="loom" class.has-platforms={results.history.has_platforms()}>
    <Ruler/>
    <Names/>
    <div class="cloth" style.height="{camera.height}px">
      <Cloth/>
      if selection.panel == :test and selection.spot is some(spot) { <Ring spot={spot}/> }
      if camera.order.is_empty() { <p class="no-match">"No test has that in its name."</p> }
    </div>
    children()
  </div>
}

view Cloth() {
  var pointers = gestures.Pointers()
  var hover: (F64, F64)? = none

  fn move(event: PointerEvent) {
    if @pointers.move(event) is some(motion) { camera.follow(motion) }
    @hover = if @pointers.count() == 0 { (event.x, event.y) } else { none }
  }

  fn lift(event: PointerEvent) {
    if @pointers.lift(event) and spot_at(event.x, event.y) is some(spot) { selection.inspect(spot) }
  }

  task repaint {
    restart on camera.frame, camera.order, results.edition

    await next_draw()
    canvas = document.element("canvas#carpet")
    paint(canvas, camera.frame, results.threads, camera.order)
  }

  <canvas
    id="carpet"
    tabindex="0"
    role="img"
    aria-label="Carpet of test runs. The arrow keys move it, and plus and minus zoom."
    class.holds-rows={not camera.rows.shows_all()}
    on.mount={ResizeObserver(_ => camera.resize(element.client_width)).observe(element)}
    on.pointerdown={if event.button == 0 { @pointers.press(event) }}
    on.pointermove={move(event)}
    on.pointerleave={@hover = none}
    on.pointerup={lift(event)}
    on.pointercancel={@pointers.cancel(event)}
    on.wheel={turn_wheel(event)}
    on.keydown={press_key(event)}
  ></canvas>
  if @hover is some((x, y)) { <Hint x={x} y={y}/> }
}

fn spot_at(x: F64, y: F64) -> Spot? { camera.frame.spot_at(x, y, results.threads, camera.order) }

view Hint(x: F64, y: F64) {
  spot = spot_at(x, y) else return

  <div
    class="hint"
    class.flipped={x * 2.0 > F64(camera.width)}
    style.left="{x}px"
    style.top="{y}px"
  >
    <b>{results.history.tests[spot.test].label()}</b>
    <Runs spot={spot}/>
  </div>
}

// It's drawn outside the runs that it marks, so that it can't hide them.
view Ring(spot: Spot) {
  row = camera.order.find(spot.test) else return

  if camera.span.has(spot.build) and camera.rows.first_item() <= row <= camera.rows.last_item() {
    <Stretch
      class="ring"
      builds={Span { first: spot.build, last: spot.build }}
      style.top="{max(camera.rows.share_at(row), 0.0) * 100.0}%"
      style.bottom="{max(1.0 - camera.rows.share_at(row + 1), 0.0) * 100.0}%"
    />
  }
}

fn turn_wheel(event: PointerEvent) {
  before = copy camera.frame
  motion = gestures.wheel(event, always_zooms: event.dy.abs() > event.dx.abs())
  if event.alt {
    camera.zoom_rows(motion.scale, about: event.y / event.height)
  } else {
    camera.follow(motion)
  }

  // Once there's nothing more to zoom out to, the wheel scrolls the page.
  if camera.frame != before or event.dy <= 0.0 or event.ctrl { event.prevent_default() }
}

fn press_key(event: KeyEvent) {
  motion = gestures.key(event, F64(camera.width), F64(camera.height)) else return
  event.prevent_default()
  camera.follow(motion)
}

view Ruler() {
  <div class="ruler" aria-hidden="true">
    for tick in ticks_for(results.history.builds, camera.builds, camera.width) {
      <span style.left="{camera.builds.share_at(tick.build) * 100.0}%">{tick.label}</span>
    }
  </div>
}

view Names() {
  live row_height = camera.height * steps_per_item / camera.rows.length()

  <div class="names">
    if @row_height < least_named_row {
      <p>"Make the rows taller to see their names."</p>
    } else {
      for row in camera.rows.first_item()..=camera.rows.last_item() {
        test = camera.order.get(row) else continue
        named = results.history.tests[test]
        <button
          class="plain"
          class.is-lit={selection.lit.has(test)}
          on.click={selection.inspect_test(test)}
          title={named.label()}
          style.top="{camera.rows.share_at(row) * 100.0}%"
          style.height="{@row_height}px"
        >
          <span dir="ltr">
            <bdi>{named.name}</bdi>
            if named.platform != "" { " · "<bdi>{named.platform}</bdi> }
          </span>
        </button>
      }
    }
  </div>
}
