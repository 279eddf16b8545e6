// What part of the carpet is in view.
import extra/gestures { Motion }
import ./axis { Axis }
import ./carpet { Frame, Pixels }
import ./history { Span }
import ./results
import ./row_order { Arrangement, row_order }

const tallest_row = 28
const tallest_carpet = 520
const readable_rows = 40
const glide_millis = 350.0

pub var arrangement = Arrangement.by_cause
pub var search = ""
pub var width: Pixels = 900

// Each of these is none while all of its axis is in view.
var zoomed_builds: Axis? = none
var zoomed_rows: Axis? = none

pub live order = row_order(results.history.tests, results.diagnosis.causes, @arrangement, @search)
pub live builds = @zoomed_builds else Axis(results.history.builds.size)
pub live rows = @zoomed_rows else Axis(@order.size)
pub live height = min(@rows.items * tallest_row, tallest_carpet)
pub live is_crowded = @height == tallest_carpet
pub live frame = Frame { builds: @builds, rows: @rows, width: @width, height: @height }
pub live span = Span { first: @builds.first_item(), last: @builds.last_item() }

// Fully zoomed out, every build and every row is in view, whatever was open or searched for before.
tested claim @builds.items == results.history.builds.size and @rows.items == max(@order.size, 1)

pub fn resize(pixels: Int) { @width = max(pixels, 2) }

pub fn arrange(chosen: Arrangement) { @arrangement = chosen }

pub fn search_for(text: Str) {
  @search = text
  @zoomed_rows = none
}

pub fn reset() {
  search_for("")
  show_all()
}

pub fn show_all() {
  glide_to.stop()
  @zoomed_builds = none
  @zoomed_rows = none
}

pub fn zoom(scale: F64) {
  glide_to.stop()
  @zoomed_builds = @builds.moved(0.5, 0.5, scale)
}

pub fn zoom_rows(scale: F64, about: F64 = 0.0) { @zoomed_rows = @rows.moved(about, about, scale) }

// A gesture zooms through time, and only slides the rows.
pub fn follow(motion: Motion) {
  glide_to.stop()
  (across, down) = (F64(@width), F64(@height))
  @zoomed_builds = @builds.moved((motion.x - motion.dx) / across, motion.x / across, motion.scale)
  @zoomed_rows = @rows.moved(0.0, motion.dy / down, 1.0)
}

// Brings these builds into view with some of their neighbors, and the first of these tests.
pub fn look_at(builds: Span, tests: [Int]) {
  show_tests(tests)
  margin = max(builds.size() / 4, 4)
  glide_to(@builds.showing_items(builds.first - margin, builds.last + margin))
}

pub fn show_tests(tests: [Int]) {
  if not tests.all(test => @order.has(test)) { search_for("") }
  top = @order.find_where(test => tests.has(test)) else return
  @zoomed_rows = @rows.showing_items(top, top + readable_rows - 1)
  Window.scroll_into_view("carpet")
}

action glide_to(goal: Axis) {
  restart if running

  if not Window.matches_media("(prefers-reduced-motion: reduce)") {
    origin = copy @builds
    began = await Window.next_frame()
    loop {
      left = 1.0 - (await Window.next_frame() - began) / glide_millis
      if left <= 0.0 { break }
      @zoomed_builds = origin.toward(goal, 1.0 - left * left * left)
    }
  }

  @zoomed_builds = goal
}
