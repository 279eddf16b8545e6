// Works out the rectangles that show the threads at one zoom.
import ./axis { Axis, Extent, steps_per_item }
import ./carpet_rules { shows_row }
import ./threads { Band, Ink, Thread }

// A failure is at least this many pixels wide and high.
const least_mark = 2

// Builds or rows are roomy once each has this many pixels. Single runs are drawn in roomy builds.
const roomy_pixels = 8

// Where they aren't roomy, a pointer within this many pixels of a failure is taken to mean it.
const reach = 3

pub type Pixels = Int where it >= least_mark

pub data Frame { builds: Axis, rows: Axis, width: Pixels, height: Pixels }

pub data Patch { across: Extent, down: Extent, ink: Ink }

fn is_roomy(axis: Axis, pixels: Int) -> Bool {
  pixels * steps_per_item >= roomy_pixels * axis.length()
}

fn Frame.row_extent(self, row: Int, least: Int) -> Extent? {
  @rows.extent(row * steps_per_item, (row + 1) * steps_per_item, @height, least)
}

// The rectangles, in the order to paint them. `order` has the test that's in each row.
pub fn Frame.picture(self, threads: [Thread], order: [Int]) -> List<Patch> {
  claim every row in 0..order.size { shows_row(self, row, threads[order[row]].failures, result) }

  // Only a failure is ever painted over a failure, and only a lone one over a lone one.
  claim every at, over in result {
    every under in result[..at] {
      (under.ink is not :failure(_) or over.ink is :failure(_))
        and (under.ink != :failure(:lone) or over.ink == :failure(:lone))
    }
  }

  // No pass is painted over anything but a pass, and no skip over a break's range.
  claim every at, over in result {
    every under in result[..at] {
      (over.ink is not (:pass | :unreliable_pass) or under.ink is (:pass | :unreliable_pass))
        and (over.ink != :skip or under.ink != :suspect)
    }
  }

  var patches = @ground(threads, order)
  patches.append(@marks(threads, order))
  patches.sorted_by(patch => layer_of(patch.ink))
}

// Where builds or rows share a pixel, the highest layer is the one that's seen.
table layer_of(ink: Ink) -> Int {
  :pass or :unreliable_pass => 0
  :skip                     => 1
  :suspect                  => 2
  :failure(:lone)           => 4
  :failure(_)               => 3
}

// All that isn't a failure.
fn Frame.ground(self, threads: [Thread], order: [Int]) -> List<Patch> {
  claim every patch in result { patch.ink is not :failure(_) }

  var patches = List<Patch>()
  for row, test in order {
    down = @row_extent(row, 1) else continue
    thread = threads[test]
    runs = if is_roomy(@builds, @width) { thread.stitches } else { thread.streaks }
    patches.append(@patches(runs, down, 1))
    patches.append(@patches(thread.suspects, down, 1))
  }

  patches
}

// Each failure that's in view gets a mark, however far out the zoom.
fn Frame.marks(self, threads: [Thread], order: [Int]) -> List<Patch> {
  claim every mark in result { mark.ink is :failure(_) }
  claim every test in order { 0 <= test < threads.size }
  claim every row in 0..order.size { shows_row(self, row, threads[order[row]].failures, result) }

  var marks = List<Patch>()
  for row, test in order { marks.append(@row_marks(row, threads[test].failures)) }

  marks
}

fn Frame.row_marks(self, row: Int, failures: [Band]) -> List<Patch> {
  claim shows_row(self, row, failures, result)
  claim every mark in result {
    any band in failures { band.ink == mark.ink }
  }

  down = @row_extent(row, least_mark) else return []
  @patches(failures, down, least_mark)
}

fn Frame.patches(self, bands: [Band], down: Extent, least: Int) -> List<Patch> {
  var patches = List<Patch>()
  for band in bands {
    across = @builds.extent(band.from, band.to, @width, least) else continue
    patches.push(Patch { across, down, ink: band.ink })
  }

  patches
}

pub data Spot { test: Int, build: Int }

// From afar, many runs share a pixel, and the one that failed is the one that can be seen.
pub fn Frame.spot_at(self, x: F64, y: F64, threads: [Thread], order: [Int]) -> Spot? {
  test = try order.get(@rows.item_at(y / F64(@height)))
  pixel = (x.to_int_clamped(0, @width - 1), y.to_int_clamped(0, @height - 1))
  @failure_near(pixel.0, pixel.1, threads, order)
    else Spot { test, build: @builds.item_at(x / F64(@width)) }
}

// Of the marks that are equally near, a lone failure's is taken, since it's painted on top.
fn Frame.failure_near(self, x: Int, y: Int, threads: [Thread], order: [Int]) -> Spot? {
  reach_across = if is_roomy(@builds, @width) { 0 } else { reach }
  reach_down = if is_roomy(@rows, @height) { 0 } else { reach }
  top = @rows.item_at(F64(y - reach - least_mark) / F64(@height))
  bottom = @rows.item_at(F64(y + reach + least_mark) / F64(@height))
  var near = List<((Int, Bool), Spot)>()
  for row in top..=bottom {
    down = @row_extent(row, least_mark) else continue
    if down.distance_to(y) > reach_down { continue }
    for band in threads[order[row]].failures {
      across = @builds.extent(band.from, band.to, @width, least_mark) else continue
      if across.distance_to(x) > reach_across { continue }
      rank = (across.distance_to(x) + down.distance_to(y), band.ink != :failure(:lone))
      near.push((rank, Spot { test: order[row], build: band.build() }))
    }
  }

  near.min_by(((rank, _)) => rank)?.1
}
