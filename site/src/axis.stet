// What part of a line of builds, or of tests, is in view, and where that falls on the screen.

// Positions count in fine steps, so that a view can move smoothly and still be whole numbers.
pub const steps_per_item = 1024

// Nobody can zoom in further than this many items.
const fewest_items = 4

// The view is from `start` up to `end`, in steps.
pub type Axis { pub readonly items: Int, pub readonly start: Int, pub readonly end: Int }
  claim 0 <= @start < @end <= @items * steps_per_item

// The pixels from `from` up to `to`.
pub data Extent { from: Int, to: Int }

pub fn Extent.size(self) -> Int { @to - @from }

pub fn Extent.distance_to(self, pixel: Int) -> Int { max(max(@from - pixel, pixel - @to + 1), 0) }

pub fn Axis.new(items: Int) -> Axis {
  Axis { items: max(items, 1), start: 0, end: max(items, 1) * steps_per_item }
}

pub fn Axis.length(self) -> Int { @end - @start }

pub fn Axis.shows_all(self) -> Bool { @length() == @items * steps_per_item }

pub fn Axis.can_zoom_in(self) -> Bool { @length() > fewest_items * steps_per_item }

pub fn Axis.first_item(self) -> Int { @start / steps_per_item }

pub fn Axis.last_item(self) -> Int { (@end - 1) / steps_per_item }

fn Axis.allowed_length(self, wanted: Int) -> Int {
  min(max(wanted, fewest_items * steps_per_item), @items * steps_per_item)
}

// The nearest view to the one that's asked for.
pub fn Axis.showing(self, start: Int, end: Int) -> Axis {
  length = @allowed_length(end - start)
  from = ((start + end - length) / 2).clamp(0, @items * steps_per_item - length)
  Axis { items: @items, start: from, end: from + length }
}

pub fn Axis.showing_items(self, first: Int, last: Int) -> Axis {
  @showing(first * steps_per_item, (last + 1) * steps_per_item)
}

// Zooms by `scale`, so that what was `from` of the way across the view is then `to` of the way.
pub fn Axis.moved(self, from: F64, to: F64, scale: F64) -> Axis {
  all = @items * steps_per_item
  length = @allowed_length((F64(@length()) / scale).to_int_clamped(1, all))
  start = (F64(@start) + from * F64(@length()) - to * F64(length)).round().to_int_clamped(0, all)
  @showing(start, start + length)
}

// The view that's this share of the way to another.
pub fn Axis.toward(self, goal: Axis, share: F64) -> Axis {
  thousandths = (share * 1000.0).to_int_clamped(0, 1000)
  start = @start + (goal.start - @start) * thousandths / 1000
  @showing(start, @end + (goal.end - @end) * thousandths / 1000)
}

// How far across the view an item begins, where 0 and 1 are the view's edges.
pub fn Axis.share_at(self, item: Int) -> F64 {
  F64(item * steps_per_item - @start) / F64(@length())
}

fn Axis.step_at(self, share: F64) -> Int {
  (F64(@start) + share * F64(@length())).to_int_clamped(@start, @end - 1)
}

pub fn Axis.item_at(self, share: F64) -> Int { @step_at(share) / steps_per_item }

// The boundary between items that's nearest to a point of the view.
pub fn Axis.edge_at(self, share: F64) -> Int {
  (@step_at(share) + steps_per_item / 2) / steps_per_item
}

// Something with no length still counts as being at its first step.
pub fn Axis.sees(self, from: Int, to: Int) -> Bool {
  from < @end and (from >= @start or to > @start)
}

// Where to draw the steps from `from` up to `to`. However few they are, they get `least` pixels.
pub fn Axis.extent(self, from: Int, to: Int, pixels: Int, least: Int) -> Extent? {
  require 1 <= least <= pixels
  claim (result is not none) == @sees(from, to)
  claim if result is some(extent) { @is_drawn_at(from, extent, pixels, least) }

  if not @sees(from, to) { return none }
  left = (max(from, @start) - @start) * pixels / @length()
  right = (min(to, @end) - @start) * pixels / @length()

  // Anything that can spare a pixel leaves a gap before its neighbor.
  gap = if right - left >= 5 { 1 } else { 0 }
  Extent { from: min(left, pixels - least), to: min(max(right - gap, left + least), pixels) }
}

// The rest is a word for claims to use, here and in carpet_rules.stet.

// It's wholly on the screen, at least `least` pixels long, and covers the pixel where `from` is.
pub spec fn Axis.is_drawn_at(self, from: Int, extent: Extent, pixels: Int, least: Int) -> Bool {
  0 <= extent.from
    and extent.to <= pixels
    and extent.to - extent.from >= least
    and extent.from <= (max(from, @start) - @start) * pixels / (@end - @start) < extent.to
}
