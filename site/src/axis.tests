fn items_in(axis: Axis) -> (Int, Int) { (axis.first_item(), axis.last_item()) }

test "zooming keeps what's under the pointer there" {
  axis = Axis(1000).moved(0.25, 0.25, 10.0)
  expect items_in(axis) == (225, 324)
  expect axis.item_at(0.25) == 250 and axis.share_at(250) == 0.25
}

test "a view stops at the ends, and at a few items" {
  axis = Axis(1000).showing_items(100, 199)
  expect items_in(axis.moved(0.5, 0.0, 1.0)) == (150, 249)
  expect items_in(axis.moved(0.0, 9.0, 1.0)) == (0, 99)
  expect items_in(axis.moved(0.5, 0.5, 1e9)) == (148, 151)
  expect axis.moved(0.5, 0.5, 0.0).shows_all()
  expect not Axis(2).can_zoom_in()
}

test "any gesture leaves a real item under the pointer" (
  items: u16,
  from: F64,
  to: F64,
  scale: F64,
) {
  axis = Axis(items).moved(from, to, scale)
  expect 0 <= axis.item_at(to) < axis.items and 0 <= axis.edge_at(to) <= axis.items
}

test "the last of a million builds still gets its pixels" {
  end = 1_000_000 * steps_per_item
  expect Axis(1_000_000).extent(end - 1, end, 300, 2) == Extent { from: 298, to: 300 }
}
