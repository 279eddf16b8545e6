import test_tabs { css }
import ./page_helpers { drag_across_chart, open_with, point_at_chart, text_of }
import ./shop { shop }

with test_tabs

const everything = "13 min on 12 reruns between the cursors, 1 Jan – 10 Apr 2026"

test "dragging across the chart measures those builds, in either direction" {
  tab = open_with(shop())
  expect text_of(tab, "#measured") == everything
  drag_across_chart(tab, 0.525, 0.355)
  point_at_chart(tab, 0.9)
  expect text_of(tab, "#measured") == "4 min on 3 reruns between the cursors, 5 Feb – 22 Feb 2026"
  tab.press_in("End cursor", "left")
  expect text_of(tab, "#measured") == "2 min on 2 reruns between the cursors, 5 Feb – 21 Feb 2026"
  tab.click("Measure all")
  expect text_of(tab, "#measured") == everything
}

test "a cursor follows the pointer in a zoomed view, and can't pass the other" {
  tab = open_with(shop())
  tab.click("Zoom in")
  tab.click("Measure this view")
  tab.hover("Start cursor")
  tab.pointer_down()
  point_at_chart(tab, 0.79)
  expect text_of(tab, "#measured") == "2 min on 2 reruns between the cursors, 7 Mar – 16 Mar 2026"
  point_at_chart(tab, 1.1)
  tab.pointer_up()
  expect text_of(tab, "#measured") == "0 s on 0 reruns between the cursors, 16 Mar 2026"
}

test "a touch that's interrupted puts the cursors back" {
  tab = open_with(shop())
  tab.finger_down(css("#reruns"), 100.0, 20.0)
  tab.finger_move(css("#reruns"), 200.0, 20.0)
  expect text_of(tab, "#measured") != everything
  tab.cancel_touch()
  expect text_of(tab, "#measured") == everything
}

test "a bar stands under each rerun build, as tall as its time" {
  tab = open_with(shop())
  (chart, bars) = (tab.bounding_box(css("#reruns")), tab.bounding_boxes(css(".bar")))
  expect bars.map(bar => ((bar.x - chart.x) / chart.width * 100.0).to_fixed(0)).join(" ")
    == "35 50 52 54 56 58 60 62 64 66 68 80"
  expect bars.map(bar => (bar.height / bars[0].height).to_fixed(0)).join("") == "112111111111"
  expect tab.is_visible("Up to 2 min in 1 build")
}
