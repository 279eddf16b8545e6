// Adds up reruns for the chart under the carpet.
import ./history { Span }
import ./reruns { Bill, Rerun }

pub data Bar { builds: Span, bill: Bill = Bill {} }

// Bars begin at multiples of their width, so that they keep their heights as the view moves.
pub fn bars_for(reruns: [Rerun], repaired: [Int], view: Span, about: Int) -> List<Bar> {
  width = view.size().ceil_div(about)
  first_bar = view.first / width
  var bars = List.filled_by(view.last / width - first_bar + 1, n => {
    first = (first_bar + n) * width
    Bar { builds: Span { first, last: first + width - 1 } }
  })

  for rerun in reruns {
    if edit bars.get(rerun.build / width - first_bar) is some(bar) { bar.bill.add(rerun, repaired) }
  }

  bars
}
