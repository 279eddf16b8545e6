// How the page writes numbers, times and findings. Dates are in UTC.
import time
import ./history { History, Span }

pub fn counted(count: Int, noun: Str) -> Text {
  "{count.with_commas()} {noun}{if count == 1 { "" } else { "s" }}"
}

pub fn month_name(date: time.Date) -> Text { time.month_names[date.month - 1].first_bytes(3) }

pub fn day_text(moment: Moment) -> Text {
  date = time.date(moment)
  "{date.day} {month_name(date)} {date.year}"
}

pub fn days_text(history: History, span: Span) -> Text {
  (from, to) = (history.builds[span.first].started, history.builds[span.last].started)
  (first, last) = (time.date(from), time.date(to))
  if first == last { return day_text(to) }
  start = if first.year == last.year { "{first.day} {month_name(first)}" } else { day_text(from) }
  "{start} – {day_text(to)}"
}
