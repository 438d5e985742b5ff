// Turns what's recorded about one cell into its timeline.

import ./legend { Label }

pub type Year = i32

// Says that a cell had this label on that year's map.
pub data Mark { year: Year, label: Label }

// A span includes the year `start` and leaves out `end`. The last span has no end.
pub data Span { label: Label, start: Year, end: Year? }

// A mark that repeats the label before it only continues that span.
pub fn spans_of(marks: [Mark]) -> List<Span> {
  proved require every i in 1..marks.size { marks[i - 1].year < marks[i].year }
  claim is_timeline(result)
  claim result.first()?.start == marks.first()?.year
  claim every mark in marks { agrees_with(result, mark) }
  claim every span in result { marks.has(Mark { year: span.start, label: span.label }) }
  claim every year: Year {
    every span in result { not span.covers(year) or span.label == label_by(marks, year) }
  }

  var spans = List<Span>()
  spans.reserve(marks.size)
  for at, mark in marks {
    invariant every span in spans { span.start <= marks[at - 1].year }
    invariant is_timeline(spans)
    invariant every done in marks[..at] { agrees_with(spans, done) }
    invariant every year: Year {
      every span in spans {
        not span.covers(year) or span.label == label_by(marks[..at], year)
      }
    }

    if edit spans.last() is some(current) {
      if current.label == mark.label { continue }
      current.end = mark.year
    }

    spans.push(Span { label: mark.label, start: mark.year, end: none })
  }

  spans
}

// Each span lasts at least a year, ends just as the next one starts, and has a different label.
pub spec fn is_timeline(spans: [Span]) -> Bool {
  (spans.size == 0 or spans[spans.size - 1].end is none) and every i in 1..spans.size {
    spans[i - 1].start < spans[i].start
      and spans[i - 1].end == spans[i].start
      and spans[i - 1].label != spans[i].label
  }
}

spec fn agrees_with(spans: [Span], mark: Mark) -> Bool {
  every span in spans { not span.covers(mark.year) or span.label == mark.label }
}

pub spec fn Span.covers(self, year: Year) -> Bool {
  @start <= year and if @end is some(end) { year < end } else { true }
}

// A visitor is never told of two holders in one year, however far apart their spans are listed.
pub proof fn no_year_has_two_spans(spans: [Span], earlier: Size, later: Size, year: Year) {
  require is_timeline(spans), earlier < later < spans.size
  claim not (spans[earlier].covers(year) and spans[later].covers(year))
}

pub spec fn is_rising(years: [Year]) -> Bool {
  every later in 0..years.size {
    every earlier in 0..later { years[earlier] < years[later] }
  }
}

pub spec fn are_sorted(marks: [Mark]) -> Bool {
  every later in 0..marks.size {
    every earlier in 0..later { marks[earlier].year <= marks[later].year }
  }
}

// The label of the last mark that's no later than a year.
pub spec fn label_by(marks: [Mark], year: Int) -> Label? {
  last = marks.last() else return none
  if last.year <= year { last.label } else { label_by(marks[..marks.size - 1], year) }
}
