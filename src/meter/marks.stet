// Measures many periods quickly, for the search for leaks.
part of meter

// Where a log stood at one moment. Two marks give the water between them without going through the
// log again, which matters when there are tens of thousands of periods to measure.
pub data Mark {
  total: Int,   // The known water so far, with a steady flow between readings.
  span: Size,   // How many spans had ended.
  passed: Int,  // All the water of the span that the moment is inside, or 0 at a reading.
  doubt: Int,   // How far off `total` may be, if that span's flow wasn't steady.
}

// The times have to be in order.
pub fn History.marks(self, times: [LocalTime]) -> List<Mark> {
  var marks = List<Mark>(), at = 0, total = 0
  for time in times {
    while at < @spans.size and @spans[at].end <= time {
      if @spans[at].passed is :liters(known) { total += known }
      at += 1
    }

    if @spans.get(at) is some(span) and span.start < time and span.passed is :liters(passed) {
      share = span.share_by(time, passed)
      marks.push(Mark { total: total + share, span: at, passed, doubt: max(share, passed - share) })
    } else {
      marks.push(Mark { total, span: at, passed: 0, doubt: 0 })
    }
  }

  marks
}

// Returns what `History.measure` would, provided that the meter works between the two marks.
pub fn Mark.since(self, start: Mark, accuracy: Accuracy) -> Measured {
  liters = @total - start.total
  doubt = if @span == start.span { max(liters, @passed - liters) } else { start.doubt + @doubt }
  with_doubt(liters, doubt, accuracy)
}
