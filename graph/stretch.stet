// The parts of the order that lie between the ends of backward edges.

// The ranks from low to high, with both included.
pub data Stretch { low: Int, high: Int }

pub fn Stretch.has(self, rank: Int) -> Bool { @low <= rank <= @high }

// Joins the spans that share a rank, and lists the stretches in order. Only a backward edge leads
// to a lower rank, so if the spans are those edges', every cycle lies within one stretch.
pub fn join(take spans: List<Stretch>) -> List<Stretch> {
  claim every stretch in result {
    every rank: Int {
      if stretch.has(rank) {
        any span in old spans { span.has(rank) }
      }
    }
  }

  spans.sort_by_int(span => span.low)
  var joined = List<Stretch>()
  for span in spans {
    if joined.last() is some(last) and last.has(span.low) {
      joined[joined.size - 1].high = max(last.high, span.high)
    } else {
      joined.push(span)
    }
  }

  joined
}

// Returns the one that has this rank, of the stretches that join made.
pub fn stretch_at(stretches: [Stretch], rank: Int) -> Stretch? {
  claim if result is some(found) { stretches.has(found) and found.has(rank) }

  stretch = try stretches.get(stretches.partition_point(each => each.high < rank))
  if stretch.has(rank) { stretch } else { none }
}
