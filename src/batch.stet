// Picks the traces of one usage that a step of the sweep has room for.
import ./verdict { Change }

// Each change has its trace's position. `stops_at` is where the next batch begins, if there's more.
pub data Batch { changes: List<(Size, Change)>, stops_at: Size? }

// `change_at` returns none for a trace that the correction makes no difference to.
pub fn next(from: Size, size: Size, room: Size, change_at: fn(Size) -> Change?) -> Batch {
  spec end = result.stops_at else size

  // It has each corrected trace from `from` up to its end, once, and no other. So a batch that
  // begins at `stops_at` neither repeats nor skips one.
  claim every i in from..end {
    if change_at(i) is some(change) { result.changes.has((i, change)) }
  }

  claim every item in result.changes { from <= item.0 < end and change_at(item.0) == some(item.1) }
  claim every j in 0..result.changes.size {
    every i in 0..j { result.changes[i].0 < result.changes[j].0 }
  }

  // It only stops when it's full, so a batch with any room gets further.
  claim result.changes.size <= room
  claim if result.stops_at is some(stop) {
    result.changes.size == room and from + room <= stop < size
  }

  var changes = List<(Size, Change)>()
  for i in from..size {
    change = change_at(i) else continue
    if changes.size == room { return Batch { changes, stops_at: i } }
    changes.push((i, change))
  }

  Batch { changes, stops_at: none }
}
