// How a mark is shown.
import ../../src/entry { Mark }
import ../../src/visits { Listing }
import ./when

pub table title_of(mark: Mark) -> Str {
  :seen   => "Seen"
  :missed => "Missed"
}

pub view MarkBadge(mark: Mark) {
  <span class="badge" class.success={mark is :seen} class.warning={mark is :missed}>
    {title_of(mark)}
  </span>
}

// A member's own marks. Only draw this for a visit that isn't open, since no other can have any.
pub view MyMarks(visit: Listing) {
  live marks = Server.visits.my_marks(visit.id)

  for slot, mark in @marks else Map() key slot {
    <p class="my-mark">"Your {when.slot(visit, slot)} appointment: "<MarkBadge mark={mark}/></p>
  }
}
