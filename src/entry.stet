// What counselors have written on a visit's sheet, which is its guests and its marks. An entry
// takes one of the visit's times, as a member's appointment does, but it isn't anyone's plan, and
// it stays once the visit has closed.
import server/store

pub type GuestName = Text
  where not it.is_blank() and it.char_count() <= 80, "Enter a name of up to 80 characters."

// Who has a time.
pub type Holder = member(id: Text) | guest(name: GuestName)

pub type Mark = seen | missed

// A member's appointment only becomes an entry when it's marked, which ends it. So a member's entry
// has a mark, unless that was cleared once the visit was over.
pub data Entry { holder: Holder, mark: Mark? = none }

// `visit` finds a visit's entries, by its id.
pub data EntryIndexes { visit: store.Index<Text> }

pub EntryIndexes is store.Indexes<(Text, Int), Entry> {
  fn add_keys(edit self, time: (Text, Int), _entry: Entry) { @visit.add(time.0) }
}
