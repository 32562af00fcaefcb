// How close a visit is to going ahead, or to being full.
import icons { Icon }
import ../../src/visits { Listing }

// Any more hats than this wouldn't be counted at a glance, so they're drawn as a bar.
const most_hats = 16

pub fn names_needed(visit: Listing) -> Int { visit.details.minimum - visit.count }

pub view Turnout(visit: Listing) {
  <div class="turnout">
    match visit.status {
      :gathering => {
        <strong>"Needs {names_needed(visit).with_noun("more name", "more names")}"</strong>
        <Hats visit={visit} total={visit.details.minimum}/>
        <small>"{visit.count} of {visit.details.minimum} so far"</small>
      }
      :confirmed => {
        <strong class="success">"Confirmed, {describe_room(visit)}"</strong>
        <Hats visit={visit} total={visit.count + visit.places_left}/>
        <small>"{visit.count} of {visit.details.limit} booked"</small>
      }
      :finished => <strong>"This visit is over"</strong>
      :lapsed => <strong>"Didn't get enough names"</strong>
      :canceled => <strong class="danger">"Canceled"</strong>
    }
  </div>
}

fn describe_room(visit: Listing) -> Text {
  if visit.places_left == 0 {
    return if visit.is_open { "full" } else { "under way" }
  }

  left = "{visit.places_left.with_noun("place", "places")} left"
  if visit.is_open { left } else { "under way, {left}" }
}

// A hard hat for each name, and an empty ring for each that's missing. The user's own comes first,
// since the order isn't theirs to know. The words beside it say the same for a screen reader.
view Hats(visit: Listing, total: Int) {
  live is_mine = visit.mine is :name_down | :booked(_)

  if total > most_hats {
    <div class="bar" aria-hidden="true"><div style.width="{100 * visit.count / total}%"></div></div>
  } else {
    <div class="hats" aria-hidden="true">
      for place in 0..total {
        <span class="hat" class.taken={place < visit.count} class.mine={@is_mine and place == 0}>
          if place < visit.count { <Icon name={icons.hard_hat}/> }
        </span>
      }
    </div>
  }
}
