// A visit as it's shown in a list.
import icons { Icon }
import locale
import time
import ../../src/visits { Listing }
import ./crew_button { CrewButton }
import ./handover { NeedsCounselor }
import ./sign_up_button { SignUpButton }
import ./turnout { Turnout }
import ./when

pub view VisitCard(visit: Listing, is_counselor: Bool) {
  <li class="card visit" class.chosen={visit.mine is :name_down | :booked(_)}>
    <DateBlock date={visit.timetable.first.date}/>
    <div class="about">
      <h3><a href="/visits/{visit.id}">{visit.details.occasion.site}</a></h3>
      <p><Icon name={icons.clock}/>{when.hours(visit)}</p>
      <p><Icon name={icons.map_pin}/>{visit.details.occasion.address}</p>
    </div>
    <Turnout visit={visit}/>
    if is_counselor {
      <p class="muted">"With {visit.counselor} "<NeedsCounselor id={visit.id}/></p>
    } else {
      <div class="buttons">
        <SignUpButton visit={visit}/>
        if visit.mine is :name_down { <CrewButton visit={visit} class="ghost small"/> }
      </div>
    }
  </li>
}

// A leaf from a desk calendar.
pub view DateBlock(date: time.Date) {
  <time class="date-block" datetime="{date}">
    <span>{locale.date(date, :short_weekday)}</span>
    <strong>"{date.day}"</strong>
    <span>{locale.date(date, :short_month)}</span>
  </time>
}
