// The first screen, which has every upcoming visit.
import icons { Icon }
import ../../src/account
import ../../src/updates
import ../../src/visits { Listing }
import ./layout { Shell }
import ./ticket { Ticket }
import ./update_list { UpdateList }
import ./visit_card { VisitCard }

view BoardScreen() at "/" in Shell {
  live upcoming = await Server.visits.upcoming()
  live is_counselor = await Server.account.is_counselor()
  live my_updates = await Server.updates.mine()
  live gathering = @upcoming.filter(visit => visit.status is :gathering)
  live confirmed = @upcoming.filter(visit => visit.status is :confirmed)

  <title>"Job site visits"</title>
  <header>
    <hgroup>
      <h1>"Job site visits"</h1>
      <p role="status">
        if @is_counselor { {office_summary(@upcoming)} } else { {member_summary(@upcoming)} }
      </p>
    </hgroup>
    if @is_counselor {
      <a class="button primary" href="/propose"><Icon name={icons.plus}/>"Propose a visit"</a>
    }
  </header>
  <UpdateList listed={@my_updates}/>
  for visit in @upcoming {
    if visit.mine is :booked(slot) { <Ticket visit={visit} slot={slot}/> }
  }
  if @upcoming.is_empty() {
    <p class="empty">
      if @is_counselor {
        "Propose a few visits, and members can put their names down for any that suit them."
      } else {
        "There are no visits coming up. When the benefits office proposes one, it will be here."
      }
    </p>
  }
  <VisitList title="Gathering names" listed={@gathering} is_counselor={@is_counselor}/>
  <VisitList title="Confirmed" listed={@confirmed} is_counselor={@is_counselor}/>
}

view VisitList(title: Str, listed: List<Listing>, is_counselor: Bool) {
  if not listed.is_empty() {
    <section aria-label={title}>
      <h2>{title}</h2>
      <ul class="cards">
        for visit in listed { <VisitCard visit={visit} is_counselor={is_counselor}/> }
      </ul>
    </section>
  }
}

fn office_summary(upcoming: [Listing]) -> Text {
  gathering = upcoming.count(visit => visit.status is :gathering)
  "{gathering} gathering names, and {upcoming.size - gathering} confirmed."
}

fn member_summary(upcoming: [Listing]) -> Text {
  if upcoming.any(visit => visit.mine is :booked(_)) {
    return "You have an appointment, so your name isn't down anywhere else."
  }

  match upcoming.count(visit => visit.mine is :name_down) {
    0 => "Put your name down for every visit that you could make. You'll be booked at the first that gets enough names."
    1 => "Your name is down for 1 visit. Add any others that you could make."
    count =>
      "Your name is down for {count} visits. You'll be booked at the first that gets enough names."
  }
}
