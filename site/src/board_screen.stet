// The first screen, which has every upcoming visit.
import icons { Icon }
import ../../src/account
import ../../src/visits
import ./layout { Shell }
import ./visit_card { VisitCard }

view BoardScreen() at "/" in Shell {
  live upcoming = await Server.visits.upcoming()
  live is_counselor = await Server.account.is_counselor()

  <title>"Job site visits"</title>
  <header>
    <h1>"Job site visits"</h1>
    if @is_counselor {
      <a class="button primary" href="/propose"><Icon name={icons.plus}/>"Propose a visit"</a>
    }
  </header>
  if @upcoming.is_empty() { <p class="empty">"No visits have been proposed yet."</p> }
  <ul class="cards">
    for visit in @upcoming { <VisitCard visit={visit}/> }
  </ul>
}
