// Proves that what a member is shown of a visit depends on nobody else's rows, except by counts.
// Nothing calls this code. access.tests looks for leaks in every export, and in refused changes.
import server/backend { Now, User }
import ./state { State }
import ./visits

type Answer<T, E> = replied(T) | refused(E)

fn answer<T, E>(ask: fn() -> T fails E) -> Answer<T, E> {
  :replied(ask() catch refusal { return :refused(refusal) })
}

pub fn a_visit_shows_only_counts(
  one: State,
  other: State,
  user: User,
  now: Now,
  id: Text,
) -> ProofOnly<Bool> fails nothing {
  claim result

  first = answer(() => visits.one(user, one, now, id))
  second = answer(() => visits.one(user, other, now, id))
  proof_only(if one.looks_like(other, user.id, now) { identical(first, second) })
}
