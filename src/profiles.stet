// What a member tells the counselor ahead of an appointment.
import calls { Edit }
import server/backend { User }
import ./account
import ./state { Phone, Profile, State, Topic, Trade, UserName }

pub data AboutMe { name: UserName, trade: Trade, phone: Phone, topic: Topic }

fn about(db: State, user: User) -> AboutMe {
  Profile { trade, phone, topic } = db.own_profile(user)
  AboutMe { name: account.name_of(db, user.id), trade, phone, topic }
}

export query mine(user: User, db: State) -> AboutMe { about(db, user) }

export mutation update(user: User, edit db: State, change: Edit<AboutMe>) -> AboutMe {
  claim db.has_same_plans(old db) and db.has_same_visits(old db) and db.has_same_entries(old db)

  changed = change.over(about(db, user))
  AboutMe { name, trade, phone, topic } = changed
  db.names.put(user.id, name)
  db.put_own_profile(user, Profile { trade, phone, topic })
  changed
}
