// These break the rules about names, profiles and the server's start on purpose. state.tests has
// their sample.
import ./fake_accounts { id_of, tx_of }
import ./state { broken_by, broken_in, counselor, mark_started, sample_state, start }

test "only a counselor can set someone else's name" {
  expect broken_by(each("ann", counselor), db => db.names.put(id_of("ann"), "Ann")) is none
  expect broken_by("bo", db => db.names.put(id_of("ann"), "Ann"))
    == "only a counselor can set someone else's name"
}

test "only you can change your profile" {
  profile = Private(id_of("ann"), Profile { topic: "Pension" })
  expect broken_by("ann", db => db.profiles.put(id_of("ann"), profile)) is none
  expect broken_by(each("bo", counselor), db => db.profiles.put(id_of("ann"), profile))
    == "only you can change your profile"
}

test "the server only starts once" {
  var before = sample_state()
  mark_started(edit before)
  expect broken_in(before, tx_of("", start), db => db.started.remove(Moment.epoch()))
    == "the server only starts once"
}
