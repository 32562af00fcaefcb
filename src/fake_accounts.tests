// Accounts for the tests that call the State's functions directly, with no server. The library
// chooses each account's id, so these tests name people and look their ids up.
import clock { FakeRandom }
import system { FakeDisk, FakeEnv }
import server/members
import server/saved_state { Tx }
import ./roles { Role }
import ./state { database }

// Carmen is a counselor, Flo has been invited to be one, and these are members.
pub const member_names: List<Text> = ["ann", "bo", "cy", "di", "ed"]

// The ids are the same each time.
fn accounts() -> members.Members {
  with Random = FakeRandom {} {
    var tx = saved_state.fake_tx("", Moment.epoch())
    for name in member_names + ["carmen", "flo"] {
      added = members.add_account(
        edit tx,
        "{name}@example.com",
        members.no_password(),
        database,
      ) catch e {
        panic("{e}")
      }

      if not member_names.has(name) { promote(edit tx, added.id) }
    }

    tx.members
  }
}

// The name "" is the server's own, which has no account.
pub fn id_of(name: Str) -> Text { id_in(accounts(), name) }

pub fn id_in(everyone: members.Members, name: Str) -> Text {
  everyone.list().items.first_where(it => it.name == "{name}@example.com")?.id else ""
}

// A change that this person makes.
pub fn tx_of(name: Str, now: Moment) -> Tx {
  var tx = tx_among(accounts(), name, now)
  if tx.role == Role.counselor.rank() { accept_invitation(edit tx, tx.user_id) }
  tx
}

// The same, for a test that makes many changes, and so makes the accounts just once.
pub fn tx_among(everyone: members.Members, name: Str, now: Moment) -> Tx {
  role = if name is "carmen" | "flo" { Role.counselor } else { Role.member }
  var tx = saved_state.fake_tx(id_in(everyone, name), now, role.rank())
  tx.members = copy everyone
  tx
}

// The accounts, once everyone has accepted their invitation.
pub fn accepted_accounts() -> members.Members {
  var tx = tx_among(accounts(), "", Moment.epoch())
  set_passwords(edit tx, tx.members.list().items.map(it => it.id))
  tx.members
}

pub fn accept_invitation(edit tx: Tx, id: Str) { set_passwords(edit tx, [id]) }

// An account counts as invited until it has a password, and hashing one takes an open store.
fn set_passwords(edit tx: Tx, take ids: List<Text>) {
  with Fs, Disk, FileInfo, FileControl = FakeDisk.new(), Env = FakeEnv {} {
    with saved_state.Store = database.open_in("data") {
      password = members.hash_password("a-password", database)
      for id in ids {
        members.set_password(edit tx, id, password, members.allowed_by_app(), database)
      }
    }
  } catch e {
    panic("{e}")
  }
}

pub fn promote(edit tx: Tx, id: Str) { set_role(edit tx, id, :counselor) }
pub fn demote(edit tx: Tx, id: Str) { set_role(edit tx, id, :member) }

fn set_role(edit tx: Tx, id: Str, role: Role) {
  members.set_role(edit tx, id, role.rank(), members.allowed_by_app(), database) catch e {
    panic("{e}")
  }
}

pub fn disable(edit tx: Tx, id: Str) {
  members.disable(edit tx, id, members.allowed_by_app(), database) catch e { panic("{e}") }
}
