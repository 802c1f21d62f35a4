// What staff and admins do to other people's accounts. Each can change those of a lower rank, and
// admins can also demote or disable each other. Nobody can change their own, so an admin is always
// left.
//
// Nothing here sets a password or an address, since whoever can do that can sign in as anyone, and
// read what's private to them. People choose their own passwords, by a link that's mailed to them.
import calls
import fields
import settings
import server/backend { After, Staff, Tx }
import server/config
import server/members
import server/password_reset
import ../share/direction { isolated }
import ./account
import ./account { UserName }
import ./account_mail
import ./name_checks
import ./roles
import ./roles { Role }
import ./state { database, State }
import ./strikes

// If the role went to whoever joined first, a stranger could take over a new server. If no admin
// can sign in, a new ADMIN_EMAIL adds another, who can then disable the old ones.
pub fn add_first_admin() {
  name = UserName.of("{settings.text("ADMIN_NAME") else "Admin"}")
    else fail config.invalid("ADMIN_NAME", "set it to a name of up to 100 characters")

  members.add_admin_from_env_with(
    "ADMIN_EMAIL",
    "ADMIN_PASSWORD",
    database,
    Role.admin.rank(),
    (draft, admin) => {
      // This is only checked here, since an admin who was added earlier may still have such a name.
      if name_checks.fault(name) is not none {
        fail config.invalid("ADMIN_NAME", "leave out line breaks, U+2800 and control characters")
      }

      draft.state.names.insert(admin.id, free_name(draft.state, name, admin.id))
    },
  )
}

// A name that's taken gets a number, since refusing it could leave the team with no admin.
fn free_name(db: State, wanted: UserName, member_id: Str) -> UserName {
  var name = copy wanted, number = 1
  while is_name_taken(db, name, member_id) {
    number += 1
    name = UserName.of("{wanted.first_bytes(80)} {number}") else panic("that's short enough")
  }

  name
}

pub data Person {
  key id: Text,
  name: Text,
  email: Text,
  role: Role,
  is_invited: Bool,
  is_disabled: Bool,
  may_change: Bool,
}

pub Person is fields.Fields

export query list(staff: Staff) -> List<Person> {
  database.members().list().items.map(member => Person {
    id: member.id,
    name: account.name_of(database.state(), member.id),
    email: member.name,
    role: roles.with_rank(member.role),
    is_invited: member.invited,
    is_disabled: member.disabled,
    may_change: member.role < staff.role
      or (member.role == staff.role and staff.role >= Role.admin.rank() and member.id != staff.id),
  })
}

// Adds a member, and mails them a link. Until they've used it, inviting them again sends a new one.
// Checking the mail settings needs a port, which a transaction can't use. So this returns `After`,
// and Invitation's `save` is the transaction.
export mutation invite(_: Staff, name: UserName, email: Text, role: Role) -> After<Invitation, ()> {
  account_mail.check_can_send()
  After(Invitation { name, email, role })
}

data Invitation { name: UserName, email: Text, role: Role }

Invitation is backend.Change {
  fn save(self, staff: Staff, edit db: State, edit tx: Tx) {
    if @role is not :crew { roles.check_at_least(staff.role, :admin) }
    if name_checks.key(@name).is_empty() { fail calls.invalid("Enter their name.", field: "name") }
    member = password_reset.invite(edit tx, @email, members.as_staff(staff), database)
    if db.names.get(member.id) != @name { name_checks.check_new(@name) }
    members.set_role(edit tx, member.id, @role.rank(), members.as_staff(staff), database)
    if is_name_taken(db, @name, member.id) {
      fail calls.invalid(
        "Someone on the team, or in a poll's record, has that name. Add a surname or an initial.",
        field: "name",
      )
    }

    if db.names.get(member.id) is some(earlier)
        and earlier != @name
        and db.is_on_record(member.id) {
      fail calls.invalid(
        "A poll already has them as {isolated(earlier)}, so invite them by that name.",
        field: "name",
      )
    }

    db.names.put(member.id, @name)
  }
}

// Owners are chosen by name, and the log goes by name, so no two people may look alike.
fn is_name_taken(db: State, name: Str, member_id: Str) -> Bool {
  for row in db.names.all() {
    if row.key() != member_id and name_checks.key(row.value()) == name_checks.key(name) {
      return true
    }
  }

  false
}

// Removes someone who hasn't accepted, which ends their link and frees their address.
export mutation withdraw(staff: Staff, edit db: State, edit tx: Tx, id: Text) {
  members.withdraw_invitation(edit tx, id, members.as_staff(staff), database)
  if not db.is_on_record(id) { db.names.remove(id) }
}

export mutation set_role(staff: Staff, edit _db: State, edit tx: Tx, id: Text, role: Role) {
  roles.check_at_least(staff.role, :admin)
  members.set_role(edit tx, id, role.rank(), members.as_staff(staff), database)
}

// For someone who has left. They're signed out and can't sign in, and they stay in the logs.
export mutation set_disabled(
  staff: Staff,
  edit db: State,
  edit tx: Tx,
  id: Text,
  is_disabled: Bool,
) {
  if is_disabled {
    disable(staff, edit db, edit tx, id)
  } else {
    members.enable(edit tx, id, members.as_staff(staff), database)
  }
}

// A claim in main.stet makes this the only way to disable anyone.
fn disable(staff: Staff, edit db: State, edit tx: Tx, id: Str) {
  claim if succeeds {
    every poll_id: Text {
      strikes.has_no_unexpired_yes_from(db.polls.row(poll_id), id, tx.now)
    }
  }

  members.disable(edit tx, id, members.as_staff(staff), database)
  strikes.strike_yeses(edit db, tx, id)
}
