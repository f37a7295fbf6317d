// What managers do to other people's accounts. They can demote or disable each other, but nobody
// can change their own account, so a manager is always left.
//
// Nothing here sets a password or an address, since whoever can do that can sign in as anyone, and
// read what's private to them. People choose their own passwords, by a link that's mailed to them.
import server/backend { After, Staff, Tx }
import server/members
import server/password_reset
import ./account
import ./account_mail
import ./roles
import ./roles { Role }
import ./rows { UserName }
import ./state { database, State }

// If the role went to whoever joined first, a stranger could take over a new server. If no manager
// can sign in, a new ADMIN_EMAIL adds another, who can then disable the old ones.
pub fn add_first_manager() {
  members.add_admin_from_env_with(
    "ADMIN_EMAIL",
    "ADMIN_PASSWORD",
    database,
    Role.manager.rank(),
    (draft, manager) => {
      draft.state.names.insert(manager.id, stand_in_name(draft.state, manager.id))
    },
  )
}

// What a manager whom the settings add is called, until they give their name.
fn stand_in_name(db: State, id: Str) -> UserName {
  var name: Text = "Sales manager", number = 1
  while not account.is_name_free(db, id, name) {
    number += 1
    name = "Sales manager {number}"
  }

  UserName.of(name) else panic("it's short")
}

pub data Person {
  key id: Text,
  name: Text,
  email: Text,
  role: Role,
  is_invited: Bool,
  is_disabled: Bool,
  may_change: Bool,
}

export query list(staff: Staff) -> List<Person> {
  database.members().list().items.map(member => Person {
    id: member.id,
    name: account.name_of(database.state(), member.id),
    email: member.name,
    role: roles.with_rank(member.role),
    is_invited: member.invited,
    is_disabled: member.disabled,
    may_change: member.id != staff.id,
  })
}

// Adds a member, and mails them a link. Until they've used it, inviting them again sends a new one.
// Checking the mail settings needs a port, which a transaction can't use. So this returns `After`,
// and Invitation's `save` is the transaction.
export mutation invite(_: Staff, name: UserName, email: Text, role: Role) -> After<Invitation, ()> {
  account_mail.check_can_send()
  After(Invitation { name, email, role })
}

pub data Invitation { name: UserName, email: Text, role: Role }

Invitation is backend.Change {
  fn save(self, staff: Staff, edit db: State, edit tx: Tx) {
    member = password_reset.invite(edit tx, @email, members.as_staff(staff), database)
    members.set_role(edit tx, member.id, @role.rank(), members.as_staff(staff), database)
    account.check_may_go_by(db, member.id, @name)
    db.names.put(member.id, @name)
    db.inviters.put(member.id, tx.user_id)
  }
}

export mutation withdraw(staff: Staff, edit db: State, edit tx: Tx, id: Text) {
  remove_invitee(staff, edit db, edit tx, id)
}

// Removes someone who hasn't accepted, which ends their link and frees their address.
fn remove_invitee(staff: Staff, edit db: State, edit tx: Tx, id: Str) {
  members.withdraw_invitation(edit tx, id, members.as_staff(staff), database)
  db.names.remove(id)
  db.inviters.remove(id)
}

// Returns the invitations that this withdrew. They go first, while their sender is still a manager.
export mutation set_role(
  staff: Staff,
  edit db: State,
  edit tx: Tx,
  id: Text,
  role: Role,
) -> List<Invitation> {
  withdrawn = if role is :rep { withdraw_sent_by(staff, edit db, edit tx, id) } else { [] }
  members.set_role(edit tx, id, role.rank(), members.as_staff(staff), database)
  withdrawn
}

// For someone who has left. They're signed out and can't sign in, and their rows stay. Returns the
// invitations that this withdrew.
export mutation set_disabled(
  staff: Staff,
  edit db: State,
  edit tx: Tx,
  id: Text,
  is_disabled: Bool,
) -> List<Invitation> {
  if not is_disabled {
    members.enable(edit tx, id, members.as_staff(staff), database)
    return []
  }

  members.disable(edit tx, id, members.as_staff(staff), database)
  withdraw_sent_by(staff, edit db, edit tx, id)
}

// An older book's invitations may be from any manager, so they go too. A rep has sent none, and nor
// has someone who is only invited.
fn withdraw_sent_by(staff: Staff, edit db: State, edit tx: Tx, id: Text) -> List<Invitation> {
  leaver = tx.members.get(id) else return []
  if roles.with_rank(leaver.role) is :rep or leaver.invited { return [] }

  var withdrawn = List<Invitation>()
  for member in tx.members.list().items {
    if not member.invited or (db.inviters.get(member.id) else id) != id { continue }
    withdrawn.push(Invitation {
      name: account.name_of(db, member.id),
      email: member.name,
      role: roles.with_rank(member.role),
    })

    remove_invitee(staff, edit db, edit tx, member.id)
  }

  withdrawn
}
