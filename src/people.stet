// What painters and owners do to other people's accounts. Each can change those of a lower rank,
// and owners can also demote or disable each other. Nobody can change their own, so an owner is
// always left.
//
// Nothing here sets a password or an address, since whoever can do that can sign in as anyone, and
// read what's private to them. People choose their own passwords, by a link that's mailed to them.
import calls
import fields
import server/backend { After, Staff, Tx }
import server/members
import server/password_reset
import ./access
import ./account
import ./account { UserName }
import ./account_mail
import ./notices
import ./roles
import ./roles { Role }
import ./state { database, State }

// If the role went to whoever joined first, a stranger could take over a new server. If no owner
// can sign in, a new ADMIN_EMAIL adds another, who can then disable the old ones.
pub fn add_first_owner() {
  members.add_admin_from_env_with(
    "ADMIN_EMAIL",
    "ADMIN_PASSWORD",
    database,
    Role.owner.rank(),
    (draft, admin) => { draft.state.names.insert(admin.id, "Shop owner") },
  )
}

pub data Person {
  key id: Text,
  name: Text,
  email: Text,
  role: Role,
  is_invited: Bool,
  is_disabled: Bool,
  may_change: Bool,
}

pub Person is fields.Fields

export query list(staff: Staff) -> List<Person> {
  database.members().list().items.map(member => Person {
    id: member.id,
    name: account.name_of(database.state(), member.id),
    email: member.name,
    role: roles.with_rank(member.role),
    is_invited: member.invited,
    is_disabled: member.disabled,
    may_change: member.role < staff.role
      or (member.role == staff.role and staff.role >= Role.owner.rank() and member.id != staff.id),
  })
}

// Adds a member, and mails them a link. Until they've used it, the same invitation sends a new one.
// Checking the mail settings needs a port, which a transaction can't use. So this returns `After`,
// and Invitation's `save` is the transaction.
export mutation invite(_: Staff, name: UserName, email: Text, role: Role) -> After<Invitation, ()> {
  account_mail.check_can_send()
  After(Invitation { name, email, role })
}

data Invitation { name: UserName, email: Text, role: Role }

Invitation is backend.Change {
  fn save(self, staff: Staff, edit db: State, edit tx: Tx) {
    // It gives no role to anyone who was here already, all of whom have names.
    claim every given in tx.members.new_roles() {
      (old tx).members.new_roles().has(given) or not (old db).names.has(given.id)
    }

    if @role is not :customer { roles.check_at_least(staff.role, :owner) }
    check_is_as_invited(db, tx, self)
    member = password_reset.invite(edit tx, @email, members.as_staff(staff), database)
    if db.names.has(member.id) { return }  // They only get a new link.
    members.set_role(edit tx, member.id, @role.rank(), members.as_staff(staff), database)
    db.names.insert(member.id, @name)
  }
}

// Another name or role probably means another person, who mustn't be given this one's signs.
fn check_is_as_invited(db: State, tx: Tx, invitation: Invitation) {
  member = tx.members.by_name(invitation.email) else return
  name = account.name_of(db, member.id)
  is_the_same = name.trim() == invitation.name.trim() and member.role == invitation.role.rank()
  if member.invited and not is_the_same {
    fail calls.invalid("That address is already invited, as {name.trim()}.", field: "email")
  }
}

// Removes someone who hasn't accepted, which ends their link and frees their address.
export mutation withdraw(staff: Staff, edit db: State, edit tx: Tx, id: Text) {
  if access.has_a_sign(db, staff, id) or db.alterations.count_by(it => it.customer, id) > 0 {
    fail calls.invalid("They have a sign or an alteration on record, so disable them instead.")
  }

  members.withdraw_invitation(edit tx, id, members.as_staff(staff), database)
  db.names.remove(id)
}

export mutation set_role(staff: Staff, edit _db: State, edit tx: Tx, id: Text, role: Role) {
  roles.check_at_least(staff.role, :owner)
  members.set_role(edit tx, id, role.rank(), members.as_staff(staff), database)
}

// For someone who has left. They're signed out and can't sign in, and their rows stay.
export mutation set_disabled(
  staff: Staff,
  edit _db: State,
  edit tx: Tx,
  id: Text,
  is_disabled: Bool,
) {
  if is_disabled {
    members.disable(edit tx, id, members.as_staff(staff), database)
  } else {
    // An email that waited for the relay all the while that they were disabled would come late.
    if tx.members.get(id)?.disabled == true { notices.drop_waiting(edit tx, id) }
    members.enable(edit tx, id, members.as_staff(staff), database)
  }
}
