// What dispatchers and admins do to other people's accounts. Each can change those of a lower rank,
// and admins can also demote or disable each other. Nobody can change their own, so an admin is
// always left. Only an admin can enable one.
//
// Nothing here sets a password or an address, since whoever can do that can sign in as anyone, and
// read what's private to them. People choose their own passwords, by a link that's mailed to them.
import calls
import server/backend { After, Staff, Tx }
import server/members
import server/password_reset
import ./access
import ./account
import ./account { UserName }
import ./account_mail
import ./roles
import ./roles { Role }
import ./state { database, State }

// If the role went to whoever joined first, a stranger could take over a new server. If no admin
// can sign in, a new ADMIN_EMAIL adds another, who can then disable the old ones.
pub fn add_first_admin() {
  members.add_admin_from_env_with(
    "ADMIN_EMAIL",
    "ADMIN_PASSWORD",
    database,
    Role.admin.rank(),
    (draft, admin) => { account.name_newcomer(edit draft.state, admin.id, "Admin") },
  )
}

pub data Person {
  key id: Text,
  name: Text,
  email: Text,
  role: Role,
  is_invited: Bool,
  is_disabled: Bool,
  may_change: Bool,
}

export query list(staff: Staff) -> List<Person> {
  may_enable = access.is_permitted(staff.role, :enable_accounts)
  database.members().list().items.map(member => Person {
    id: member.id,
    name: account.name_of(database.state(), member.id),
    email: member.name,
    role: roles.with_rank(member.role),
    is_invited: member.invited,
    is_disabled: member.disabled,
    may_change: has_charge_of(staff, member) and (may_enable or not member.disabled),
  })
}

fn has_charge_of(staff: Staff, member: members.Member) -> Bool {
  member.role < staff.role
    or (member.role == staff.role and staff.role >= Role.admin.rank() and member.id != staff.id)
}

// Adds a member, and mails them a link. Until they've used it, inviting them again sends a new one.
// Checking the mail settings needs a port, which a transaction can't use. So this returns `After`,
// and Invitation's `save` is the transaction.
export mutation invite(_: Staff, name: UserName, email: Text, role: Role) -> After<Invitation, ()> {
  account_mail.check_can_send()
  After(Invitation { name, email, role })
}

data Invitation { name: UserName, email: Text, role: Role }

Invitation is backend.Change {
  fn save(self, staff: Staff, edit db: State, edit tx: Tx) {
    if @role is not :driver { access.permit(staff.role, :give_roles) }
    member = password_reset.invite(edit tx, @email, members.as_staff(staff), database)
    members.set_role(edit tx, member.id, @role.rank(), members.as_staff(staff), database)
    account.name_newcomer(edit db, member.id, @name)
  }
}

// Removes someone who hasn't accepted, which ends their link and frees their address.
export mutation withdraw(staff: Staff, edit db: State, edit tx: Tx, id: Text) {
  // Inviting the address afresh would be as good as enabling it.
  if tx.members.get(id)?.disabled == true { access.permit(staff.role, :enable_accounts) }
  members.withdraw_invitation(edit tx, id, members.as_staff(staff), database)
  account.name_newcomer(edit db, id, none)
}

// Makes a driver of someone who has joined by themselves. Two dispatchers may both do so, but a
// list that's out of date mustn't undo a promotion.
export mutation let_in(staff: Staff, edit _db: State, edit tx: Tx, id: Text) {
  member = tx.members.get(id) else fail calls.not_found("That account no longer exists.")
  if roles.with_rank(member.role) is :waiting {
    members.set_role(edit tx, id, Role.driver.rank(), members.as_staff(staff), database)
  }
}

export mutation set_role(staff: Staff, edit _db: State, edit tx: Tx, id: Text, role: Role) {
  access.permit(staff.role, :give_roles)
  members.set_role(edit tx, id, role.rank(), members.as_staff(staff), database)
}

// For someone who has left. They're signed out and can't sign in, and their reviews still count.
export mutation set_disabled(
  staff: Staff,
  edit _db: State,
  edit tx: Tx,
  id: Text,
  is_disabled: Bool,
) {
  claim if staff.role != Role.admin.rank() { members.enable never called }

  if is_disabled {
    members.disable(edit tx, id, members.as_staff(staff), database)
  } else {
    access.permit(staff.role, :enable_accounts)
    members.enable(edit tx, id, members.as_staff(staff), database)
  }
}
