// What a cellar master does to other people's accounts. Masters can also demote or disable each
// other. Nobody can change their own account, so a master is always left.
//
// Nothing here sets a password or an address, since whoever can do that can sign in as anyone, and
// read what's private to them. People choose their own passwords, by a link that's mailed to them.
import calls { Edit }
import server/backend { After, Staff, Tx }
import server/members { Member }
import server/password_reset
import ./access
import ./account { UserName }
import ./account_mail
import ./naming
import ./roles
import ./roles { Role }
import ./state { database, State }

// If the role went to whoever joined first, a stranger could take over a new server. If no master
// can sign in, a new ADMIN_EMAIL adds another, who can then disable the old ones.
pub fn add_first_admin() {
  members.add_admin_from_env_with(
    "ADMIN_EMAIL",
    "ADMIN_PASSWORD",
    database,
    Role.master.rank(),
    (draft, admin) => { draft.state.names.insert(admin.id, account.admin_name) },
  )
}

pub data Person {
  key id: Text,
  name: UserName,
  email: Text,
  role: Role,
  is_invited: Bool,
  is_disabled: Bool,
  may_change: Bool,
}

export query list(staff: Staff) -> List<Person> {
  claim if succeeds { staff.role >= Role.master.rank() }

  access.check_master(staff.role)
  database.members().list().items.map(member => Person {
    id: member.id,
    name: database.state().names.get(member.id) else "Unnamed",
    email: member.name,
    role: roles.with_rank(member.role),
    is_invited: member.invited,
    is_disabled: member.disabled,
    may_change: member.id != staff.id,
  })
}

// Adds a member, and mails them a link. Until they've used it, inviting them again sends a new one.
// Checking the mail settings needs a port, which a transaction can't use. So this returns `After`,
// and Invitation's `save` is the transaction.
export mutation invite(_: Staff, name: UserName, email: Text, role: Role) -> After<Invitation, ()> {
  account_mail.check_can_send()
  After(Invitation { name, email, role })
}

data Invitation { name: UserName, email: Text, role: Role }

Invitation is backend.Change {
  fn save(self, staff: Staff, edit db: State, edit tx: Tx) {
    claim if succeeds { staff.role >= Role.master.rank() }

    // An account that's already there, which always has a name, keeps its name and its role.
    claim every id: Text {
      if (old db).names.row(id) is some(name) { db.names.row(id) == name }
    }

    claim before members.set_role(_, id, _, _, _) { (old db).names.row(id) is none }

    access.check_master(staff.role)
    if tx.members.by_name(@email) is some(holder) { @check_is_repeat(db, holder) }
    member = password_reset.invite(edit tx, @email, members.as_staff(staff), database)
    if db.names.has(member.id) { return }  // They only needed a new link.

    naming.check_account_name(db, member.id, @name, taken_field: "name")
    members.set_role(edit tx, member.id, @role.rank(), members.as_staff(staff), database)
    db.names.insert(member.id, @name)
  }
}

// An address that has an account can only be invited as the same person, while they're awaited.
fn Invitation.check_is_repeat(self, db: State, holder: Member) {
  (name, role) = (account.name_of(db, holder.id), roles.with_rank(holder.role))
  is_awaited = holder.invited and not holder.disabled
  if is_awaited and role == @role and naming.read_alike(name, @name) { return }

  fail calls.invalid(
    "That address already belongs to {name}, who is a {role.title.lower_ascii()}.",
    field: "email",
  )
}

// Removes someone who hasn't accepted, which ends their link and frees their address.
export mutation withdraw(staff: Staff, edit db: State, edit tx: Tx, id: Text) {
  claim if succeeds { staff.role >= Role.master.rank() }

  access.check_master(staff.role)
  if db.batches.count_by(it => it.farm, id) > 0 {
    fail calls.invalid(
      "This farm has batches, so it can't be removed. Disable its account instead."
    )
  }

  members.withdraw_invitation(edit tx, id, members.as_staff(staff), database)
  db.names.remove(id)
}

// It's a record so that a refusal can name its field, and be shown beside that.
pub data Profile { name: UserName }

// Only the master does this, since a farm's name is how staff tell whose wheels are whose.
export mutation rename(staff: Staff, edit db: State, id: Text, change: Edit<Profile>) -> Profile {
  claim if succeeds { staff.role >= Role.master.rank() }

  access.check_master(staff.role)
  saved = db.names.get(id) else fail calls.not_found("There's no such account.")
  name = change.over(Profile { name: saved }).name
  if name != saved { naming.check_account_name(db, id, name, taken_field: none) }
  db.names.put(id, name)
  Profile { name }
}

export mutation set_role(staff: Staff, edit _db: State, edit tx: Tx, id: Text, role: Role) {
  claim if succeeds { staff.role >= Role.master.rank() }

  access.check_master(staff.role)
  is_demoted = accepted_master(tx, id) is not none and role is not :master
  members.set_role(edit tx, id, role.rank(), members.as_staff(staff), database)
  if is_demoted { disable_invited_staff(staff, edit tx) }
}

// For someone who has left. They're signed out and can't sign in, and their rows stay.
export mutation set_disabled(
  staff: Staff,
  edit _db: State,
  edit tx: Tx,
  id: Text,
  is_disabled: Bool,
) {
  claim if succeeds { staff.role >= Role.master.rank() }

  access.check_master(staff.role)
  if is_disabled {
    is_master_leaving = accepted_master(tx, id) is some(master) and not master.disabled
    members.disable(edit tx, id, members.as_staff(staff), database)
    if is_master_leaving { disable_invited_staff(staff, edit tx) }
  } else {
    members.enable(edit tx, id, members.as_staff(staff), database)
  }
}

fn accepted_master(tx: Tx, id: Str) -> Member? {
  member = try tx.members.get(id)
  if access.is_master(member.role) and not member.invited { member } else { none }
}

// Any of these could be a spare address of the master who is going. That's whoever invited them,
// since a master can also give an invitee a role.
fn disable_invited_staff(staff: Staff, edit tx: Tx) {
  for member in tx.members.list().items {
    if member.invited and access.is_staff(member.role) and not member.disabled {
      members.disable(edit tx, member.id, members.as_staff(staff), database)
    }
  }
}
