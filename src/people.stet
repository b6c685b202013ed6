// What clerks and admins do to other people's accounts. Each can change those of a lower rank, and
// admins can also demote or disable each other. Nobody can change their own, so an admin is always
// left.
//
// Nothing here sets a password, or the address of an account that's in use, since whoever can do
// that can sign in as anyone. People choose their own passwords, by a link that's mailed to them.
import calls
import fields
import unicode
import server/backend { After, Staff, Tx }
import server/members
import server/password_reset
import ./account
import ./account { UserName }
import ./account_mail
import ./addresses { address_key }
import ./filing
import ./roles
import ./roles { Role }
import ./state { database, State }

// If the role went to whoever joined first, a stranger could take over a new server. If no admin
// can sign in, a new ADMIN_EMAIL adds another, who can then disable the old ones.
pub fn add_first_admin() {
  members.add_admin_from_env_with(
    "ADMIN_EMAIL",
    "ADMIN_PASSWORD",
    database,
    Role.admin.rank(),
    (draft, admin) => { draft.state.names.insert(admin.id, "Admin") },
  )
}

pub table Access | label: Str | tone: Literal {
  active         | "Active"   | "success"
  invited        | "Invited"  | "warning"
  disabled       | "Disabled" | "muted"
}

pub data Person {
  key id: Text,
  name: Text,
  email: Text,
  role: Role,
  access: Access,
  may_change: Bool,
}

pub Person is fields.Fields

pub fn access_of(member: members.Member) -> Access {
  if member.disabled { :disabled } else if member.invited { :invited } else { :active }
}

export query list(staff: Staff) -> List<Person> {
  database.members().list().items.map(member => Person {
    id: member.id,
    name: account.name_of(database.state(), member.id),
    email: member.name,
    role: roles.with_rank(member.role),
    access: access_of(member),
    may_change: member.role < staff.role
      or (member.role == staff.role and staff.role >= Role.admin.rank() and member.id != staff.id),
  })
}

// Adds someone, mails them a link, and returns their id. Until they've used it, inviting them again
// in the same role sends a new one. Checking the mail settings needs a port, which a transaction
// can't use. So this returns `After`, and Invitation's `save` is the transaction.
export mutation invite(
  _: Staff,
  name: UserName,
  email: Text,
  role: Role,
) -> After<Invitation, Text> {
  account_mail.check_can_send()
  After(Invitation { name, email, role })
}

data Invitation { name: UserName, email: Text, role: Role }

Invitation is backend.Change {
  fn save(self, staff: Staff, edit db: State, edit tx: Tx) -> Text {
    add(staff, edit db, edit tx, @name, @email, @role)
  }
}

pub fn add(
  staff: Staff,
  edit db: State,
  edit tx: Tx,
  name: UserName,
  email: Str,
  role: Role,
) -> Text {
  if role is not :employee { roles.check_is_admin(staff.role) }
  if tx.members.by_name(email) is some(earlier)
      and earlier.invited
      and earlier.role != role.rank() {
    (invitee, as_role) = (account.name_of(db, earlier.id), roles.with_rank(earlier.role))
    fail calls.invalid(
      "{invitee} is already invited as {as_role.phrase}, at that address.",
      field: "email",
    )
  }

  member = password_reset.invite(edit tx, email, members.as_staff(staff), database)

  // Renaming the earlier invitee would put two people's payments in one case.
  if db.names.get(member.id) is some(invitee)
      and unicode.name_key(invitee) != unicode.name_key(name) {
    fail calls.invalid("{invitee} has already been invited at that address.", field: "email")
  }

  members.set_role(edit tx, member.id, role.rank(), members.as_staff(staff), database)
  db.names.put(member.id, name)
  member.id
}

// Sends an invitation again, perhaps with its name or address put right. The old link stops
// working, so a mistyped address can be mended before a stranger sees the case.
export mutation reinvite(
  _: Staff,
  id: Text,
  name: UserName,
  email: Text,
) -> After<Reinvitation, ()> {
  account_mail.check_can_send()
  After(Reinvitation { id, name, email })
}

data Reinvitation { id: Text, name: UserName, email: Text }

Reinvitation is backend.Change {
  fn save(self, staff: Staff, edit db: State, edit tx: Tx) {
    member = tx.members.get(@id) else fail calls.not_found("That invitation has been withdrawn.")
    if not member.invited {
      fail calls.invalid(
        "That invitation has been used. If it wasn't by them, disable the account."
      )
    }

    if @email != member.name {
      members.set_name(edit tx, @id, @email, members.as_staff(staff), database)
      note_mending(edit db, member, @email)
    }

    _ = password_reset.invite(edit tx, @email, members.as_staff(staff), database)
    db.names.put(@id, @name)
    if db.files.has(@id) {
      filing.add_entry(
        edit db,
        edit tx,
        @id,
        :noted,
        "Sent a new invitation to {@name} at {@email}.",
        "",
      )
    }
  }
}

// The clearing house may go on reporting the old address, and an import mustn't invite it again.
fn note_mending(edit db: State, was: members.Member, email: Str) {
  address = address_key(was.name)
  if address == address_key(email) { return }

  var ids = db.mended.get(address) else Set<Text>()
  _ = ids.add(was.id)
  db.mended.put(address, ids)
}

// Removes someone who hasn't accepted, which ends their link and frees their address.
export mutation withdraw(staff: Staff, edit db: State, edit tx: Tx, id: Text) {
  if db.files.has(id) {
    fail calls.invalid("Returned payments are recorded for them, so they can't be removed.")
  }

  members.withdraw_invitation(edit tx, id, members.as_staff(staff), database)
  db.names.remove(id)
}

export mutation set_role(staff: Staff, edit _db: State, edit tx: Tx, id: Text, role: Role) {
  roles.check_is_admin(staff.role)
  members.set_role(edit tx, id, role.rank(), members.as_staff(staff), database)
}

// For someone who has left. They're signed out and can't sign in, and their rows stay.
export mutation set_disabled(
  staff: Staff,
  edit _db: State,
  edit tx: Tx,
  id: Text,
  is_disabled: Bool,
) {
  if is_disabled {
    members.disable(edit tx, id, members.as_staff(staff), database)
  } else {
    members.enable(edit tx, id, members.as_staff(staff), database)
  }
}
