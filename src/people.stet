// What a lead does to other people's accounts. Leads can demote or disable each other, but nobody
// can change their own account, so a lead is always left.
//
// Nothing here sets a password or an address, since whoever can do that can sign in as anyone, and
// read what's private to them. People choose their own passwords, by a link that's mailed to them.
import calls
import server/backend { After, Staff, Tx }
import server/members
import server/password_reset
import ../share/plan { Channel }
import ./account
import ./account { UserName }
import ./account_mail
import ./roles
import ./roles { Role }
import ./state { database, State }

// If the role went to whoever joined first, a stranger could take over a new server. If no lead
// can sign in, a new ADMIN_EMAIL adds another, who can then disable the old ones.
pub fn add_first_lead() {
  members.add_admin_from_env_with(
    "ADMIN_EMAIL",
    "ADMIN_PASSWORD",
    database,
    Role.lead.rank(),
    (draft, lead) => { draft.state.names.insert(lead.id, "Lead") },
  )
}

pub data Person {
  key id: Text,
  name: Text,
  email: Text,
  role: Role,
  channels: List<Channel>,
  is_invited: Bool,
  has_ended_invitation: Bool,
  is_disabled: Bool,
  may_change: Bool,
}

export query list(staff: Staff) -> List<Person> {
  database.members().list().items.map(member => Person {
    id: member.id,
    name: account.name_of(database.state(), member.id),
    email: member.name,
    role: roles.with_rank(member.role),
    channels: database.state().channels_of(member.id),
    is_invited: member.invited,
    has_ended_invitation: database.state().has_ended_invitation(member.id),
    is_disabled: member.disabled,
    may_change: member.id != staff.id,
  })
}

// Adds a member, and mails them a link. Until they've used it, inviting them again sends a new one.
// Checking the mail settings needs a port, which a transaction can't use. So this returns `After`,
// and Invitation's `save` is the transaction.
export mutation invite(_: Staff, name: UserName, email: Text, role: Role) -> After<Invitation, ()> {
  account_mail.check_can_send()
  After(Invitation { name, email, role })
}

data Invitation { name: UserName, email: Text, role: Role }

Invitation is backend.Change {
  fn save(self, staff: Staff, edit db: State, edit tx: Tx) {
    member = password_reset.invite(edit tx, @email, members.as_staff(staff), database)
    members.set_role(edit tx, member.id, @role.rank(), members.as_staff(staff), database)
    db.names.put(member.id, @name)
    db.invitations.put(member.id, :sent_by(tx.user_id))
  }
}

// Removes someone who hasn't accepted, which ends their link and frees their address.
export mutation withdraw(staff: Staff, edit db: State, edit tx: Tx, id: Text) {
  members.withdraw_invitation(edit tx, id, members.as_staff(staff), database)
  if db.has_posts(id) {
    fail calls.invalid("They've been given posts. Hand those over to another editor first.")
  }

  db.names.remove(id)
  db.channels.remove(id)
  db.invitations.remove(id)
}

export mutation set_role(staff: Staff, edit db: State, edit tx: Tx, id: Text, role: Role) {
  members.set_role(edit tx, id, role.rank(), members.as_staff(staff), database)
  if role is not :lead { end_invitations_from(staff, edit db, edit tx, id) }
}

export mutation set_channel(
  _: Staff,
  edit db: State,
  edit tx: Tx,
  id: Text,
  channel: Channel,
  is_given: Bool,
) {
  if not db.names.has(id) { fail calls.not_found("They're no longer on the team.") }
  if tx.members.get(id)?.disabled == true {
    fail calls.invalid("They've been disabled. Enable them first.")
  }

  had = db.channels_of(id)
  db.channels.put(id, Channel.all.filter(it => if it == channel { is_given } else { had.has(it) }))
}

// For someone who has left. They're signed out and lose their channels, and their posts stay.
export mutation set_disabled(
  staff: Staff,
  edit db: State,
  edit tx: Tx,
  id: Text,
  is_disabled: Bool,
) {
  if is_disabled {
    members.disable(edit tx, id, members.as_staff(staff), database)
    db.channels.remove(id)
    end_invitations_from(staff, edit db, edit tx, id)
  } else {
    members.enable(edit tx, id, members.as_staff(staff), database)
  }
}

// Otherwise a lead could get back in by inviting a second address of their own. The invitees stay
// on the team's list, since they may have been handed posts.
fn end_invitations_from(staff: Staff, edit db: State, edit tx: Tx, lead_id: Text) {
  for id in db.invitations.all().keys() {
    if db.invitations.get(id) != :sent_by(lead_id) { continue }
    db.invitations.put(id, :ended)
    members.end_sessions(edit tx, id, members.as_staff(staff), database)  // This ends their link.
  }
}
