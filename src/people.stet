// What the committee does to other people's accounts. Each can change those of a lower rank, and
// chairs can also demote or disable each other. Nobody can change their own, so a chair is always
// left.
//
// Nothing here sets a password or an address, since whoever can do that can sign in as anyone, and
// read what's private to them. People choose their own passwords, by a link that's mailed to them.
import calls { Edit }
import fields
import server/backend { After, Staff, Tx }
import server/members
import server/password_reset
import ./access
import ./account
import ./account_mail
import ./names
import ./records { SiteId, UserName }
import ./roles { Role }
import ./sites
import ./state { database, State }

// If the role went to whoever joined first, a stranger could take over a new server. If no chair
// can sign in, a new ADMIN_EMAIL adds another, who can then disable the old ones.
pub fn add_first_chair() {
  members.add_admin_from_env_with(
    "ADMIN_EMAIL",
    "ADMIN_PASSWORD",
    database,
    Role.chair.rank(),
    (draft, _) => { name_new_chair(edit draft.state, draft.tx.user_id) },
  )
}

fn name_new_chair(edit db: State, id: Str) {
  var name = "The chair", number = 1
  while not names.is_free_for(db, id, name) {
    number += 1
    name = "The chair {number}"
  }

  names.give(edit db, id, name) catch _ { panic("that name shows, and is free") }
}

// The site that an observer reports for.
pub data Post { site_id: SiteId? }

pub data Person {
  key id: Text,
  name: Text,
  email: Text,
  role: Role,
  post: Post,
  site_name: Text?,
  is_invited: Bool,
  is_disabled: Bool,
  may_change: Bool,
}

pub Person is fields.Fields

export query list(staff: Staff) -> List<Person> {
  db = database.state()
  database.members().list().items.map(member => Person {
    id: member.id,
    name: account.name_of(db, member.id),
    email: member.name,
    role: roles.with_rank(member.role),
    post: Post { site_id: db.postings.get(member.id) },
    site_name: db.postings.get(member.id).map(id => sites.find(db, id).name),
    is_invited: member.invited,
    is_disabled: member.disabled,
    may_change: access.may_change_account(staff, member.id, member.role),
  })
}

// Adds an account, and mails them a link. Until they've used it, inviting them again sends a new
// one. Checking the mail settings needs a port, which a transaction can't use. So this returns
// `After`, and Invitation's `save` is the transaction.
export mutation invite(
  _: Staff,
  name: UserName,
  email: Text,
  role: Role,
  site_id: SiteId? = none,
) -> After<Invitation, ()> {
  account_mail.check_can_send()
  After(Invitation { name, email, role, site_id })
}

data Invitation { name: UserName, email: Text, role: Role, site_id: SiteId? }

Invitation is backend.Change {
  fn save(self, staff: Staff, edit db: State, edit tx: Tx) {
    if @role is not :observer { access.check_is_chair(staff) }
    member = password_reset.invite(edit tx, @email, members.as_staff(staff), database)
    members.set_role(edit tx, member.id, @role.rank(), members.as_staff(staff), database)
    names.give(edit db, member.id, @name)
    set_post(edit db, member.id, if @role is :observer { @site_id } else { none })
  }
}

export mutation post(_: Staff, edit db: State, edit tx: Tx, id: Text, change: Edit<Post>) -> Post {
  person = tx.members.get(id) else fail calls.not_found("That invitation has been withdrawn.")
  if roles.is_on_committee(person.role) {
    fail calls.invalid(
      "Committee members can read every report, so they can't be posted to a site."
    )
  }

  if person.disabled {
    fail calls.invalid("Their account has been disabled, so they can't be posted to a site.")
  }

  new_post = change.over(Post { site_id: db.postings.get(id) })
  set_post(edit db, id, new_post.site_id)
  new_post
}

fn set_post(edit db: State, user_id: Str, site_id: SiteId?) {
  if site_id is some(id) {
    _ = sites.find(db, id)
    db.postings.put(user_id, id)
  } else {
    db.postings.remove(user_id)
  }
}

// Removes someone who hasn't accepted, which ends their link and frees their address.
export mutation withdraw(staff: Staff, edit db: State, edit tx: Tx, id: Text) {
  members.withdraw_invitation(edit tx, id, members.as_staff(staff), database)
  db.names.remove(id)
  db.postings.remove(id)
}

export mutation set_role(staff: Staff, edit db: State, edit tx: Tx, id: Text, role: Role) {
  access.check_is_chair(staff)
  members.set_role(edit tx, id, role.rank(), members.as_staff(staff), database)
  if role is not :observer { db.postings.remove(id) }
}

// For someone who has left. They're signed out and lose their post, and their reports stay.
export mutation set_disabled(
  staff: Staff,
  edit db: State,
  edit tx: Tx,
  id: Text,
  is_disabled: Bool,
) {
  if is_disabled {
    members.disable(edit tx, id, members.as_staff(staff), database)
    db.postings.remove(id)
  } else {
    members.enable(edit tx, id, members.as_staff(staff), database)
  }
}
