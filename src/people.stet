// What cooks do to other people's accounts. Each can change those of a lower rank, and head cooks
// can also demote or disable each other. Nobody can change their own, so one is always left.
//
// Nothing here sets a password or an address, since whoever can do that can sign in as anyone, and
// read what's private to them. People choose their own passwords, by a link that's mailed to them.
import calls
import fields
import server/backend { After, Staff, Tx }
import server/members
import server/password_reset
import ../share/roles { Role }
import ./access
import ./account
import ./account_mail
import ./naming { UserName }
import ./state { database, SavedInvitation, State }

// If the role went to whoever came first, a stranger could take over a new server. If no head
// cook can sign in, a new ADMIN_EMAIL adds another, who can then disable the old ones.
pub fn add_first_admin() {
  members.add_admin_from_env_with(
    "ADMIN_EMAIL",
    "ADMIN_PASSWORD",
    database,
    Role.head_cook.rank,
    (draft, admin) => {
      account.set_name(edit draft.state, admin.id, "Head cook") catch _ { panic("it's legible") }
    },
  )
}

pub data Person {
  key id: Text,
  name: Text,
  email: Text,
  role: Role,
  is_invited: Bool,
  is_disabled: Bool,
  may_change: Bool,
}

pub Person is fields.Fields

export query list(staff: Staff) -> List<Person> {
  database.members().list().items.map(member => Person {
    id: member.id,
    name: account.name_of(database.state(), member.id),
    email: member.name,
    role: roles.with_rank(member.role),
    is_invited: member.invited,
    is_disabled: member.disabled,
    may_change: member.role < staff.role
      or (member.role == staff.role
        and staff.role >= Role.head_cook.rank
        and member.id != staff.id),
  })
}

// Adds a member, and mails them a link. Until they've used it, inviting them again sends a new one.
// Checking the mail settings needs a port, which a transaction can't use. So this returns `After`,
// and Invitation's `save` is the transaction.
export mutation invite(_: Staff, name: UserName, email: Text, role: Role) -> After<Invitation, ()> {
  account_mail.check_can_send()
  After(Invitation { name, email, role })
}

data Invitation { name: UserName, email: Text, role: Role }

Invitation is backend.Change {
  fn save(self, staff: Staff, edit db: State, edit tx: Tx) {
    claim if succeeds { @role is :taster or staff.role >= Role.head_cook.rank }
    claim before members.set_role(_, _, rank, _, _) { rank == @role.rank }

    // Sending an invitation never lowers anyone's role.
    claim before members.set_role(_, id, rank, _, _) {
      last password_reset.invite returned invitee and invitee.id == id and invitee.role <= rank
    }

    if @role is not :taster { access.check_head_cook(staff) }

    // A lower role is refused last. It's `invite` that finds who has this address, and a refusal of
    // the address or the name goes ahead of that one. Failing undoes both steps, and sends no mail.
    member = password_reset.invite(edit tx, @email, members.as_staff(staff), database)
    account.set_name(edit db, member.id, @name)
    if @role.rank < member.role {
      held = roles.with_rank(member.role).label.lower_ascii()
      fail calls.invalid(
        "They're already invited as a {held}. Choose that role, or change it in the list first.",
        field: "role",
      )
    }

    give_role(staff, edit db, edit tx, member.id, @role)
  }
}

// Whoever chooses the role of someone who hasn't accepted yet takes over their invitation.
fn give_role(staff: Staff, edit db: State, edit tx: Tx, id: Str, role: Role) {
  members.set_role(edit tx, id, role.rank, members.as_staff(staff), database)
  if tx.members.get(id)?.invited == true {
    db.invitations.put(id, SavedInvitation { owner_id: tx.user_id })
  }
}

// Makes a newcomer a taster. Anyone else keeps their role, since the screen may be out of date.
export mutation let_in(staff: Staff, edit db: State, edit tx: Tx, id: Text) {
  claim before members.set_role(_, changed_id, rank, _, _) {
    changed_id == id and rank == Role.taster.rank
  }

  member = tx.members.get(id) else fail calls.not_found("That account no longer exists.")
  if roles.with_rank(member.role) is :newcomer { give_role(staff, edit db, edit tx, id, :taster) }
}

// Removes someone who hasn't accepted, which ends their link and frees their address.
export mutation withdraw(staff: Staff, edit db: State, edit tx: Tx, id: Text) {
  claim if succeeds { db.names.row(id) is none }

  end_invitation(staff, edit db, edit tx, id)
}

fn end_invitation(staff: Staff, edit db: State, edit tx: Tx, id: Str) {
  members.withdraw_invitation(edit tx, id, members.as_staff(staff), database)
  db.names.remove(id)
  db.invitations.remove(id)
}

// Ends the invitations that their owners could no longer send, and returns how many there were.
fn end_lapsed_invitations(staff: Staff, edit db: State, edit tx: Tx) -> Int {
  claim if succeeds {
    every id: Text {
      if (old db).invitations.row(id) is some(was) and not was.stands(id, (old tx).members) {
        db.invitations.row(id) is none
      } else {
        db.invitations.row(id) == (old db).invitations.row(id)
      }
    }
  }

  // Ending an invitation removes a name, and every change has to prove that the names it sets are
  // legible. This claim and its invariant tell that proof that the loop sets none.
  claim every id: Text {
    db.names.row(id) is none or db.names.row(id) == (old db).names.row(id)
  }

  claim before members.withdraw_invitation(_, id, _, _) {
    (old db).invitations.row(id) is some(was) and not was.stands(id, (old tx).members)
  }

  lapsed = db.invitations.all()
    .to_list()
    .filter(((id, invitation)) => not invitation.stands(id, tx.members))
  for at, (id, _) in lapsed {
    invariant every other: Text {
      db.invitations.row(other)
        == if lapsed[..at].any(it => it.0 == other) {
          none
        } else {
          (old db).invitations.row(other)
        }
    }

    invariant every other: Text {
      db.names.row(other) is none or db.names.row(other) == (old db).names.row(other)
    }

    end_invitation(staff, edit db, edit tx, id)
  }

  lapsed.size
}

// This and the next return how many invitations they ended.
export mutation set_role(staff: Staff, edit db: State, edit tx: Tx, id: Text, role: Role) -> Int {
  claim if succeeds { staff.role >= Role.head_cook.rank }
  claim before members.set_role(_, changed_id, rank, _, _) {
    changed_id == id and rank == role.rank
  }

  access.check_head_cook(staff)
  give_role(staff, edit db, edit tx, id, role)
  end_lapsed_invitations(staff, edit db, edit tx)
}

// For someone who has left. They're signed out and can't sign in, and their rows stay.
export mutation set_disabled(
  staff: Staff,
  edit db: State,
  edit tx: Tx,
  id: Text,
  is_disabled: Bool,
) -> Int {
  if is_disabled {
    members.disable(edit tx, id, members.as_staff(staff), database)
  } else {
    members.enable(edit tx, id, members.as_staff(staff), database)
  }

  end_lapsed_invitations(staff, edit db, edit tx)
}
