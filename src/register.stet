// The register of a meeting's shareholders, which an inspector keeps until the meeting starts.
import calls { Edit, Seen }
import email { Email }
import fields
import server/backend { After, Now, Tx, User }
import server/members
import server/private_rows { Private }
import ./access
import ./account
import ./account_mail
import ./invitations
import ./register_file
import ./reweigh
import ./roles
import ./roles { Role }
import ./state { Backings, database, Holding, most_shares_in_all, State }

pub type Shares = state.Shares

// What an inspector enters for one shareholder.
pub data Entry { name: state.Name, email: Email, shares: Shares }

pub data Holder {
  key id: Text,
  name: Text,
  email: Text,
  shares: Shares,
  is_invited: Bool,  // They haven't chosen a password yet.
  verified_by: Text,
  verified_at: Moment,
}

pub Holder is fields.Fields

// Someone who has joined by themselves, and is on no register yet.
pub data Newcomer { key id: Text, name: Text, email: Text }

// `lists_me` says that the inspector is on it, and so can't change it.
pub data Register { holders: List<Holder> = [], newcomers: List<Newcomer> = [], lists_me: Bool }

export query list(user: User, meeting_id: Text) -> Register {
  access.permit(user, :keep_register)
  db = database.state()
  _ = access.meeting(db, user, meeting_id)
  var register = Register { lists_me: access.is_on_register(db, user, meeting_id) }
  for member in database.members().list().items {
    (id, name) = (member.id, account.name_of(db, member.id))
    if access.inspect_holding(db, user, meeting_id, id) is some(holding) {
      register.holders.push(Holder {
        id,
        name: holding.name else name,
        email: member.name,
        shares: holding.shares,
        is_invited: member.invited,
        verified_by: account.name_of(db, holding.verified_by),
        verified_at: holding.verified_at,
      })
    } else if is_newcomer(db, member) {
      register.newcomers.push(Newcomer { id, name, email: member.name })
    }
  }

  register
}

fn is_newcomer(db: State, member: members.Member) -> Bool {
  roles.with_rank(member.role) is :shareholder
    and not (member.invited or member.disabled or db.is_on_any_register(member.id))
}

// Puts someone on the register, and invites them if they have no account. Checking the mail
// settings needs a port, so NewHolder's `save` is the transaction.
export mutation enter(user: User, meeting_id: Text, entry: Entry) -> After<NewHolder, ()> {
  access.permit(user, :keep_register)
  account_mail.check_can_send()
  After(NewHolder { meeting_id, entry })
}

data NewHolder { meeting_id: Text, entry: Entry }

NewHolder is backend.Change {
  fn save(self, user: User, edit db: State, edit tx: Tx) {
    access.check_may_change_register(db, user, tx.now, @meeting_id)
    add_holder(edit db, edit tx, @meeting_id, @entry)
  }
}

// Enters everyone in a CSV file, or nobody if there's a mistake in it. Returns how many were new.
export mutation import_file(
  user: User,
  meeting_id: Text,
  file: calls.Upload<1_000_000>,
) -> After<NewHolders, Int> {
  access.permit(user, :keep_register)
  account_mail.check_can_send()
  After(NewHolders { meeting_id, rows: register_file.read(file.bytes) })
}

data NewHolders { meeting_id: Text, rows: List<register_file.Row> }

NewHolders is backend.Change {
  fn save(self, user: User, edit db: State, edit tx: Tx) -> Int {
    access.check_may_change_register(db, user, tx.now, @meeting_id)
    var added = 0
    for row in @rows {
      // It only adds holdings, and only to this meeting's register.
      invariant every key: (Text, Text) {
        (key.0 == @meeting_id and (old db).holdings.row(key) is none)
          or identical(db.holdings.row(key), (old db).holdings.row(key))
      }

      // It renames nobody who was on a register.
      invariant every key: (Text, Text) {
        (old db).holdings.row(key) is none
          or identical(db.names.row(key.1), (old db).names.row(key.1))
      }

      // It changes the name on no unsigned reply.
      invariant every id: Text {
        if (old db).has_unsigned_replies(id) and (old db).name_on_unsigned(id) is some(shown) {
          db.name_on_unsigned(id) == shown
        }
      }

      // So the same file can be imported again when it has grown.
      if is_entered(db, user, tx, @meeting_id, row.entry) { continue }
      add_holder(edit db, edit tx, @meeting_id, row.entry) catch calls.CallError(refusal) {
        fail register_file.refusal_at(row.line, refusal.message)
      }

      added += 1
    }

    added
  }
}

fn is_entered(db: State, user: User, tx: Tx, meeting_id: Str, entry: Entry) -> Bool {
  member = tx.members.by_name("{entry.email}") else return false
  access.inspect_holding(db, user, meeting_id, member.id)?.shares == entry.shares
}

fn add_holder(edit db: State, edit tx: Tx, meeting_id: Str, entry: Entry) {
  // The rules take the register as given, so only this would notice a slip in what's put there.
  claim if succeeds {
    any holder_id: Text {
      (old db).holdings.row((meeting_id, holder_id)) is none
        and saved_shares(db, meeting_id, holder_id) == entry.shares
    }
  }

  address = "{entry.email}"
  existing = tx.members.by_name(address)
  if existing is some(member) { check_may_be_added(db, meeting_id, member) }
  check_has_room(db, meeting_id, entry.shares)
  id = match existing {
    some(member) if not member.invited => copy member.id
    else => invitations.from_inspector(edit tx, address)
  }

  // A proof can't assume that a new account's id is new.
  if db.holdings.has((meeting_id, id)) { panic("they weren't on the register") }

  // Others see the name that the inspector has verified, and not one that the person made up. Each
  // register has its own, and the account takes the first.
  if not db.is_on_any_register(id) { db.set_name(id, entry.name) }
  holding = Holding {
    name: entry.name,
    shares: entry.shares,
    verified_by: tx.user_id,
    verified_at: tx.now,
  }

  db.holdings.put((meeting_id, id), Private(id, holding))
}

spec fn saved_shares(db: State, meeting_id: Str, holder_id: Str) -> Shares? {
  row = try db.holdings.row((meeting_id, holder_id))
  row.read(private_rows.read_as(holder_id))?.shares
}

fn check_may_be_added(db: State, meeting_id: Str, member: members.Member) {
  if member.disabled {
    fail calls.invalid("An admin has disabled {member.name}'s account.", field: "email")
  }

  if roles.with_rank(member.role) is not :shareholder {
    fail calls.invalid(
      "{member.name} helps to run the meeting, so can't take part as a shareholder.",
      field: "email",
    )
  }

  if db.holdings.has((meeting_id, member.id)) {
    fail calls.invalid(
      "{member.name} is already on the register, where you can correct their shares.",
      field: "email",
    )
  }
}

fn check_has_room(db: State, meeting_id: Str, added: Int) {
  if added > 0 and db.register_weight(meeting_id).shares > most_shares_in_all - added {
    fail calls.invalid("That would put more than a quadrillion shares on the register.")
  }
}

// An invitation lasts a week, so one may be needed after the register has closed.
export mutation invite_again(
  user: User,
  edit db: State,
  edit tx: Tx,
  meeting_id: Text,
  holder_id: Text,
) {
  _ = access.holding(db, user, meeting_id, holder_id)
  invitations.again_from_inspector(edit tx, holder_id)
}

export mutation correct(
  user: User,
  edit db: State,
  now: Now,
  meeting_id: Text,
  holder_id: Text,
  change: Edit<Shares>,
) -> Shares {
  // The register gets the number that was typed.
  claim if succeeds {
    saved_shares(old db, meeting_id, holder_id) is some(previous)
      and change.over(previous) returns typed
      and saved_shares(db, meeting_id, holder_id) == typed
  }

  // The correction reaches every question that they back at this meeting.
  claim if succeeds {
    every id: Text {
      if db.questions.row(id)?.meeting_id == meeting_id
          and db.backings.row((id, holder_id)) is not none {
        db.backing_is_verified(id, holder_id)
      }
    }
  }

  // It reaches each of their verdicts there that's still open too.
  claim if succeeds and (old db).is_valid() {
    every id: Text {
      every number in 1..=2 {
        if db.questions.row(id)?.meeting_id == meeting_id
            and db.verdicts.row((id, number, holder_id)) is not none
            and (old db).outcome(id, number, now) == some(:being_judged) {
          db.verdict_is_verified(id, number, holder_id)
        }
      }
    }
  }

  access.check_may_change_register(db, user, now, meeting_id)
  saved = access.holding(db, user, meeting_id, holder_id)
  shares = change.over(saved.shares)
  check_has_room(db, meeting_id, shares - saved.shares)
  reweigh.follow_holding(edit db, user, now, meeting_id, holder_id, shares)
  holding = Holding { ..saved, shares, verified_by: user.id, verified_at: now }
  db.holdings.put((meeting_id, holder_id), Private(holder_id, holding))
  shares
}

// Takes someone off the register, along with their backings at that meeting.
export mutation remove(
  user: User,
  edit db: State,
  now: Now,
  meeting_id: Text,
  holder_id: Text,
  seen: Seen<Shares>,
) {
  // All of their backings at this meeting go, and no other backing is touched.
  claim if succeeds {
    every key: (Text, Text) {
      if key.1 == holder_id and db.questions.row(key.0)?.meeting_id == meeting_id {
        db.backings.row(key) is none
      } else {
        identical(db.backings.row(key), (old db).backings.row(key))
      }
    }
  }

  // So does their line on this register. Nothing else changes, and nothing at all if it's refused.
  claim if succeeds { db.holdings.row((meeting_id, holder_id)) is none }
  claim db.holdings.differs_only_at((old db).holdings, (meeting_id, holder_id))
  claim identical(db, State { ..old db, holdings: db.holdings, backings: db.backings })
  claim if fails { identical(db, old db) }

  // The rules would all hold if every removal were refused, so this claims when one is accepted.
  claim succeeds
    == (user.role == Role.inspector.rank()
      and (old db).holdings.row((meeting_id, user.id)) is none
      and (old db).meetings.row(meeting_id) is some(meeting)
      and now < meeting.starts_at
      and saved_shares(old db, meeting_id, holder_id) == seen.value
      and not is_relied_on(old db, meeting_id, holder_id))

  access.check_may_change_register(db, user, now, meeting_id)
  seen.check_unchanged(access.holding(db, user, meeting_id, holder_id).shares)
  if db.questions.count_by(it => it.asker, (meeting_id, holder_id)) > 0 {
    fail must_stay("They've asked a question")
  }

  // Losing a backer could end the judging of a reply early, or turn a result that's final.
  backed = db.backed_by(meeting_id, holder_id)
  if backed.any(id => db.has_reply(id)) {
    fail must_stay("They back a question that the company has replied to")
  }

  remove_backings(edit db.backings, backed, holder_id)
  db.holdings.remove((meeting_id, holder_id))
}

// They asked one of the meeting's questions, or they back one that has a reply.
spec fn is_relied_on(db: State, meeting_id: Str, holder_id: Str) -> Bool {
  any id: Text {
    db.questions.row(id) is some(question)
      and question.meeting_id == meeting_id
      and (question.asker_id == holder_id
        or (db.backings.row((id, holder_id)) is not none and db.replies.row((id, 1)) is not none))
  }
}

fn must_stay(reason: Str) -> calls.CallError {
  calls.invalid(
    "{reason}, so they have to stay on the register. You can still correct their shares."
  )
}

fn remove_backings(edit backings: Backings, question_ids: [Text], holder_id: Str) {
  claim every key: (Text, Text) {
    if key.1 == holder_id and question_ids.has(key.0) {
      backings.row(key) is none
    } else {
      identical(backings.row(key), (old backings).row(key))
    }
  }

  for id in question_ids { backings.remove((id, holder_id)) }
}
