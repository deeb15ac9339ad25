// Putting shareholders on a register, by hand or from a file.
part of register

// Puts someone on the register, and invites them if they have no account. Checking the mail
// settings needs a port, so NewHolder's `save` is the transaction.
export mutation enter(user: User, meeting_id: Text, entry: Entry) -> After<NewHolder, ()> {
  access.permit(user, :keep_register)
  account_mail.check_can_send()
  After(NewHolder { meeting_id, entry })
}

data NewHolder { meeting_id: Text, entry: Entry }

NewHolder is backend.Change {
  fn save(self, user: User, edit db: State, edit tx: Tx) {
    access.check_may_change_register(db, user, tx.now, @meeting_id)
    add_holder(edit db, edit tx, @meeting_id, @entry)
  }
}

// Enters everyone in a CSV file, or nobody if there's a mistake in it. Returns how many were new.
export mutation import_file(
  user: User,
  meeting_id: Text,
  file: calls.Upload<1_000_000>,
) -> After<NewHolders, Int> {
  access.permit(user, :keep_register)
  account_mail.check_can_send()
  After(NewHolders { meeting_id, rows: register_file.read(file.bytes) })
}

data NewHolders { meeting_id: Text, rows: List<register_file.Row> }

NewHolders is backend.Change {
  fn save(self, user: User, edit db: State, edit tx: Tx) -> Int {
    access.check_may_change_register(db, user, tx.now, @meeting_id)
    var added = 0
    for row in @rows {
      // It only adds holdings, and only to this meeting's register.
      invariant every key: (Text, Text) {
        (key.0 == @meeting_id and (old db).holdings.row(key) is none)
          or identical(db.holdings.row(key), (old db).holdings.row(key))
      }

      // It renames nobody who was on a register.
      invariant every key: (Text, Text) {
        (old db).holdings.row(key) is none
          or identical(db.names.row(key.1), (old db).names.row(key.1))
      }

      // It changes the name on no unsigned reply.
      invariant every id: Text {
        if (old db).has_unsigned_replies(id) and (old db).name_on_unsigned(id) is some(shown) {
          db.name_on_unsigned(id) == shown
        }
      }

      // So the same file can be imported again when it has grown.
      if is_entered(db, user, tx, @meeting_id, row.entry) { continue }
      add_holder(edit db, edit tx, @meeting_id, row.entry) catch calls.CallError(refusal) {
        fail register_file.refusal_at(row.line, refusal.message)
      }

      added += 1
    }

    added
  }
}

fn is_entered(db: State, user: User, tx: Tx, meeting_id: Str, entry: Entry) -> Bool {
  member = tx.members.by_name("{entry.email}") else return false
  access.inspect_holding(db, user, meeting_id, member.id)?.shares == entry.shares
}

fn add_holder(edit db: State, edit tx: Tx, meeting_id: Str, entry: Entry) {
  // The rules take the register as given, so only this would notice a slip in what's put there.
  claim if succeeds {
    any holder_id: Text {
      (old db).holdings.row((meeting_id, holder_id)) is none
        and saved_shares(db, meeting_id, holder_id) == entry.shares
    }
  }

  address = "{entry.email}"
  existing = tx.members.by_name(address)
  if existing is some(member) { check_may_be_added(db, meeting_id, member) }
  check_has_room(db, meeting_id, entry.shares)
  id = match existing {
    some(member) if not member.invited => copy member.id
    else => invitations.from_inspector(edit tx, address)
  }

  // A proof can't assume that a new account's id is new.
  if db.holdings.has((meeting_id, id)) { panic("they weren't on the register") }

  // Others see the name that the inspector has verified, and not one that the person made up. Each
  // register has its own, and the account takes the first.
  if not db.is_on_any_register(id) { db.set_name(id, entry.name) }
  holding = Holding {
    name: entry.name,
    shares: entry.shares,
    verified_by: tx.user_id,
    verified_at: tx.now,
  }

  db.holdings.put((meeting_id, id), Private(id, holding))
}

fn check_may_be_added(db: State, meeting_id: Str, member: members.Member) {
  if member.disabled {
    fail calls.invalid("An admin has disabled {member.name}'s account.", field: "email")
  }

  if roles.with_rank(member.role) is not :shareholder {
    fail calls.invalid(
      "{member.name} helps to run the meeting, so can't take part as a shareholder.",
      field: "email",
    )
  }

  if db.holdings.has((meeting_id, member.id)) {
    fail calls.invalid(
      "{member.name} is already on the register, where you can correct their shares.",
      field: "email",
    )
  }
}
