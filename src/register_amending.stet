// Correcting a holding, and taking someone off a register.
part of register

export mutation correct(
  user: User,
  edit db: State,
  now: Now,
  meeting_id: Text,
  holder_id: Text,
  change: Edit<Shares>,
) -> Shares {
  // The register gets the number that was typed.
  claim if succeeds {
    saved_shares(old db, meeting_id, holder_id) is some(previous)
      and change.over(previous) returns typed
      and saved_shares(db, meeting_id, holder_id) == typed
  }

  // The correction reaches every question that they back at this meeting.
  claim if succeeds {
    every id: Text {
      if db.questions.row(id)?.meeting_id == meeting_id
          and db.backings.row((id, holder_id)) is not none {
        db.backing_is_verified(id, holder_id)
      }
    }
  }

  // It reaches each of their verdicts there that's still open too.
  claim if succeeds and (old db).is_valid() {
    every id: Text {
      every number in 1..=2 {
        if db.questions.row(id)?.meeting_id == meeting_id
            and db.verdicts.row((id, number, holder_id)) is not none
            and (old db).outcome(id, number, now) == some(:being_judged) {
          db.verdict_is_verified(id, number, holder_id)
        }
      }
    }
  }

  access.check_may_change_register(db, user, now, meeting_id)
  saved = access.holding(db, user, meeting_id, holder_id)
  shares = change.over(saved.shares)
  check_has_room(db, meeting_id, shares - saved.shares)
  follow_register.reweigh(edit db, user, now, meeting_id, holder_id, shares)
  holding = Holding { ..saved, shares, verified_by: user.id, verified_at: now }
  db.holdings.put((meeting_id, holder_id), Private(holder_id, holding))
  shares
}

// Takes someone off the register, along with their backings at that meeting.
export mutation remove(
  user: User,
  edit db: State,
  now: Now,
  meeting_id: Text,
  holder_id: Text,
  seen: Seen<Shares>,
) {
  // All of their backings at this meeting go, and no other backing is touched.
  claim if succeeds {
    every key: (Text, Text) {
      if key.1 == holder_id and db.questions.row(key.0)?.meeting_id == meeting_id {
        db.backings.row(key) is none
      } else {
        identical(db.backings.row(key), (old db).backings.row(key))
      }
    }
  }

  // So does their line on this register. Nothing else changes, and nothing at all if it's refused.
  claim if succeeds { db.holdings.row((meeting_id, holder_id)) is none }
  claim db.holdings.differs_only_at((old db).holdings, (meeting_id, holder_id))
  claim identical(db, State { ..old db, holdings: db.holdings, backings: db.backings })
  claim if fails { identical(db, old db) }

  // The rules would all hold if every removal were refused, so this claims when one is accepted.
  claim succeeds
    == (user.role == Role.inspector.rank()
      and (old db).holdings.row((meeting_id, user.id)) is none
      and (old db).meetings.row(meeting_id) is some(meeting)
      and now < meeting.starts_at
      and saved_shares(old db, meeting_id, holder_id) == seen.value
      and not is_relied_on(old db, meeting_id, holder_id))

  access.check_may_change_register(db, user, now, meeting_id)
  seen.check_unchanged(access.holding(db, user, meeting_id, holder_id).shares)
  if db.questions.count_by(it => it.asker, (meeting_id, holder_id)) > 0 {
    fail must_stay("They've asked a question")
  }

  // Losing a backer could end the judging of a reply early, or turn a result that's final.
  backed = db.backed_by(meeting_id, holder_id)
  if backed.any(id => db.has_reply(id)) {
    fail must_stay("They back a question that the company has replied to")
  }

  follow_register.remove_backings(edit db.backings, backed, holder_id)
  db.holdings.remove((meeting_id, holder_id))
}

// They asked one of the meeting's questions, or they back one that has a reply.
spec fn is_relied_on(db: State, meeting_id: Str, holder_id: Str) -> Bool {
  any id: Text {
    db.questions.row(id) is some(question)
      and question.meeting_id == meeting_id
      and (question.asker_id == holder_id
        or (db.backings.row((id, holder_id)) is not none and db.replies.row((id, 1)) is not none))
  }
}

fn must_stay(reason: Str) -> calls.CallError {
  calls.invalid(
    "{reason}, so they have to stay on the register. You can still correct their shares."
  )
}
