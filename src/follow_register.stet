// Carries a change to the register into what that shareholder has already done.
import server/backend { User }
import server/private_rows { Private }
import ./access
import ./state { Backing, Backings, Finding, Shares, State, Verdict, Verdicts }

// ## A correction

// A result that's final stays as it was, so this leaves the verdicts behind one alone.
pub fn reweigh(
  edit db: State,
  inspector: User,
  now: Moment,
  meeting_id: Str,
  holder_id: Str,
  shares: Shares,
) {
  // It reaches each of their verdicts at this meeting that's still open, and no other verdict.
  claim if succeeds {
    every key: (Text, Int, Text) {
      if key.2 == holder_id
          and (old db).questions.row(key.0)?.meeting_id == meeting_id
          and (old db).backings.row((key.0, key.2)) is not none
          and (key.1 == 1 or key.1 == 2)
          and (old db).outcome(key.0, key.1, now) == some(:being_judged) {
        if db.verdicts.row(key) is some(row) {
          row.read(private_rows.read_as(row.owner))?.shares == shares
        }
      } else {
        identical(db.verdicts.row(key), (old db).verdicts.row(key))
      }
    }
  }

  backed = db.backed_by(meeting_id, holder_id)
  keys = backed.map(id => (id, db.latest_reply(id), Text(holder_id)))
  open = keys.filter(key => db.outcome(key.0, key.1, now) == some(:being_judged))
  reweigh_verdicts(edit db.verdicts, open, inspector, shares)
  reweigh_backings(edit db.backings, backed, holder_id, shares)
}

fn reweigh_verdicts(
  edit verdicts: Verdicts,
  keys: List<(Text, Int, Text)>,
  inspector: User,
  shares: Shares,
) {
  // These get the new weight.
  claim if succeeds {
    every key in keys {
      if verdicts.row(key) is some(row) {
        row.read(private_rows.read_as(row.owner))?.shares == shares
      }
    }
  }

  // Every verdict says what it did and stays its judge's, and only these are touched.
  claim every key: (Text, Int, Text) {
    what_it_says(verdicts.row(key)) == what_it_says((old verdicts).row(key))
      and verdicts.row(key)?.owner == (old verdicts).row(key)?.owner
      and (keys.has(key) or identical(verdicts.row(key), (old verdicts).row(key)))
  }

  for key in keys {
    _ = verdicts.update(key, row => access.reweigh_verdict(inspector, edit row, shares))
  }
}

spec fn what_it_says(row: Private<Verdict>?) -> Finding? {
  stored = try row
  stored.read(private_rows.read_as(stored.owner))?.finding
}

fn reweigh_backings(
  edit backings: Backings,
  question_ids: List<Text>,
  holder_id: Str,
  shares: Shares,
) {
  // These get the new weight, and no other backing changes or is added.
  claim every key: (Text, Text) {
    if key.1 == holder_id and question_ids.has(key.0) and (old backings).row(key) is not none {
      identical(backings.row(key), some(Private(holder_id, Backing { shares })))
    } else {
      identical(backings.row(key), (old backings).row(key))
    }
  }

  for id in question_ids {
    _ = backings.update((id, holder_id), row => { row = Private(holder_id, Backing { shares }) })
  }
}

// ## A removal

pub fn remove_backings(edit backings: Backings, question_ids: [Text], holder_id: Str) {
  claim every key: (Text, Text) {
    if key.1 == holder_id and question_ids.has(key.0) {
      backings.row(key) is none
    } else {
      identical(backings.row(key), (old backings).row(key))
    }
  }

  for id in question_ids { backings.remove((id, holder_id)) }
}
