// Carries a corrected holding into what its shareholder has already done.
import server/backend { User }
import server/private_rows { Private }
import ./access
import ./state { Backing, Backings, Finding, Shares, State, Verdict, Verdicts }

// A result that's final stays as it was, so this leaves the verdicts behind one alone.
pub fn follow_holding(
  edit db: State,
  inspector: User,
  now: Moment,
  meeting_id: Str,
  holder_id: Str,
  shares: Shares,
) {
  backed = db.backed_by(meeting_id, holder_id)
  keys = backed.map(id => (id, db.latest_reply(id), Text(holder_id)))
  open = keys.filter(key => db.outcome(key.0, key.1, now) == some(:being_judged))
  reweigh_verdicts(edit db.verdicts, open, inspector, shares)
  reweigh_backings(edit db.backings, backed, holder_id, shares)
}

fn reweigh_verdicts(
  edit verdicts: Verdicts,
  keys: List<(Text, Int, Text)>,
  inspector: User,
  shares: Shares,
) {
  // Every verdict says what it did, and only these are touched.
  claim every key: (Text, Int, Text) {
    what_it_says(verdicts.row(key)) == what_it_says((old verdicts).row(key))
      and (keys.has(key) or identical(verdicts.row(key), (old verdicts).row(key)))
  }

  for key in keys {
    _ = verdicts.update(key, row => access.reweigh_verdict(inspector, edit row, shares))
  }
}

spec fn what_it_says(row: Private<Verdict>?) -> Finding? {
  stored = try row
  stored.read(private_rows.read_as(stored.owner))?.finding
}

fn reweigh_backings(
  edit backings: Backings,
  question_ids: List<Text>,
  holder_id: Str,
  shares: Shares,
) {
  // These get the new weight, and no other backing changes or is added.
  claim every key: (Text, Text) {
    if key.1 == holder_id and question_ids.has(key.0) and (old backings).row(key) is not none {
      identical(backings.row(key), some(Private(holder_id, Backing { shares })))
    } else {
      identical(backings.row(key), (old backings).row(key))
    }
  }

  for id in question_ids {
    _ = backings.update((id, holder_id), row => { row = Private(holder_id, Backing { shares }) })
  }
}
