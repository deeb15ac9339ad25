// The rules that every change has to keep, in sections. rules.stet has the test of each.
//
// Each is checked at every save. One with a `proved require` right under it is proved too, so no
// mutation can break it, and the others say "Only checked". A proof that begins with
// `if before.is_valid()` needs the rows to fit together, as `State.invariants` shows that they do.
part of state

fn account_rules(before: State, after: State, edit tx: Tx) {
  // Only checked.
  tx.guard_rule(
    "only an inspector or an admin sets someone else's name",
    names_are_own(before, after, tx),
  )

  kept_holders_keep_their_names = tx.keeps_rule(
    "the account of someone on a register isn't renamed",
    holders_keep_their_names(before, after),
  )
  proved require kept_holders_keep_their_names

  // Only checked.
  tx.guard_rule(
    "an invitation is renewed for someone on a register, once in ten minutes",
    renewals_are_spaced(before, after, tx),
  )
}

fn meeting_rules(before: State, after: State, edit tx: Tx) {
  kept_organizers_set_up = tx.keeps_rule(
    "only an inspector or an admin sets up a meeting",
    organizers_set_up(before, after, tx),
  )
  proved require kept_organizers_set_up

  kept_past_starts_stay = tx.keeps_rule(
    "once a meeting has started, its start isn't moved",
    past_starts_stay(before, after, tx),
  )
  proved require kept_past_starts_stay

  kept_meetings_stay = tx.keeps_rule("no meeting is deleted", meetings_stay(before, after))
  proved require kept_meetings_stay
}

fn register_rules(before: State, after: State, edit tx: Tx) {
  kept_register_is_kept_in_time = tx.keeps_rule(
    "only an inspector changes a register, and only before its meeting",
    register_is_kept_in_time(before, after, tx),
  )
  proved require kept_register_is_kept_in_time

  kept_register_is_kept_by_others = tx.keeps_rule(
    "nobody changes a register that they're on",
    register_is_kept_by_others(before, after, tx),
  )
  proved require kept_register_is_kept_by_others

  // Only checked.
  tx.guard_rule(
    "a register has no more shares than can be added up",
    registers_stay_countable(before, after),
  )

  // The harm that these rules are there to stop.
  if not tx.skips_proof {
    proved require if before.is_valid() { backers_cannot_tip_a_tally(before, after, tx) }
  }
}

fn question_rules(before: State, after: State, edit tx: Tx) {
  kept_shareholders_ask_in_time = tx.keeps_rule(
    "only a shareholder asks, in their own name and in time",
    shareholders_ask_in_time(before, after, tx),
  )
  proved require kept_shareholders_ask_in_time

  kept_askers_stay_within_limit =
    tx.keeps_rule("no shareholder fills the board", askers_stay_within_limit(before, after))
  proved require kept_askers_stay_within_limit

  kept_backed_questions_stay = tx.keeps_rule(
    "only its asker changes a question, and only until others rely on it",
    backed_questions_stay(before, after, tx),
  )
  proved require kept_backed_questions_stay

  kept_questions_stay_in_place = tx.keeps_rule(
    "a question keeps its meeting and its time of asking",
    questions_stay_in_place(before, after),
  )
  proved require kept_questions_stay_in_place

  kept_wordings_get_their_time = tx.keeps_rule(
    "each wording gets its meeting's time to back",
    wordings_get_their_time(before, after, tx),
  )
  proved require kept_wordings_get_their_time

  // The harm that these rules are there to stop.
  if not tx.skips_proof {
    proved require if before.is_valid() { backed_wordings_stay(before, after) }
  }
}

fn backing_rules(before: State, after: State, edit tx: Tx) {
  kept_shareholders_back = tx.keeps_rule(
    "only a shareholder backs a question, in their own name",
    shareholders_back(before, after, tx),
  )
  proved require kept_shareholders_back

  kept_backers_stay_after_reply = tx.keeps_rule(
    "a question's backers don't change once it has a reply",
    backers_stay_after_reply(before, after),
  )
  proved require kept_backers_stay_after_reply

  backings_have_questions = backings_keep_their_question(before, after)
  tx.guard_rule("no backing is left without its question", backings_have_questions)
  if not tx.skips_proof {
    proved require if before.is_valid() { backings_have_questions }
  }

  // The harm that these rules are there to stop.
  if not tx.skips_proof {
    proved require if before.is_valid() { backers_keep_their_say(before, after, tx) }
  }
}

fn reply_rules(before: State, after: State, edit tx: Tx) {
  kept_secretary_replies_once = tx.keeps_rule(
    "only the secretary replies, and a reply is never changed",
    secretary_replies_once(before, after, tx),
  )
  proved require kept_secretary_replies_once

  kept_replies_are_signed =
    tx.keeps_rule("a reply is published under its author's name", replies_are_signed(before, after))
  proved require kept_replies_are_signed

  kept_unsigned_replies_keep_their_names = tx.keeps_rule(
    "an unsigned reply keeps the name that it shows",
    unsigned_replies_keep_their_names(before, after),
  )
  proved require kept_unsigned_replies_keep_their_names

  kept_replies_come_in_turn = tx.keeps_rule(
    "only a reply that has failed gets one more",
    replies_come_in_turn(before, after, tx),
  )
  proved require kept_replies_come_in_turn

  kept_first_replies_wait =
    tx.keeps_rule("a first reply waits for the time to back", first_replies_wait(before, after, tx))
  proved require kept_first_replies_wait

  kept_replies_get_their_time = tx.keeps_rule(
    "a reply is judged for as long as its meeting says",
    replies_get_their_time(before, after, tx),
  )
  proved require kept_replies_get_their_time

  new_replies_are_open = replies_start_afresh(before, after, tx)
  tx.guard_rule("a new reply is open for judging, and has no verdicts yet", new_replies_are_open)
  if not tx.skips_proof {
    proved require if before.is_valid() { new_replies_are_open }
  }

  // The harms that these rules are there to stop.
  if not tx.skips_proof {
    proved require if before.is_valid() { replies_read_the_same(before, after) }
    proved require if before.is_valid() { backing_is_not_cut_short(before, after, tx) }
  }
}

fn verdict_rules(before: State, after: State, edit tx: Tx) {
  kept_backers_judge = tx.keeps_rule(
    "only a question's backers judge, each for themselves",
    backers_judge(before, after, tx),
  )
  proved require kept_backers_judge

  kept_verdicts_come_in_time = tx.keeps_rule(
    "no verdict changes once judging is over",
    verdicts_come_in_time(before, after, tx),
  )
  proved require kept_verdicts_come_in_time

  changed_verdicts_match = verdicts_match_register(before, after)
  corrections_reach_verdicts = verdicts_follow_register(before, after, tx)
  tx.guard_rule(
    "a verdict weighs what the register says, until judging is over",
    changed_verdicts_match and corrections_reach_verdicts,
  )
  if not tx.skips_proof {
    proved require if before.is_valid() { changed_verdicts_match }
    proved require if before.is_valid() { corrections_reach_verdicts }
  }
}

fn group_rules(before: State, after: State, edit tx: Tx) {
  kept_secretary_keeps_groups = tx.keeps_rule(
    "only the secretary changes a group, unless an asker leaves it",
    secretary_keeps_groups(before, after, tx),
  )
  proved require kept_secretary_keeps_groups

  replied_groups_stay = groups_stay_after_reply(before, after)
  tx.guard_rule("no grouping changes once there's a reply", replied_groups_stay)
  if not tx.skips_proof {
    proved require if before.groups_are_whole() { replied_groups_stay }
  }

  kept_changed_questions_leave_groups = tx.keeps_rule(
    "a question that's reworded or withdrawn leaves its group",
    changed_questions_leave_groups(before, after),
  )
  proved require kept_changed_questions_leave_groups

  kept_taken_out_stays_out = tx.keeps_rule(
    "a question that its asker took out of a group stays out",
    taken_out_stays_out(before, after, tx),
  )
  proved require kept_taken_out_stays_out
}
