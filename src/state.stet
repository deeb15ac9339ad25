// What the server saves. Rows are held in memory, and each change is synced to a log on disk before
// the reply is sent. rule_book.stet lists the rules that every change has to follow.
part counts
part invariants
part rule_book
part rules

import server/members
import server/private_rows { Private }
import server/saved_state { Tx }
import server/store
import ../share/judging { Outcome, Status, Tally }
import ../share/weight { Weight }
import ./roles { Role }

// A form shows the message that follows each `where`.
pub type Name = Text
  where not it.is_blank() and it.char_count() <= 100, "Enter a name of up to 100 characters."

// How long backers have to judge each reply.
pub table JudgingPeriod | words: Str | length: Duration {
  hour                  | "1 hour"   | 1h
  day                   | "1 day"    | 24h
  three_days            | "3 days"   | 72h
  week                  | "1 week"   | 168h
}

// The rules and the mutations both read that table, so only this would notice a slip in it.
claim JudgingPeriod.hour.length.ms() == 60 * 60 * 1_000
  and JudgingPeriod.day.length.ms() == 24 * JudgingPeriod.hour.length.ms()
  and JudgingPeriod.three_days.length.ms() == 3 * JudgingPeriod.day.length.ms()
  and JudgingPeriod.week.length.ms() == 7 * JudgingPeriod.day.length.ms()

// How long shareholders have to back each question, before the company may reply.
pub table BackingPeriod | words: Str | length: Duration {
  no_time               | "None"     | 0s
  hour                  | "1 hour"   | 1h
  day                   | "1 day"    | 24h
  three_days            | "3 days"   | 72h
}

claim BackingPeriod.no_time.length.ms() == 0
  and BackingPeriod.hour.length.ms() == 60 * 60 * 1_000
  and BackingPeriod.day.length.ms() == 24 * BackingPeriod.hour.length.ms()
  and BackingPeriod.three_days.length.ms() == 3 * BackingPeriod.day.length.ms()

// The register closes when the meeting starts. Replies have no deadline, so the company can't wait
// one out.
pub data Meeting {
  company: Name,
  title: Name,
  starts_at: Moment,
  questions_close_at: Moment,
  judging_period: JudgingPeriod,
  backing_period: BackingPeriod = :no_time,
}

pub type Shares = Int
  where 1 <= it <= 1_000_000_000_000, "Enter a whole number of shares, from 1 to a trillion."

// The most shares on one register, which bounds each backing and each tally too. An index stops
// adding at some 72 times this.
pub const most_shares_in_all = 1_000_000_000_000_000

// One shareholder's line in a meeting's register.
// Lines that were saved before they had a `name` go by their account's.
pub data Holding { shares: Shares, verified_by: Text, verified_at: Moment, name: Name? = none }

// The indexes also add up shares, so no total is saved that could fall out of step.
pub data HoldingIndexes { meeting: store.Index<Text>, holder: store.Index<Text> }

pub HoldingIndexes is store.Indexes<(Text, Text), Private<Holding>> {
  fn add_keys(edit self, key: (Text, Text), row: Private<Holding>) {
    @meeting.add_amount(key.0, row.read_for_index(@meeting).shares)
    @holder.add(key.1)
  }
}

pub type QuestionText = Text
  where not it.is_blank() and it.char_count() <= 300, "Ask your question in up to 300 characters."

pub type Background = Text where it.char_count() <= 2_000, "Keep this to 2,000 characters."

// It keeps the end of its own time to back, if it had any, so a change to the meeting can't move
// that.
pub data Question {
  meeting_id: Text,
  asker_id: Text,
  text: QuestionText,
  background: Background,
  asked_at: Moment,
  no_reply_before: Moment? = none,
}

// How many questions a shareholder may have at one meeting. The board is sent whole, and nobody
// else can withdraw them, so with no limit one account could make it too large to load.
pub const most_questions_each = 200

// An asker's key is the meeting and the shareholder.
pub data QuestionIndexes { meeting: store.Index<Text>, asker: store.Index<(Text, Text)> }

pub QuestionIndexes is store.Indexes<Text, Question> {
  fn add_keys(edit self, _id: Text, question: Question) {
    @meeting.add(question.meeting_id)
    @asker.add((question.meeting_id, question.asker_id))
  }
}

// `shares` is a copy from the register, for the index to add up. A rule keeps the two equal.
pub data Backing { shares: Shares }

pub data BackingIndexes { question: store.Index<Text> }

pub BackingIndexes is store.Indexes<(Text, Text), Private<Backing>> {
  fn add_keys(edit self, key: (Text, Text), row: Private<Backing>) {
    @question.add_amount(key.0, row.read_for_index(@question).shares)
  }
}

pub type Backings = store.Table<(Text, Text), Private<Backing>, store.InMemory, BackingIndexes>

pub type ReplyText = Text
  where not it.is_blank() and it.char_count() <= 5_000, "Write a reply of up to 5,000 characters."

// It keeps its own deadline, so a change to the meeting can't cut its judging short.
// One that was saved before replies had an `author_name` is *unsigned*.
pub data Reply {
  text: ReplyText,
  author_id: Text,
  written_at: Moment,
  judging_ends_at: Moment,
  author_name: Name? = none,
}

// `unsigned` is by author.
pub data ReplyIndexes { unsigned: store.Index<Text> }

pub ReplyIndexes is store.Indexes<(Text, Int), Reply> {
  fn add_keys(edit self, _key: (Text, Int), reply: Reply) {
    if reply.author_name is none { @unsigned.add(reply.author_id) }
  }
}

pub type Replies = store.Table<(Text, Int), Reply, store.InMemory, ReplyIndexes>

pub type Missing = Text
  where not it.is_blank() and it.char_count() <= 1_000,
    "Say what was missing, in up to 1,000 characters."

pub type Finding = answered | missing(Missing)

// `shares` follows the register while the reply is being judged, and then stays as it was.
pub data Verdict { finding: Finding, shares: Shares }

// A side is a question, the number of a reply, and whether it was found to answer the question.
pub data VerdictIndexes { side: store.Index<(Text, Int, Bool)> }

pub VerdictIndexes is store.Indexes<(Text, Int, Text), Private<Verdict>> {
  fn add_keys(edit self, key: (Text, Int, Text), row: Private<Verdict>) {
    verdict = row.read_for_index(@side)
    @side.add_amount((key.0, key.1, verdict.finding is :answered), verdict.shares)
  }
}

pub type Verdicts = store.Table<(Text, Int, Text), Private<Verdict>, store.InMemory, VerdictIndexes>

pub type Heading = Text
  where not it.is_blank() and it.char_count() <= 100, "Enter a heading of up to 100 characters."

// Similar questions, which get one first reply. Each saves that as its own, so judging and results
// never look at a group.
pub data Group { meeting_id: Text, heading: Heading }

pub data GroupIndexes { meeting: store.Index<Text> }

pub GroupIndexes is store.Indexes<Text, Group> {
  fn add_keys(edit self, _id: Text, group: Group) { @meeting.add(group.meeting_id) }
}

pub const fewest_in_group = 2
pub const most_in_group = 20

// A question that's `taken_out` was taken out of a group by its asker, and can't be in one again.
pub type Placement = in_group(Text) | taken_out

pub data PlacementIndexes { group: store.Index<Text> }

pub PlacementIndexes is store.Indexes<Text, Placement> {
  fn add_keys(edit self, _question_id: Text, placement: Placement) {
    if placement is :in_group(group_id) { @group.add(group_id) }
  }
}

pub type Placements = store.Table<Text, Placement, store.InMemory, PlacementIndexes>

// A private row's owner is the shareholder that it's about.
pub type State {
  // By user id. Show these to others, and not email addresses.
  pub names: store.Table<Text, Name> = store.Table(),
  pub meetings: store.Table<Text, Meeting> = store.Table(),

  // By meeting and shareholder.
  pub holdings: store.Table<(Text, Text), Private<Holding>, store.InMemory, HoldingIndexes> =
    store.Table(),
  pub questions: store.Table<Text, Question, store.InMemory, QuestionIndexes> = store.Table(),

  // By question and shareholder.
  pub backings: Backings = store.Table(),

  // By question and number, which is 1 or 2.
  pub replies: Replies = store.Table(),

  // By question, the reply's number and shareholder.
  pub verdicts: Verdicts = store.Table(),

  pub groups: store.Table<Text, Group, store.InMemory, GroupIndexes> = store.Table(),

  // By question. One that has no row here is free to be grouped, until it has a reply.
  pub placements: Placements = store.Table(),

  // By user id: when the form for a new link last renewed their invitation.
  pub renewals: store.Table<Text, Moment> = store.Table(),

  // By user id: the name on their unsigned replies, once their account no longer has it.
  pub former_names: store.Table<Text, Name> = store.Table(),
}

// Gives an account this name, or takes its name away.
pub fn State.set_name(edit self, id: Str, name: Name?) {
  if @has_unsigned_replies(id) and @name_on_unsigned(id) is some(shown) {
    @former_names.put(id, shown)
  }

  if name is some(given) { @names.put(id, given) } else { @names.remove(id) }
}

// Takes a question out of any group that it's in. A group that's left with one question dissolves.
pub fn State.leave_group(edit self, question_id: Str) {
  group_id = @group_of(question_id) else return
  @placements.remove(question_id)
  if @questions_in(group_id) is [last] {
    @placements.remove(last)
    @groups.remove(group_id)
  }
}

pub fn State.dissolve(edit self, group_id: Str) {
  remove_all(edit @placements, @questions_in(group_id))
  @groups.remove(group_id)
}

fn remove_all(edit placements: Placements, question_ids: List<Text>) {
  claim every id: Text {
    if question_ids.has(id) {
      placements.row(id) is none
    } else {
      placements.row(id) == (old placements).row(id)
    }
  }

  for id in question_ids { placements.remove(id) }
}

// Every question, backing, reply and verdict is as it was, and so is every other table.
pub spec fn State.differs_only_in_groups(self, before: State) -> Bool {
  identical(self, State { ..before, groups: @groups, placements: @placements })
}

pub State is store.Tables

pub const database = saved_state.Database<State>.new()

// Users sign in with an email address that they've shown is theirs. Their session is in a cookie.
pub const store_options: saved_state.Options = saved_state.Options {
  members: members.Options {
    token_transport: :cookie,
    names: :confirmed_emails,
    top_role: Role.admin.rank(),  // so that an admin who leaves can be removed by another
  },
}

pub State is saved_state.Stored {
  keeps_members = true
  keeps_jobs = true

  // Only an admin may call an export that takes `Staff`. If the secretary could disable accounts,
  // they could silence those who judge them.
  staff_role = Role.admin.rank()

  // This runs after every change, whichever mutation made it. If a rule is broken, nothing is
  // saved. Each of its sections is in rule_book.stet.
  fn rules(before: State, after: State, edit tx: Tx) {
    // A new table won't compile until it's listed here, as a reminder to give it a rule.
    State {
      names: _,
      meetings: _,
      holdings: _,
      questions: _,
      backings: _,
      replies: _,
      verdicts: _,
      groups: _,
      placements: _,
      renewals: _,
      former_names: _,
    } = after

    account_rules(before, after, edit tx)
    meeting_rules(before, after, edit tx)
    register_rules(before, after, edit tx)
    question_rules(before, after, edit tx)
    backing_rules(before, after, edit tx)
    reply_rules(before, after, edit tx)
    verdict_rules(before, after, edit tx)
    group_rules(before, after, edit tx)

    // Every group stays of one meeting, with one first reply. Keep this line here, since it's by
    // having one of its own that this function passes the sections' proofs on to each mutation.
    if not tx.skips_proof {
      proved require if before.groups_are_whole() { after.groups_are_whole() }
    }
  }

  // This runs after every change too, and a new release runs it on all the rows that it finds.
  fn invariants(before: State, after: State, edit checks: saved_state.Checks) {
    whole = groups_fit_together(before, after)
    checks.guard_rule("a group has 2 to 20 questions of its meeting, with one first reply", whole)

    by_asker = askers_back(before, after)
    kept_askers = checks.keeps_rule("whoever asks a question backs it", by_asker)
    proved require kept_askers

    weighed = backings_match_register(before, after)
    kept_weights = checks.keeps_rule("a backing weighs what the register says", weighed)
    proved require kept_weights

    followed = backings_follow_register(before, after)
    kept_following = checks.keeps_rule("a backing follows a change to the register", followed)
    proved require kept_following

    in_order = replies_have_a_place(before, after)
    kept_order = checks.keeps_rule("a reply has its question, and a second has a first", in_order)
    proved require kept_order

    by_backer = verdicts_have_a_place(before, after)
    kept_verdicts = checks.keeps_rule("a verdict is a backer's, on a reply that exists", by_backer)
    proved require kept_verdicts

    // So `is_valid` holds after a start and after each change. The prover calls the first
    // line empty, but doesn't find the proof for a start without it.
    prove if checks.have_passed() { by_asker and weighed and followed and in_order and by_backer }
    proved require if before.is_valid() and checks.have_passed() { after.is_valid() }
  }
}
