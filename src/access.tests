import calls { Edit, Seen }
import server/access_test { Customer }
import server/request_search
import server/scenarios { Reply, TestClient, anonymous }
import server/two_worlds
import ./account { joined, signed_in }
import ./board
import ./cast { Cast }
import ./groups { Lineup }
import ./main { play }
import ./meetings { annual_meeting, Details }
import ./people { invited }
import ./questions { Subject, Wording }
import ./register { csv_file, entry, holder_named }
import ./replies

// This fails if a user can see or change what's another's, or use what's only for staff. It finds
// each export by itself.
test "each route keeps users apart" with scenarios {
  set_time_limit(5m)
  access_test.run(play, set_up_users, [
    :shared("/_calls/account/join"),
    :shared("/_calls/reset/*"),
  ])
}

// The test above lets a `:shared` route send anything. This one plays a scene twice, changing only
// a secret, and fails if any route then sends an outsider something different.
test "only an admin can tell what an invited person's email address is" with scenarios {
  set_time_limit(5m)
  two_worlds.run(play, worlds => {
    (admin, (bo, _)) = (signed_in("admin"), invited("bo"))
    _ = worlds.secretly_either(
      owner: admin,
      outsiders: [bo, anonymous()],
      () => admin.post_call(Server.people.invite("Ann", "ann@example.com", :shareholder)),
      () => admin.post_call(Server.people.invite("Ann", "amy@example.com", :shareholder)),
    )
    try_importing([bo, anonymous()], "none")
  })
}

test "only an inspector can tell which of two shareholders has more shares" with scenarios {
  set_time_limit(5m)
  two_worlds.run(play, worlds => {
    cast = Cast()
    _ = cast.ask(cast.ann, "Why?")
    outsiders = [copy cast.ann, copy cast.sam, signed_in("admin")]
    _ = worlds.secretly_either(
      owner: cast.ines,
      outsiders: outsiders,
      () => enter_two(cast, 10, 90),
      () => enter_two(cast, 90, 10),
    )
    read_every_question(outsiders, cast)
    try_importing(outsiders, cast.meeting_id)
  })
}

fn enter_two(cast: Cast, di_shares: Int, ed_shares: Int) -> Reply {
  file = csv_file("Di,di@example.com,{di_shares}\nEd,ed@example.com,{ed_shares}")
  cast.ines.post_call(Server.register.import_file(cast.meeting_id, file))
}

// The totals are public, so Bo is given a twin with as many shares.
test "nobody can tell which of two equal shareholders backed a question, or wrote a note"
    with scenarios {
  set_time_limit(5m)
  two_worlds.run(play, worlds => {
    (cast, twin) = (Cast(), joined("twin"))
    cast.enter("twin", 200)
    waiting = cast.ask(cast.ann, "How?")
    _ = cast.group("Plans", [waiting, cast.ask(cast.cy, "When?")])
    replied = cast.ask(cast.ann, "Why?", backers: [cast.bo, twin])
    cast.reply_to_group(cast.group("Reasons", [replied, cast.ask(cast.cy, "What for?")]))
    outsiders = [copy cast.ann, copy cast.sam, copy cast.ines]
    _ = worlds.secretly_either(
      owner: cast.bo,
      outsiders: outsiders,
      () => take_part(cast, waiting, replied, cast.bo, twin),
      () => take_part(cast, waiting, replied, twin, cast.bo),
    )
    read_every_question(outsiders, cast)
    try_importing(outsiders, "none")
  })
}

fn take_part(
  cast: Cast,
  waiting: Str,
  replied: Str,
  first: TestClient,
  second: TestClient,
) -> Reply {
  cast.back(first, waiting)
  first.send(Server.replies.judge(replied, 1, :missing("A date.")))
  second.post_call(Server.replies.judge(replied, 1, :missing("The cost.")))
}

// The twins disagree on both replies, so this covers a result that's final and one that's open.
test "nobody can tell which of two equal shareholders said yes, and which said no" with scenarios {
  set_time_limit(5m)
  two_worlds.run(play, worlds => {
    (cast, twin) = (Cast(), joined("twin"))
    cast.enter("twin", 200)
    id = cast.ask(cast.ann, "Why?", backers: [cast.bo, twin])
    cast.reply(id)
    cast.judge(id, no: [cast.ann])
    outsiders = [copy cast.ann, copy cast.cy, copy cast.sam, copy cast.ines, signed_in("admin")]
    _ = worlds.secretly_either(
      owner: cast.bo,
      outsiders: outsiders,
      () => disagree_twice(cast, id, cast.bo, twin),
      () => disagree_twice(cast, id, twin, cast.bo),
    )
    read_every_question(outsiders, cast)
    try_importing(outsiders, "none")
  })
}

fn disagree_twice(cast: Cast, id: Str, satisfied: TestClient, unsatisfied: TestClient) -> Reply {
  cast.judge(id, yes: [satisfied], no: [unsatisfied])
  cast.reply(id)
  cast.judge(id, yes: [satisfied])
  unsatisfied.post_call(Server.replies.judge(id, 2, :missing("The cost.")))
}

test "no request breaks a rule or makes the server panic" (seed: request_search.Seed)
    with scenarios {
  set_time_limit(5m)
  request_search.run(play, seed, set_up_users)
}

// There are too many pairs of ids for two_worlds to try them all, so these are the ones that work.
fn read_every_question(outsiders: [TestClient], cast: Cast) {
  for card in cast.cards() {
    for outsider in outsiders {
      _ = outsider.send(Server.board.thread(cast.meeting_id, card.subject.id))
      _ = outsider.post_call(Server.board.group(cast.meeting_id, card.group?.id else "none"))
    }
  }
}

// two_worlds can't make up a file, so a scene has its outsiders send one.
fn try_importing(outsiders: [TestClient], meeting_id: Str) {
  importing = Server.register.import_file(meeting_id, csv_file("Ann,ann@example.com,100"))
  for outsider in outsiders { expect outsider.send(importing) fails _ }
}

// This is called for each of two users, on one server, and gives each a meeting of their own. If a
// test can't make an export work, it prints a line to add here.
fn set_up_users(name: Str) -> Customer {
  (user, neighbor, signed_out) = (joined(name), joined("neighbor-{name}"), joined("old-{name}"))
  expect signed_out.post("/_calls/sign_out", "").status() == 204
  admin = signed_in("admin")
  (inspector, _) = invited("inspector-{name}", :inspector)
  (secretary, _) = invited("secretary-{name}", :secretary)
  (deputy, _) = invited("deputy-{name}", :secretary)
  (leaver, leaver_id) = invited("left-{name}", :inspector)

  meeting_id = set_up_meeting(name, inspector)
  set_up_questions(name, meeting_id, user, neighbor, secretary)
  asked = ask_several(name, meeting_id, user)
  amend_register(name, meeting_id, inspector)
  set_up_groups(name, meeting_id, asked, deputy)
  Customer {
    people: [user, neighbor],
    staff: [copy admin, copy inspector, copy secretary, deputy],
    staff_only: [
      "/_calls/people/*",
      "/_calls/register/*",
      "/_calls/replies/publish",
      "/_calls/replies/publish_to_group",
      "/_calls/groups/* except /_calls/groups/take_out",
      "/_calls/board/desk",
      "/_calls/meetings/* except /_calls/meetings/list /_calls/meetings/one",
    ],
    refused: [
      (signed_out, "/_calls/account/me"),
      (inspector, "/_calls/people/* /_calls/groups/* /_calls/questions/* /_calls/replies/*"),
      (secretary, "/_calls/people/* /_calls/register/* /_calls/questions/* /_calls/replies/judge"),
      (copy admin, "/_calls/register/* /_calls/groups/* /_calls/questions/* /_calls/replies/*"),
    ],
    leavers: [(leaver, admin.new_call(Server.people.set_disabled(leaver_id, true)))],
  }
}

fn set_up_meeting(name: Str, inspector: TestClient) -> Text {
  id = inspector.send(Server.meetings.add(Details { ..annual_meeting(), title: "{name}'s" }))
  for holder in [Text(name), "neighbor-{name}", "mistake-{name}"] {
    inspector.send(Server.register.enter(id, entry(holder, 100)))
  }

  _ = inspector.send(Server.register.import_file(id, csv_file("Jo,listed-{name}@example.com,5")))
  inspector.send(Server.register.invite_again(id, holder_named(inspector, id, "Jo").id))
  id
}

// Each of these only works once, so they come last.
fn amend_register(name: Str, id: Str, inspector: TestClient) {
  jo = holder_named(inspector, id, "Jo")
  _ = inspector.send(Server.register.correct(id, jo.id, Edit.of(jo.shares, 50)))
  mistake = holder_named(inspector, id, "mistake-{name}")
  inspector.send(Server.register.remove(id, mistake.id, Seen.of(mistake.shares)))
}

// This leaves one question waiting, and one being judged.
fn set_up_questions(
  name: Str,
  meeting_id: Str,
  user: TestClient,
  neighbor: TestClient,
  secretary: TestClient,
) {
  first = Wording { text: "Why, {name}?" }
  id = user.send(Server.questions.ask(meeting_id, first))
  _ = user.send(Server.questions.reword(id, Edit.of(first, Wording { text: "How, {name}?" })))

  second = Wording { text: "When, {name}?" }
  subject = Subject { id: user.send(Server.questions.ask(meeting_id, second)), wording: second }
  neighbor.send(Server.questions.set_backed(Seen.of(subject), true))
  secretary.send(Server.replies.publish(Seen.of(subject), 1, "Soon, {name}."))
  user.send(Server.replies.judge(subject.id, 1, :missing("A date for {name}.")))
}

fn ask_several(name: Str, meeting_id: Str, user: TestClient) -> List<Subject> {
  List.filled_by(7, number => {
    wording = Wording { text: "Pay {number}, {name}?" }
    Subject { id: user.send(Server.questions.ask(meeting_id, wording)), wording }
  })
}

// Some of these only work once too, so they're left to a deputy, after everyone else is done.
fn set_up_groups(name: Str, meeting_id: Str, asked: [Subject], secretary: TestClient) {
  groups = asked[..6].chunks(2).map(subjects => {
    making = Server.groups.make(meeting_id, "Money, {name}", subjects.map(it => it.id))
    Lineup { id: secretary.send(making), subjects }
  })

  id = groups[0].id
  _ = secretary.send(Server.groups.rename(id, Edit.of("Money, {name}", "Wages, {name}")))
  secretary.send(Server.groups.add(id, [asked[6].id]))
  secretary.send(Server.groups.take_out(id, asked[6].id))
  secretary.send(Server.groups.dissolve(Seen.of(groups[1])))
  secretary.send(Server.replies.publish_to_group(Seen.of(groups[2]), "Less, {name}."))
}
