import server/access_test { Customer }
import server/scenarios { TestClient, anonymous }
import server/two_worlds
import ./account { joined, signed_in }
import ./main { play }
import ./meetings { annual_meeting, Details }
import ./people { invited }
import ./questions { Subject, Wording }
import ./register { csv_file, entry }
import ./replies

// This fails if a user can see or change what's another's, or use what's only for staff. It finds
// each export by itself.
test "each route keeps users apart" with scenarios {
  set_time_limit(5m)
  access_test.run(play, set_up_users, [
    :shared("/_calls/account/join"),
    :shared("/_calls/reset/*"),
  ])
}

// The test above lets a `:shared` route send anything. This one plays a scene twice, changing only
// a secret, and fails if any route then sends an outsider something different.
test "only an admin can tell what an invited person's email address is" with scenarios {
  set_time_limit(5m)
  two_worlds.run(play, worlds => {
    (admin, (bo, _)) = (signed_in("admin"), invited("bo"))
    _ = worlds.secretly_either(
      owner: admin,
      outsiders: [bo, anonymous()],
      () => admin.post_call(Server.people.invite("Ann", "ann@example.com", :shareholder)),
      () => admin.post_call(Server.people.invite("Ann", "amy@example.com", :shareholder)),
    )
    try_importing([bo, anonymous()], "none")
  })
}

// two_worlds can't make up a file, so a scene has its outsiders send one.
fn try_importing(outsiders: [TestClient], meeting_id: Str) {
  importing = Server.register.import_file(meeting_id, csv_file("Ann,ann@example.com,100"))
  for outsider in outsiders { expect outsider.send(importing) fails _ }
}

// This is called for each of two users, on one server. If the test can't make an export work, it
// prints a line to add here.
fn set_up_users(name: Str) -> Customer {
  (user, signed_out, admin) = (joined(name), joined("old-{name}"), signed_in("admin"))
  expect signed_out.post("/_calls/sign_out", "").status() == 204
  (inspector, _) = invited("inspector-{name}", :inspector)
  (leaver, leaver_id) = invited("left-{name}", :inspector)
  meeting_id =
    inspector.send(Server.meetings.add(Details { ..annual_meeting(), title: "{name}'s" }))
  for holder in [Text(name), "invited-{name}"] {
    inspector.send(Server.register.enter(meeting_id, entry(holder, 100)))
  }

  _ = inspector.send(
    Server.register.import_file(meeting_id, csv_file("Jo,listed-{name}@example.com,5"))
  )
  wording = Wording { text: "Why, {name}?" }
  id = user.send(Server.questions.ask(meeting_id, wording))
  _ = user.send(Server.questions.reword(id, calls.Edit.of(wording, Wording {
    text: "How, {name}?",
  })))

  (neighbor, _) = invited("neighbor-{name}")
  inspector.send(Server.register.enter(meeting_id, entry("neighbor-{name}", 50)))
  judged = Wording { text: "When, {name}?" }
  subject = Subject { id: user.send(Server.questions.ask(meeting_id, judged)), wording: judged }
  neighbor.send(Server.questions.set_backed(calls.Seen.of(subject), true))
  (secretary, _) = invited("secretary-{name}", :secretary)
  secretary.send(Server.replies.publish(calls.Seen.of(subject), 1, "Soon, {name}."))
  user.send(Server.replies.judge(subject.id, 1, :missing("A date for {name}.")))
  Customer {
    people: [user, neighbor],
    staff: [copy admin, copy inspector, copy secretary],
    staff_only: [
      "/_calls/people/*",
      "/_calls/register/*",
      "/_calls/replies/publish",
      "/_calls/board/desk",
      "/_calls/meetings/* except /_calls/meetings/list /_calls/meetings/one",
    ],
    refused: [
      (signed_out, "/_calls/account/me"),
      (inspector, "/_calls/people/* /_calls/replies/*"),
      (secretary, "/_calls/people/* /_calls/register/* /_calls/questions/* /_calls/replies/judge"),
      (copy admin, "/_calls/register/* /_calls/replies/*"),
    ],
    leavers: [(leaver, admin.new_call(Server.people.set_disabled(leaver_id, true)))],
  }
}
