// Goes around the screens of one meeting.
import locale
import router
import ../../src/account
import ../../src/meetings { ListedMeeting }
import ./layout { Shell }
import ./words { counted }

pub view InMeeting(meeting_id: Text, children: view()) at "/meetings/{meeting_id}" in Shell {
  live me = await Server.account.me()
  live meeting = await Server.meetings.one(meeting_id)

  <header class="masthead">
    <hgroup>
      <p>{@meeting.details.company}</p>
      <h1>{@meeting.details.title}</h1>
    </hgroup>
    <Facts meeting={@meeting}/>
  </header>
  <nav class="sections" aria-label="This meeting">
    if @me.duties.has(:reply) {
      <a href="/meetings/{meeting_id}/desk" aria-current={current("desk")}>"Your list"</a>
    }
    if @me.duties.has(:keep_register) {
      <a href="/meetings/{meeting_id}/register" aria-current={current("register")}>"Register"</a>
    }
    <a href="/meetings/{meeting_id}" aria-current={current("questions")}>"Questions"</a>
    <a href="/meetings/{meeting_id}/report" aria-current={current("report")}>"Report"</a>
  </nav>
  children()
}

// A section is named by the part of the address that follows the meeting's id.
fn current(section: Str) -> Literal? {
  part = copy (router.segments().get(2) else "questions")
  if part == section or (part == "groups" and section == "questions") { "page" } else { none }
}

view Facts(meeting: ListedMeeting) {
  <dl class="facts">
    <div>
      <dt>"Meeting"</dt>
      <dd>{locale.date_time(meeting.details.starts_at)}</dd>
    </div>
    <div>
      <dt>
        if meeting.takes_questions { "Questions close" } else { "Questions closed" }
      </dt>
      <dd>{locale.date_time(meeting.details.questions_close_at)}</dd>
    </div>
    <div class="register">
      <dt>"On the register"</dt>
      <dd>
        "{counted(meeting.register.people, "shareholder")}, {counted(meeting.register.shares, "share")}"
      </dd>
    </div>
    if meeting.my_shares is some(shares) {
      <div class="mine">
        <dt>"Verified as yours"</dt>
        <dd>{counted(shares, "share")}</dd>
      </div>
    }
  </dl>
}
