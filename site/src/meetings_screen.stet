// The list of meetings.
import icons { Icon }
import locale
import router
import ../../src/account
import ../../src/meetings { ListedMeeting }
import ./layout { Empty, Shell }
import ./meeting_form { MeetingEditor, NewMeeting }
import ./words { counted }

// Most people have one meeting in mind, which is the latest.
view Home() at "/" in Shell {
  live me = await Server.account.me()
  live all = await Server.meetings.list()

  task go_on {
    latest = @all.first() else return router.replace("/meetings")
    router.replace(first_screen(@me, latest.id, latest.has_started))
  }
}

// Each person starts where their work is.
fn first_screen(me: account.Me, id: Str, has_started: Bool) -> Href {
  if me.duties.has(:reply) { return "/meetings/{id}/desk" }
  if me.duties.has(:keep_register) and not has_started { return "/meetings/{id}/register" }

  "/meetings/{id}"
}

view MeetingsScreen() at "/meetings" in Shell {
  live me = await Server.account.me()
  live all = await Server.meetings.list()
  var is_adding = false

  <title>"Meetings"</title>
  <header>
    <h1>"Meetings"</h1>
    if @me.duties.has(:organize) {
      <button class="primary" on.click={@is_adding = true}>
        <Icon name={icons.plus}/>
        "Set up a meeting"
      </button>
    }
  </header>
  if @all.is_empty() { <NoMeetings me={@me}/> }
  for meeting in @all {
    <MeetingCard meeting={meeting} me={@me}/>
  }
  if @is_adding {
    <NewMeeting
      on.add={router.push(first_screen(@me, value, has_started: false))}
      on.close={@is_adding = false}
    />
  }
}

view NoMeetings(me: account.Me) {
  if me.role is :shareholder {
    <Empty icon={icons.shield_question_mark} title="Your shares haven't been verified yet">
      "Give the inspector the email address that you joined with. The meeting appears here as soon as they've put you on its register."
    </Empty>
  } else {
    <Empty icon={icons.calendar_days} title="No meetings yet">
      "An inspector or an admin sets one up. The inspector then enters each shareholder's shares, and the questions can begin."
    </Empty>
  }
}

view MeetingCard(meeting: ListedMeeting, me: account.Me) {
  var is_editing = false

  <article class="card row meeting">
    <hgroup>
      <h2>
        <a href={first_screen(me, meeting.id, meeting.has_started)}>{meeting.details.title}</a>
      </h2>
      <p>"{meeting.details.company} · {locale.date_time(meeting.details.starts_at)}"</p>
      <p>
        "{counted(meeting.register.people, "shareholder")} on the register"
        if meeting.my_shares is some(shares) { " · You hold {counted(shares, "share")}" }
      </p>
    </hgroup>
    <span class="badge end" class.primary={meeting.takes_questions}>
      if meeting.takes_questions { "Open for questions" } else { "Questions closed" }
    </span>
    if me.duties.has(:organize) {
      <button aria-label="Edit {meeting.details.title}" on.click={@is_editing = true}>
        "Edit"
      </button>
    }
    if @is_editing {
      <MeetingEditor meeting={meeting} on.close={@is_editing = false}/>
    }
  </article>
}
