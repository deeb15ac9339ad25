// The list of meetings.
import icons { Icon }
import locale
import router
import ../../src/account
import ../../src/meetings { ListedMeeting }
import ./layout { Empty, Shell }
import ./meeting_form { MeetingEditor, NewMeeting }

// Most people have one meeting in mind, which is the latest.
view Home() at "/" in Shell {
  live me = await Server.account.me()
  live all = await Server.meetings.list()

  task go_on { router.replace(first_screen(@me, @all)) }
}

fn first_screen(me: account.Me, all: [ListedMeeting]) -> Href {
  latest = all.first() else return "/meetings"
  if me.duties.has(:reply) { return "/meetings/{latest.id}/desk" }
  if me.duties.has(:keep_register) and not latest.has_started {
    return "/meetings/{latest.id}/register"
  }

  "/meetings/{latest.id}"
}

view MeetingsScreen() at "/meetings" in Shell {
  live me = await Server.account.me()
  live all = await Server.meetings.list()
  var is_adding = false

  <title>"Meetings"</title>
  <header>
    <h1>"Meetings"</h1>
    if @me.duties.has(:organize) {
      <button class="primary" on.click={@is_adding = true}>
        <Icon name={icons.plus}/>
        "Set up a meeting"
      </button>
    }
  </header>
  if @all.is_empty() { <NoMeetings me={@me}/> }
  for meeting in @all {
    <MeetingCard meeting={meeting} may_edit={@me.duties.has(:organize)}/>
  }
  if @is_adding { <NewMeeting on.close={@is_adding = false}/> }
}

view NoMeetings(me: account.Me) {
  if me.role is :shareholder {
    <Empty icon={icons.shield_question_mark} title="Your shares haven't been verified yet">
      "Give the inspector the email address that you joined with. The meeting appears here as soon as they've put you on its register."
    </Empty>
  } else {
    <Empty icon={icons.calendar_days} title="No meetings yet">
      "An inspector or an admin sets one up. The inspector then enters each shareholder's shares, and the questions can begin."
    </Empty>
  }
}

view MeetingCard(meeting: ListedMeeting, may_edit: Bool) {
  var is_editing = false

  <article class="card row meeting">
    <hgroup>
      <h2><a href="/meetings/{meeting.id}">{meeting.details.title}</a></h2>
      <p>"{meeting.details.company} · {locale.date_time(meeting.details.starts_at)}"</p>
    </hgroup>
    <span class="badge end" class.primary={not meeting.has_started}>
      if meeting.has_started { "Register closed" } else { "Upcoming" }
    </span>
    if may_edit {
      <button aria-label="Edit {meeting.details.title}" on.click={@is_editing = true}>
        "Edit"
      </button>
    }
    if @is_editing {
      <MeetingEditor meeting={meeting} on.close={@is_editing = false}/>
    }
  </article>
}
