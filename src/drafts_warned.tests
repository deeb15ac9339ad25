// A kept reply whose question has changed since it was begun.
import test_tabs { BrowserTab, css }
import server/scenarios { wait }
import ./account { sign_in_by_form }
import ./cast { Cast }
import ./groups
import ./main { play }
import ./questions { Wording }
import ./secretary { begin_reply, publish, Screen, type_reply }
import ./stories { Story }

with scenarios, test_tabs

const paid = "Will the dividend be paid?"
const cut = "Will the dividend be cut?"
const warning = "changed since you began your reply"

fn is_warned(tab: BrowserTab) -> Bool { tab.has_text(css(".reply-form"), warning) }

// Publishes the reply, and returns whether the confirmation warned him.
fn is_warned_on_publishing(tab: BrowserTab, title: Str) -> Bool {
  publish(tab, title).contains(warning)
}

test "a reply that was kept through a rewording has a warning, until it's published or discarded" {
  is_discarded = each(false, true)
  play(() => {
    cast = Cast()
    id = cast.ask(cast.ann, paid)
    begin_reply(cast, paid, "Yes.").close()
    cast.reword(cast.ann, id, Wording { text: cut })
    tab = cast.sam.open_tab("/meetings")
    tab.click("Your account")
    tab.click("Sign out")
    sign_in_by_form(tab, "sam", "a-password")
    for address in [cast.address_of(id), "/"] {
      tab.visit(address)
      expect tab.value("Your reply to {cut}") == "Yes." and is_warned(tab)
      tab.reload()
      expect tab.value("Your reply to {cut}") == "Yes." and is_warned(tab)
    }

    if is_discarded { tab.click("Discard") }
    tab.type("Your reply to {cut}", "No.")
    expect is_warned(tab) == not is_discarded
    expect is_warned_on_publishing(tab, cut) == not is_discarded
    expect cast.replies_to(id) == ["No."]
  })
}

test "of two kept replies, just the one whose question has changed has the warning" {
  play(() => {
    cast = Cast()
    (bonus, debt) = (cast.ask(cast.ann, "Bonus?"), cast.ask(cast.fund, "Debt?"))
    first = begin_reply(cast, "Bonus?", "Yes.")
    type_reply(first, "Debt?", "Yes.")
    first.close()
    cast.reword(cast.ann, bonus, Wording { text: "No bonus?" })
    tab = cast.sam.open_tab("/")
    expect tab.texts(css(".question h3")) == ["Debt?", "No bonus?"]
    expect tab.texts(css(".reply-form")).map(form => form.contains(warning)) == [false, true]
    expect not is_warned_on_publishing(tab, "Debt?") and cast.replies_to(debt) == ["Yes."]
    tab.reload()
    expect tab.value("Your reply to No bonus?") == "Yes." and is_warned(tab)
  })
}

test "a new background gives the warning, and the same words or a new backer don't" {
  background = each("It was cut last year.", "")
  play(() => {
    cast = Cast()
    id = cast.ask(cast.ann, paid)
    begin_reply(cast, paid, "Yes.").close()
    cast.reword(cast.ann, id, Wording { text: paid, background })
    cast.back(cast.bo, id)
    (tab, has_changed) = (cast.sam.open_tab("/"), not background.is_empty())
    expect is_warned(tab) == has_changed
    expect is_warned_on_publishing(tab, paid) == has_changed
    expect cast.replies_to(id) == ["Yes."]
  })
}

test "a group's reply has the warning if its questions have changed, and not for a new heading" {
  change = each("a rewording", "a new question", "a new heading")
  play(() => {
    story = Story()
    cast = story.cast
    story.add(story.debt)
    begin_reply(cast, "Executive pay", "Yes to all three.").close()
    story.rename(cast.sam, "Money")
    if change == "a rewording" {
      cast.back(cast.bo, story.bonus, is_backed: false)
      cast.reword(cast.ann, story.bonus, Wording { text: "No bonus?" })
    }

    if change == "a new question" { story.add(cast.ask(cast.bo, "Fees?")) }
    (tab, has_changed) = (cast.sam.open_tab("/"), change != "a new heading")
    expect tab.value("Your reply to Money") == "Yes to all three." and is_warned(tab) == has_changed
    expect is_warned_on_publishing(tab, "Money") == has_changed
    expect cast.replies_to(story.debt) == ["Yes to all three."]
  })
}

test "a rewording under an open form still stops the first try, and the warning stays for the next" {
  play(() => {
    cast = Cast()
    id = cast.ask(cast.ann, paid)
    tab = cast.sam.open_tab(cast.address_of(id))
    tab.type("Your reply to {paid}", "Yes.")
    cast.reword(cast.ann, id, Wording { text: cut })
    wait(5s)
    expect is_warned_on_publishing(tab, cut) and cast.replies_to(id).is_empty()
    wait(1s)
    expect is_warned_on_publishing(tab, cut) and cast.replies_to(id) == ["Yes."]
  })
}

test "the warning follows a reply that's continued in another tab" {
  play(() => {
    cast = Cast()
    id = cast.ask(cast.ann, paid)
    first = cast.sam.open_tab(cast.address_of(id))
    first.type("Your reply to {paid}", "Yes.")
    cast.reword(cast.ann, id, Wording { text: cut })
    second = cast.sam.open_tab("/")
    expect is_warned(second)
    second.click("Continue here")
    expect second.value("Your reply to {cut}") == "Yes." and is_warned_on_publishing(second, cut)
  })
}

test "the old words on a screen that's behind don't leave a warning on a reply to the new ones" {
  play(() => {
    cast = Cast()
    id = cast.ask(cast.ann, paid)
    (hidden, tab) = (cast.sam.open_tab(cast.address_of(id)), cast.sam.open_tab("/"))
    hidden.hide()
    tab.click("Questions")
    wait(5m)
    cast.reword(cast.ann, id, Wording { text: cut })
    wait(5s)
    tab.click(cut)
    tab.type("Your reply to {cut}", "No.")
    for _ in 0..2 { tab.back() }
    wait(1m)
    expect tab.value("Your reply to {cut}") == "No." and not is_warned_on_publishing(tab, cut)
  })
}

test "a reply that an earlier release kept is in its form, with no warning" {
  play(() => {
    cast = Cast()
    id = cast.ask(cast.ann, paid)
    begin_reply(cast, paid, "Yes.").close()
    tab = cast.sam.open_tab("/meetings")

    // Those releases stored nothing but the draft.
    tab.store(:unsent, "reply-bases", none)
    expect tab.stored_keys(:unsent).size == 1
    cast.reword(cast.ann, id, Wording { text: cut })
    tab.visit("/")
    expect tab.value("Your reply to {cut}") == "Yes." and not is_warned(tab)
    expect not is_warned_on_publishing(tab, cut) and cast.replies_to(id) == ["Yes."]
  })
}

// ## Any run of events

table Version | text: Str       | background: Str {
  first       | "Paid?"         | ""
  reworded    | "Cut?"          | ""
  explained   | "Paid?"         | " In May?"
  run_on      | "Paid? In May?" | ""
}

type Event = write | erase | discard | reword(Version) | back | go(Screen) | reopen

// What Sam has to be told, worked out from the events alone.
type Expected {
  version: Version = :first,
  begun_for: Version? = none,
  has_been_warned: Bool = false,
}

fn Expected.follow(edit self, event: Event, has_form: Bool) {
  match event {
    :reword(version) => @version = version
    :write if has_form => @begun_for = @begun_for else @version
    :erase if has_form and not @has_been_warned => @begun_for = none
    :discard if has_form => self = Expected { version: @version }
    else => {}
  }

  if has_form and @begun_for is some(version) and version != @version { @has_been_warned = true }
}

// Ann's question is by itself, or under "Money" with two others.
data Sitting { cast: Cast, id: Text, group: Text?, tab: BrowserTab, screen: Screen = :list }

fn Sitting.new(is_grouped: Bool) -> Sitting {
  cast = Cast()
  id = cast.ask(cast.ann, Version.first.text)
  group: Text? = if is_grouped {
    cast.group("Money", [id, cast.ask(cast.fund, "Debt?"), cast.ask(cast.cy, "Pay?")])
  } else {
    none
  }

  sitting = Sitting { cast, id, group, tab: cast.sam.open_tab("/") }
  sitting.open_form()
  sitting
}

fn Sitting.has_form(self) -> Bool { @screen is :list or (@screen is :page and @group is none) }

fn Sitting.title(self) -> Text {
  if @group is none { @cast.card(@id).subject.wording.text } else { "Money" }
}

fn Sitting.open_form(self) {
  if @tab.is_visible("Reply to {@title()}") { @tab.click("Reply to {@title()}") }
}

fn Sitting.play(edit self, event: Event) {
  discard = css(".reply-form button", text: "Discard")
  match event {
    :write if @has_form() => @tab.type(css("textarea"), "Yes.")
    :erase if @has_form() => @tab.type(css("textarea"), "")
    :discard if @tab.is_visible(discard) => {
      @tab.click(discard)
      for answer in ["Discard it", "Discard them all"] {
        if @tab.is_visible(answer) { @tab.click(answer) }
      }
    }
    :reword(version) => {
      @cast.reword(@cast.ann, @id, Wording { text: version.text, background: version.background })
      if @group is some(group) and @cast.card(@id).group is none {
        @cast.sam.send(Server.groups.add(group, [@id]))
      }
    }
    :back => for is_backed in [true, false] { @cast.back(@cast.bo, @id, is_backed) }
    :go(screen) => {
      @screen = screen
      @tab.visit(@screen.address(@cast, @id))
    }
    :reopen => {
      @tab.close()
      @tab = @cast.sam.open_tab(@screen.address(@cast, @id))
    }
    else => {}
  }

  wait(5s)
  @open_form()
}

fn check_warnings(is_grouped: Bool, events: [Event]) {
  play(() => {
    var sitting = Sitting(is_grouped), expected = Expected {}
    for event in [Event.write][..] + events + [Event.go(:list), :write] {
      sitting.play(event)
      expected.follow(event, sitting.has_form())
      if sitting.has_form() { expect is_warned(sitting.tab) == expected.has_been_warned }
    }

    expect is_warned_on_publishing(sitting.tab, sitting.title()) == expected.has_been_warned
  })
}

test "whatever happens, he's warned from when he sees other words until he publishes or discards" (
  is_grouped: Bool,
  events: [Event; 8],
) {
  set_time_limit(5m)
  check_warnings(is_grouped, events)
}

test "neither emptying the field nor the old words' return ends a warning" {
  check_warnings(
    each(false, true),
    each(
      [Event.reword(:reworded), :erase, :reopen, :write],
      [Event.reword(:reworded), :erase, :discard, :write],
      [Event.reword(:reworded), :reword(:first), :reopen, :back],
      [Event.erase, :reword(:reworded), :write, :reopen],
    ),
  )
}
