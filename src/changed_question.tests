// A kept reply whose question has changed since it was begun.
import test_tabs { BrowserTab, css }
import server/scenarios { wait }
import ./board
import ./cast { Cast }
import ./groups { Story }
import ./main { play }
import ./questions { Wording }

with scenarios, test_tabs

const paid = "Will the dividend be paid?"
const cut = "Will the dividend be cut?"
const warning = "changed since you began your reply"

fn is_warned(tab: BrowserTab) -> Bool { tab.has_text(css(".reply-form"), warning) }

// Sam types a reply on his list, and closes the tab.
fn leave_reply(cast: Cast, title: Str, text: Str) {
  tab = cast.sam.open_tab("/")
  tab.click("Reply to {title}")
  tab.type("Your reply to {title}", text)
  tab.close()
}

// Returns whether the confirmation warned him.
fn publish(tab: BrowserTab, title: Str) -> Bool {
  tab.click("Publish reply to {title}")
  was_warned = tab.has_text(css("dialog"), warning)
  tab.click("Publish")
  was_warned
}

fn replies_to(cast: Cast, id: Str) -> List<Text> {
  cast.ann.send(Server.board.thread(cast.meeting_id, id)).replies.map(reply => reply.text)
}

test "a reply that was kept through a rewording has a warning, until it's published or discarded" {
  is_discarded = each(false, true)
  play(() => {
    cast = Cast()
    id = cast.ask(cast.ann, paid)
    leave_reply(cast, paid, "Yes.")
    cast.reword(cast.ann, id, Wording { text: cut })
    tab = cast.sam.open_tab("/meetings")
    for address in [cast.address_of(id), "/"] {
      tab.visit(address)
      expect tab.value("Your reply to {cut}") == "Yes." and is_warned(tab)
      tab.reload()
      expect tab.value("Your reply to {cut}") == "Yes." and is_warned(tab)
    }

    if is_discarded { tab.click("Discard") }
    tab.type("Your reply to {cut}", "No.")
    expect is_warned(tab) == not is_discarded
    expect publish(tab, cut) == not is_discarded
    expect replies_to(cast, id) == ["No."]
  })
}

test "a new background gives the warning, and the same words or a new backer don't" {
  background = each("It was cut last year.", "")
  play(() => {
    cast = Cast()
    id = cast.ask(cast.ann, paid)
    leave_reply(cast, paid, "Yes.")
    cast.reword(cast.ann, id, Wording { text: paid, background })
    cast.back(cast.bo, id)
    (tab, has_changed) = (cast.sam.open_tab("/"), not background.is_empty())
    expect is_warned(tab) == has_changed
    expect publish(tab, paid) == has_changed
    expect replies_to(cast, id) == ["Yes."]
  })
}

test "a group's reply has the warning if its questions have changed, and not for a new heading" {
  change = each("a rewording", "a new question", "a new heading")
  play(() => {
    story = Story()
    cast = story.cast
    story.add(story.debt)
    leave_reply(cast, "Executive pay", "Yes to all three.")
    story.rename(cast.sam, "Money")
    if change == "a rewording" {
      cast.back(cast.bo, story.bonus, is_backed: false)
      cast.reword(cast.ann, story.bonus, Wording { text: "No bonus?" })
    }

    if change == "a new question" { story.add(cast.ask(cast.bo, "Fees?")) }
    (tab, has_changed) = (cast.sam.open_tab("/"), change != "a new heading")
    expect tab.value("Your reply to Money") == "Yes to all three." and is_warned(tab) == has_changed
    expect publish(tab, "Money") == has_changed
    expect replies_to(cast, story.debt) == ["Yes to all three."]
  })
}

test "a rewording under an open form still stops the first try, and the warning stays for the next" {
  play(() => {
    cast = Cast()
    id = cast.ask(cast.ann, paid)
    tab = cast.sam.open_tab(cast.address_of(id))
    tab.type("Your reply to {paid}", "Yes.")
    cast.reword(cast.ann, id, Wording { text: cut })
    wait(5s)
    expect publish(tab, cut) and replies_to(cast, id).is_empty()
    wait(1s)
    expect publish(tab, cut) and replies_to(cast, id) == ["Yes."]
  })
}

test "the warning follows a reply that's continued in another tab" {
  play(() => {
    cast = Cast()
    id = cast.ask(cast.ann, paid)
    first = cast.sam.open_tab(cast.address_of(id))
    first.type("Your reply to {paid}", "Yes.")
    cast.reword(cast.ann, id, Wording { text: cut })
    second = cast.sam.open_tab("/")
    expect is_warned(second)
    second.click("Continue here")
    expect second.value("Your reply to {cut}") == "Yes." and publish(second, cut)
  })
}

test "a reply that an earlier release kept is in its form, with no warning" {
  play(() => {
    cast = Cast()
    id = cast.ask(cast.ann, paid)
    leave_reply(cast, paid, "Yes.")
    tab = cast.sam.open_tab("/meetings")

    // Those releases stored nothing but the draft.
    for key in tab.stored_keys(:unsent) {
      if not key.starts_with("stet-draft/") { tab.store(:unsent, key, none) }
    }

    cast.reword(cast.ann, id, Wording { text: cut })
    tab.visit("/")
    expect tab.value("Your reply to {cut}") == "Yes." and not is_warned(tab)
    expect not publish(tab, cut) and replies_to(cast, id) == ["Yes."]
  })
}
