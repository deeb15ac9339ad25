// What's being written stays on the device until it's sent or discarded. drafts_warned.tests has a
// reply whose question changes meanwhile, and drafts_lost.tests a text whose form goes.
import test_tabs { css }
import server/scenarios { becomes_true, wait }
import ./account { sign_in_by_form }
import ./board
import ./cast { Cast }
import ./main { play }
import ./secretary { begin_reply, publish }
import ./stories { Story }

with scenarios, test_tabs

// ## A question's reply

test "a reply that's typed during the wait is on the list after it, and no shareholder has seen it" {
  is_begun_on_list = each(true, false)
  play(() => {
    cast = Cast()
    cast.set_time_to_back(:day)
    id = cast.ask(cast.ann, "Why?")
    _ = cast.ask(cast.bo, "How?")
    first = cast.sam.open_tab(if is_begun_on_list { "/" } else { cast.address_of(id) })
    if is_begun_on_list { first.click("Reply to Why?") }
    first.type("Your reply to Why?", "It was 4 million.")
    first.close()
    asker = cast.ann.open_tab(cast.address_of(id))
    expect asker.is_visible("Why?") and not asker.screen().contains("4 million")
    asker.close()

    wait(49h)
    tab = cast.sam.open_tab("/")
    expect tab.value("Your reply to Why?") == "It was 4 million."
      and tab.is_visible("Reply to How?")
    expect cast.replies_to(id).is_empty()
    _ = publish(tab, "Why?")
    expect cast.replies_to(id) == ["It was 4 million."]

    // Nothing is left of the draft.
    for _ in 0..2 {
      expect not tab.screen().contains("4 million")
      tab.reload()
    }
  })
}

test "either reply outlasts a reload and a sign-out, until it's discarded" {
  is_second = each(false, true)
  play(() => {
    cast = Cast()
    id = cast.ask(cast.ann, "Why?")
    if is_second {
      cast.reply(id)
      cast.judge(id, no: [cast.ann])
    }

    tab = cast.sam.open_tab(cast.address_of(id))
    tab.type("Your reply to Why?", "It was 4 million.")
    tab.click("Publish reply to Why?")
    tab.press("escape")
    tab.reload()
    expect tab.value("Your reply to Why?") == "It was 4 million."

    for name in ["ann", "sam"] {
      tab.click("Your account")
      tab.click("Sign out")
      sign_in_by_form(tab, name, "a-password")
      tab.visit(cast.address_of(id))
      if name == "ann" { expect not tab.screen().contains("4 million") }
    }

    expect tab.value("Your reply to Why?") == "It was 4 million."
    expect tab.count(css("button", text: "Discard")) == 1
    tab.click("Discard")
    tab.reload()
    expect tab.value("Your reply to Why?") == "" and not tab.screen().contains("4 million")

    tab.type("Your reply to Why?", "It was 5 million.")
    tab.click("Discard reply to Why?")
    tab.click("Discard it")
    tab.reload()
    expect tab.value("Your reply to Why?") == "" and not tab.screen().contains("5 million")
  })
}

test "a reply is published once and leaves no draft, whatever the network does" {
  play(() => {
    cast = Cast()
    id = cast.ask(cast.ann, "Why?")
    tab = begin_reply(cast, "Why?", "It was 4 million.")
    tab.click("Publish reply to Why?")
    tab.set_network(each(:lost_request(1), :lost_reply(1), :repeat(5s)))
    tab.click("Publish")
    wait(45s)
    expect cast.card(id).latest?.number == 1
    tab.reload()
    expect tab.is_visible("Nothing to reply to") and not tab.screen().contains("4 million")
  })
}

// ## A group's reply

test "a group's reply is kept while it waits, and is then published with no reload" {
  play(() => {
    story = Story(time_to_back: :day)
    begin_reply(story.cast, "Executive pay", "It was 4 million.").close()
    wait(24h - 1m)
    tab = story.cast.sam.open_tab("/")
    expect tab.value("Your reply to Executive pay") == "It was 4 million."
    wait(55s)
    expect tab.is_disabled("Publish reply to Executive pay")
    expect becomes_true(8s, () => tab.is_enabled("Publish reply to Executive pay"))
    wait(1s)
    _ = publish(tab, "Executive pay")
    expect story.replies() == ["It was 4 million.", "", "It was 4 million."]
    expect tab.is_visible("Your reply has been published.")
  })
}

test "a group's reply leaves no draft, whatever the network does" {
  play(() => {
    story = Story()
    tab = begin_reply(story.cast, "Executive pay", "It was 4 million.")
    tab.set_network(each(:ok, :lost_request(1), :lost_reply(1), :repeat(5s)))
    _ = publish(tab, "Executive pay")
    wait(45s)
    expect story.replies() == ["It was 4 million.", "", "It was 4 million."]
    for _ in 0..2 {
      expect tab.texts(css(".question h3")) == ["Debt?"] and not tab.screen().contains("4 million")
      tab.reload()
    }
  })
}

test "a reply for questions that have since changed is refused, and its text is kept" {
  moment = each("while he writes", "while he confirms", "on its way")
  play(() => {
    story = Story()
    story.add(story.debt)
    tab = begin_reply(story.cast, "Executive pay", "It was 4 million.")
    if moment != "while he writes" { tab.click("Publish reply to Executive pay") }
    if moment == "on its way" {
      tab.set_network(:late_request(2s))
      tab.click("Publish")
    }

    story.take_out(story.cast.cy, story.pay)
    wait(5s)
    if moment == "while he writes" { _ = publish(tab, "Executive pay") }
    if moment == "while he confirms" { tab.click("Publish") }
    tab.set_network(:ok)
    wait(5s)
    expect story.replies() == ["", "", ""]
      and tab.has_text(css(".reply-form .form-error"), "changed")
    expect tab.value("Your reply to Executive pay") == "It was 4 million."

    _ = publish(tab, "Executive pay")
    expect story.replies() == ["It was 4 million.", "It was 4 million.", ""]
  })
}

test "a group's draft that an earlier release kept is still in its form" {
  play(() => {
    story = Story()
    tab = begin_reply(story.cast, "Executive pay", "It was 4 million.")
    tab.visit("/meetings")
    tab.store(:unsent, "reply-bases", none)  // That release didn't keep these.
    [key] = tab.stored_keys(:unsent) else panic("there's one draft")
    stored = tab.stored(:unsent, key) else panic("it's listed")
    expect stored.contains(`"key":"` + "{story.group}/1[]")
    earlier = stored.replace("/group-reply/{story.group}", "/reply/{story.group}/1")
    expect earlier != stored
    tab.store(:unsent, key, earlier)
    tab.reload()
    tab.visit("/")
    expect tab.value("Your reply to Executive pay") == "It was 4 million."
    _ = publish(tab, "Executive pay")
    expect story.replies() == ["It was 4 million.", "", "It was 4 million."]
    expect tab.stored_keys(:unsent).is_empty()
  })
}

// ## What a shareholder writes

test "a question that's being written outlasts its dialog, until it's saved or canceled" {
  (opener, saver) = each(("Ask a question", "Post question"), ("Reword", "Save question"))
  (is_reloaded, is_saved) = (each(false, true), each(false, true))
  play(() => {
    cast = Cast()
    id = cast.ask(cast.ann, "Why?")
    tab = cast.ann.open_tab(if opener == "Reword" { cast.address_of(id) } else { "/" })
    tab.click(opener)
    untouched = tab.value("Your question")
    tab.type("Your question", "How?")
    tab.type("Background (optional)", "See page 4.")
    if is_reloaded { tab.reload() } else { tab.press("escape") }
    tab.click(opener)
    expect tab.value("Your question") == "How?"
    expect tab.value("Background (optional)") == "See page 4."

    tab.click(if is_saved { saver } else { "Cancel" })
    cards = cast.ann.send(Server.board.listing(cast.meeting_id)).cards
    expect cards.count(card => card.subject.wording.text == "How?") == if is_saved { 1 } else { 0 }
    wait(1s)
    tab.click(opener)
    expect tab.value("Your question")
      == if is_saved and opener == "Reword" { "How?" } else { untouched }
  })
}

test "a verdict that was being written is still there after a reload" {
  play(() => {
    cast = Cast()
    id = cast.ask(cast.ann, "Why?")
    cast.reply(id)
    tab = cast.ann.open_tab(cast.address_of(id))
    tab.click("No, it didn't")
    tab.type("What was missing?", "A date.")
    wait(2s)
    tab.reload()
    expect tab.value("What was missing?") == "A date."
    tab.click("Give your verdict")
    expect tab.texts(css(".notes li")) == ["A date."]
  })
}
