// The secretary's list, and writing replies through the page.
import calls { Seen }
import test_tabs { css }
import server/scenarios { becomes_true, wait }
import ./account { sign_in_by_form }
import ./board
import ./cast { Cast }
import ./main { play }
import ./questions { Wording }
import ./stories { ask_one_of_each }

with scenarios, test_tabs

test "the secretary's list has just what's owed a reply, with what was dodged on top" {
  play(() => {
    cast = Cast()
    ask_one_of_each(cast)
    tab = cast.sam.open_tab("/")
    expect tab.texts(css(".desk .about h3")) == ["Bonus?", "Climate?", "Wages?", "Buyback?"]
    expect tab.texts(css(".summary")) == ["1 sent back, 3 waiting for a first reply"]
    expect tab.texts(css(".notes li")) == ["The figures."]
    tab.type("Order", "newest")
    expect tab.texts(css(".desk .about h3")) == ["Bonus?", "Wages?", "Climate?", "Buyback?"]
  })
}

test "a question leaves the list with its reply, and comes back above a more popular one" {
  play(() => {
    cast = Cast()
    id = cast.ask(cast.ann, "Why?")
    wait(1s)
    _ = cast.ask(cast.fund, "How?", backers: [cast.bo, cast.cy])
    tab = cast.sam.open_tab("/")
    tab.click("Reply to Why?")
    tab.click("Publish reply to Why?")
    expect tab.is_visible("Write a reply of up to 5,000 characters.")
    tab.type("Your reply to Why?", "No comment.")
    tab.click("Publish reply to Why?")
    expect tab.has_text(css("dialog"), "The question's 1 backer will be asked to judge it.")
    tab.click("Publish")
    expect tab.texts(css(".desk .about h3")) == ["How?"]

    cast.judge(id, no: [cast.ann])
    expect becomes_true(5s, () => tab.texts(css(".desk .about h3")) == ["Why?", "How?"])
    for order in ["shares", "newest"] {
      tab.type("Order", order)
      expect tab.texts(css(".desk .about h3")) == ["Why?", "How?"]
    }

    expect tab.is_visible("No comment.") and tab.value("Your reply to Why?") == ""
    wait(1s)
    tab.type("Your reply to Why?", "It was 4 million.")
    tab.click("Publish reply to Why?")
    tab.click("Publish")
    cast.judge(id, yes: [cast.ann])
    expect cast.card(id).status is :answered
  })
}

test "only the secretary has a list, or a reply form on a question's screen" {
  play(() => {
    cast = Cast()
    expect cast.sam.open_tab("/").is_visible("Nothing to reply to")
    id = cast.ask(cast.ann, "Why?")
    for other in [copy cast.ann, copy cast.ines] {
      tab = other.open_tab(cast.address_of(id))
      expect not tab.is_visible("Your list") and not tab.is_visible("Publish reply to Why?")
      expect other.send(Server.board.desk(cast.meeting_id)) fails e and e.kind is :forbidden
    }

    tab = cast.sam.open_tab(cast.address_of(id))
    tab.type("Your reply to Why?", "Because.")
    tab.click("Publish reply to Why?")
    tab.click("Publish")
    expect tab.is_visible("Being judged") and not tab.is_visible("Publish reply to Why?")
  })
}

// ## A reply that's being written

test "a reply that's typed during the wait is on the list after it, and no shareholder has seen it" {
  is_begun_on_list = each(true, false)
  play(() => {
    cast = Cast()
    cast.set_time_to_back(:day)
    id = cast.ask(cast.ann, "Why?")
    _ = cast.ask(cast.bo, "How?")
    first = cast.sam.open_tab(if is_begun_on_list { "/" } else { cast.address_of(id) })
    if is_begun_on_list { first.click("Reply to Why?") }
    first.type("Your reply to Why?", "It was 4 million.")
    first.close()
    asker = cast.ann.open_tab(cast.address_of(id))
    expect asker.is_visible("Why?") and not asker.screen().contains("4 million")
    asker.close()

    wait(49h)
    tab = cast.sam.open_tab("/")
    expect tab.value("Your reply to Why?") == "It was 4 million."
      and tab.is_visible("Reply to How?")
    expect cast.replies_to(id).is_empty()
    tab.click("Publish reply to Why?")
    tab.click("Publish")
    expect cast.replies_to(id) == ["It was 4 million."]

    // Nothing is left of the draft.
    for _ in 0..2 {
      expect not tab.screen().contains("4 million")
      tab.reload()
    }
  })
}

test "either reply outlasts a reload and a sign-out, until it's discarded" {
  is_second = each(false, true)
  play(() => {
    cast = Cast()
    id = cast.ask(cast.ann, "Why?")
    if is_second {
      cast.reply(id)
      cast.judge(id, no: [cast.ann])
    }

    tab = cast.sam.open_tab(cast.address_of(id))
    tab.type("Your reply to Why?", "It was 4 million.")
    tab.click("Publish reply to Why?")
    tab.press("escape")
    tab.reload()
    expect tab.value("Your reply to Why?") == "It was 4 million."

    for name in ["ann", "sam"] {
      tab.click("Your account")
      tab.click("Sign out")
      sign_in_by_form(tab, name, "a-password")
      tab.visit(cast.address_of(id))
      if name == "ann" { expect not tab.screen().contains("4 million") }
    }

    expect tab.value("Your reply to Why?") == "It was 4 million."
    expect tab.count(css("button", text: "Discard")) == 1
    tab.click("Discard")
    tab.reload()
    expect tab.value("Your reply to Why?") == "" and not tab.screen().contains("4 million")

    tab.type("Your reply to Why?", "It was 5 million.")
    tab.click("Discard reply to Why?")
    tab.click("Discard it")
    tab.reload()
    expect tab.value("Your reply to Why?") == "" and not tab.screen().contains("5 million")
  })
}

test "a draft stays through a rewording, and can be read once its question has gone" {
  play(() => {
    cast = Cast()
    cast.set_time_to_back(:hour)
    id = cast.ask(cast.ann, "Why?")
    tab = cast.sam.open_tab("/")
    tab.click("Reply to Why?")
    tab.type("Your reply to Why?", "It was 4 million.")
    cast.reword(cast.ann, id, Wording { text: "How?" })
    wait(5s)
    expect tab.value("Your reply to How?") == "It was 4 million."
    cast.ann.send(Server.questions.withdraw(Seen.of(cast.card(id).subject)))
    wait(5s)
    for _ in 0..2 {
      expect tab.screen().contains("It was 4 million.")
      tab.reload()
    }
  })
}

test "a reply is published once and leaves no draft, whatever the network does" {
  play(() => {
    cast = Cast()
    id = cast.ask(cast.ann, "Why?")
    tab = cast.sam.open_tab("/")
    tab.click("Reply to Why?")
    tab.type("Your reply to Why?", "It was 4 million.")
    tab.click("Publish reply to Why?")
    tab.set_network(each(:lost_request(1), :lost_reply(1), :repeat(5s)))
    tab.click("Publish")
    wait(45s)
    expect cast.card(id).latest?.number == 1
    tab.reload()
    expect tab.is_visible("Nothing to reply to") and not tab.screen().contains("4 million")
  })
}
