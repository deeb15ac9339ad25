// The secretary's work on a group, through the page.
import test_tabs { BrowserTab, css }
import server/scenarios { becomes_true, kill, start, wait }
import ./groups
import ./main { play }
import ./meetings { annual_meeting }
import ./stories { as_grouped, Backed, Story, ungrouped }

with scenarios, test_tabs

fn pick(tab: BrowserTab, search: Str, option: Str) {
  tab.type("Questions", search)
  tab.click(css("[role=option]", text: option))
}

test "the secretary makes a group, adds to it, changes its heading and dissolves it" {
  play(() => {
    story = Story()
    story.cast.dissolve(story.group)
    tab = story.cast.sam.open_tab("/")
    tab.click("Group similar questions")
    tab.type("Heading", " ")
    pick(tab, "bon", "Bonus? (ann)")
    tab.click("Make the group")
    expect tab.is_visible("Enter a heading of up to 100 characters.")
    tab.type("Heading", "Executive pay")
    tab.click("Make the group")
    expect tab.is_visible("A group has 2 to 20 questions.")
    pick(tab, "cy", "Pay? (cy)")
    tab.click("Make the group")
    expect story.outline() == as_grouped

    wait(1s)
    tab.click("Add questions to Executive pay")
    tab.type("Questions", "?")
    expect tab.texts(css("[role=option]")) == ["Debt? (fund)"]
    pick(tab, "debt", "Debt? (fund)")
    tab.click("Add to the group")
    expect tab.texts(css(".member h4")) == ["Bonus?", "Debt?", "Pay?"]
    tab.click("Take out of the group: Bonus?")
    tab.click("Change heading of Executive pay")
    tab.type("Heading", "Money")
    tab.click("Save heading")
    expect story.outline() == ["Bonus?", "Money: Debt?", "Money: Pay?"]

    tab.click("Dissolve Money")
    tab.click("Dissolve it")
    expect story.outline() == ungrouped
    expect tab.texts(css(".desk .backers strong")) == ["2", "2", "2"]
  })
}

test "a question that its asker took out isn't offered again, and the list says why" {
  play(() => {
    story = Story()
    tab = story.cast.sam.open_tab("/")
    story.take_out(story.cast.cy, story.pay)
    why = "Its asker took it out of a group, so it can't be grouped again."
    expect becomes_true(5s, () => tab.texts(css(".desk .barred")) == [why])
    tab.click("Group similar questions")
    tab.type("Questions", "?")
    expect tab.texts(css("[role=option]")) == ["Debt? (fund)", "Bonus? (ann)"]
  })
}

// ## The group's reply

fn begin_reply(story: Story) -> BrowserTab {
  tab = story.cast.sam.open_tab("/")
  tab.click("Reply to Executive pay")
  tab.type("Your reply to Executive pay", "It was 4 million.")
  tab
}

fn publish(tab: BrowserTab) {
  tab.click("Publish reply to Executive pay")
  tab.click("Publish")
}

test "a group's reply is kept while it waits, and is then published with no reload" {
  play(() => {
    story = Story(time_to_back: :day)
    begin_reply(story).close()
    wait(24h - 1m)
    tab = story.cast.sam.open_tab("/")
    expect tab.value("Your reply to Executive pay") == "It was 4 million."
    wait(55s)
    expect tab.is_disabled("Publish reply to Executive pay")
    expect becomes_true(8s, () => tab.is_enabled("Publish reply to Executive pay"))
    wait(1s)
    publish(tab)
    expect story.replies() == ["It was 4 million.", "", "It was 4 million."]
    expect tab.is_visible("Your reply has been published.")
  })
}

test "a group's reply leaves no draft, whatever the network does" {
  play(() => {
    story = Story()
    tab = begin_reply(story)
    tab.set_network(each(:ok, :lost_request(1), :lost_reply(1), :repeat(5s)))
    publish(tab)
    wait(45s)
    expect story.replies() == ["It was 4 million.", "", "It was 4 million."]
    for _ in 0..2 {
      expect tab.texts(css(".question h3")) == ["Debt?"] and not tab.screen().contains("4 million")
      tab.reload()
    }
  })
}

test "a reply for questions that have since changed is refused, and its text is kept" {
  moment = each("while he writes", "while he confirms", "on its way")
  play(() => {
    story = Story()
    story.add(story.debt)
    tab = begin_reply(story)
    if moment != "while he writes" { tab.click("Publish reply to Executive pay") }
    if moment == "on its way" {
      tab.set_network(:late_request(2s))
      tab.click("Publish")
    }

    story.take_out(story.cast.cy, story.pay)
    wait(5s)
    if moment == "while he writes" { publish(tab) }
    if moment == "while he confirms" { tab.click("Publish") }
    tab.set_network(:ok)
    wait(5s)
    expect story.replies() == ["", "", ""]
      and tab.has_text(css(".reply-form .form-error"), "changed")
    expect tab.value("Your reply to Executive pay") == "It was 4 million."

    publish(tab)
    expect story.replies() == ["It was 4 million.", "It was 4 million.", ""]
  })
}

test "a reply whose form goes while it's being confirmed isn't published, and its text is kept" {
  title = each("Executive pay", "Debt?")
  play(() => {
    story = Story()
    tab = story.cast.sam.open_tab("/")
    tab.click("Reply to {title}")
    tab.type("Your reply to {title}", "It was 4 million.")
    tab.click("Publish reply to {title}")
    if title == "Debt?" { story.add(story.debt) } else { story.take_out(story.cast.cy, story.pay) }
    wait(5s)
    expect tab.has_text(css("body"), "This page changed before you could answer")
    expect story.replies() == ["", "", ""] and not tab.is_visible("Your reply has been published.")
    for _ in 0..2 {
      expect tab.screen().contains("It was 4 million.")
      tab.reload()
    }
  })
}

test "a question's own draft outlasts its group, and the group's can be copied or discarded" {
  (is_begun_on_list, is_by_asker) = (each(true, false), each(false, true))
  play(() => {
    first = Story()
    cast = first.cast
    cast.dissolve(first.group)
    tab = cast.sam.open_tab(if is_begun_on_list { "/" } else { cast.address_of(first.bonus) })
    if is_begun_on_list { tab.click("Reply to Bonus?") }
    tab.type("Your reply to Bonus?", "There was no bonus.")
    story = Story { ..first, group: cast.group("Executive pay", [first.bonus, first.pay]) }
    expect becomes_true(5s, () => not tab.is_visible("Publish reply to Bonus?"))
    tab.visit("/")
    tab.click("Reply to Executive pay")
    tab.type("Your reply to Executive pay", "It was 4 million.")

    kill()
    start([])
    wait(1m)
    expect tab.texts(css(".member h4")) == ["Bonus?", "Pay?"]
    if is_by_asker {
      story.take_out(cast.cy, story.pay)
    } else {
      tab.click("Dissolve Executive pay")
      tab.click("Dissolve it")
    }

    wait(5s)
    for _ in 0..2 {
      expect tab.texts(css(".desk h3")) == ["Debt?", "Pay?", "Bonus?"]
      expect tab.value("Your reply to Bonus?") == "There was no bonus."
      expect tab.screen().contains("It was 4 million.")
      tab.reload()
    }

    expect tab.screen()
      .contains("Your reply to Executive pay\nIt was 4 million.\n[Discard]\n0 sent back")
    tab.click(css(".stranded button", text: "Discard"))
    tab.reload()
    expect not tab.screen().contains("4 million")
    expect tab.value("Your reply to Bonus?") == "There was no bonus."
  })
}

// ## A reply whose group is gone

fn notices(tab: BrowserTab) -> List<Text> { tab.texts(css(".stranded .alert")) }

fn notice_for(heading: Str) -> Text {
  "Your reply to {heading} is kept below, since its group is gone. You can copy it or discard it."
}

test "a dissolved group's text is at the top of its own meeting's list, and says why" {
  play(() => {
    Backed { cast, bonus, debt } = Backed()
    group = cast.group("Money", [bonus, debt])
    tab = cast.sam.open_tab("/")
    tab.click("Reply to Money")
    tab.type("Your reply to Money", "It was 4 million.")
    expect notices(tab).is_empty()
    cast.fund.send(Server.groups.take_out(group, debt))
    wait(5s)
    for _ in 0..2 {
      expect notices(tab) == [notice_for("Money")]
      [above, below] = tab.screen().split_text("It was 4 million.").list() else {
        panic("the text is shown once")
      }

      expect not above.contains("?") and below.contains("Bonus?") and below.contains("Debt?")
      tab.reload()
    }

    tab.visit("/meetings/{cast.ines.send(Server.meetings.add(annual_meeting()))}/desk")
    expect notices(tab).is_empty() and not tab.screen().contains("4 million")
    tab.visit("/meetings/{cast.meeting_id}/desk")
    tab.click("Discard")
    for _ in 0..2 {
      expect notices(tab).is_empty() and not tab.screen().contains("4 million")
      tab.reload()
    }
  })
}

test "no other text that has lost its form is said to have lost its group" {
  cause = each("its group has a reply", "its question is grouped", "its question is withdrawn")
  play(() => {
    story = Story()
    cast = story.cast
    loans = cast.ask(cast.bo, "Loans?")
    title = if cause == "its group has a reply" { "Executive pay" } else { "Loans?" }
    tab = cast.sam.open_tab("/")
    tab.click("Reply to {title}")
    tab.type("Your reply to {title}", "It was 4 million.")
    match cause {
      "its group has a reply" => cast.reply_to_group(story.group)
      "its question is grouped" => story.add(loans)
      else => cast.withdraw(cast.bo, loans)
    }

    wait(5s)
    expect notices(tab).is_empty()
    expect tab.screen().ends_with("Your reply to {title}\nIt was 4 million.\n[Discard]")

    // It joins a dissolved group's text, but the words are about that one alone.
    group = cast.group("Money", [story.debt, cast.ask(cast.ann, "Fees?")])
    wait(5s)
    tab.click("Reply to Money")
    tab.type("Your reply to Money", "It's in the report.")
    cast.dissolve(group)
    wait(5s)
    expect notices(tab) == [notice_for("Money")]
    expect ["It was 4 million.", "It's in the report."].all(
      it => tab.has_text(css(".stranded"), it)
    )
  })
}

test "a group's draft that an earlier release kept is still in its form" {
  play(() => {
    story = Story()
    tab = begin_reply(story)
    tab.visit("/meetings")
    tab.store(:unsent, "reply-bases", none)  // That release didn't keep these.
    [key] = tab.stored_keys(:unsent) else panic("there's one draft")
    stored = tab.stored(:unsent, key) else panic("it's listed")
    expect stored.contains(`"key":"` + "{story.group}/1[]")
    earlier = stored.replace("/group-reply/{story.group}", "/reply/{story.group}/1")
    expect earlier != stored
    tab.store(:unsent, key, earlier)
    tab.reload()
    tab.visit("/")
    expect tab.value("Your reply to Executive pay") == "It was 4 million."
    publish(tab)
    expect story.replies() == ["It was 4 million.", "", "It was 4 million."]
    expect tab.stored_keys(:unsent).is_empty()
  })
}
