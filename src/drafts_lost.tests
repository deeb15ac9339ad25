// A kept text that has lost its form.
import test_tabs { BrowserTab, css }
import server/scenarios { becomes_true, kill, start, wait }
import ./cast { Cast }
import ./groups
import ./main { play }
import ./questions { Wording }
import ./secretary { begin_reply, Screen, type_reply }
import ./stories { Backed, Story }

with scenarios, test_tabs

// ## Where it's found

const fees = "Fees were 4 million."

// It's at the bottom of its own meeting's list, and of no other, until it's discarded.
fn check_is_listed(cast: Cast, tab: BrowserTab) {
  other = cast.at_another_meeting()
  for _ in 0..2 {
    expect tab.texts(css(".draft dd")) == [fees]
    expect tab.texts(css("main")).all(it => it.ends_with("Your reply to Fees? {fees} Discard"))
    tab.visit(Screen.list.address(other))
    expect not tab.screen().contains(fees)
    tab.visit(Screen.list.address(cast))
  }

  tab.click("Discard")
  for _ in 0..2 {
    expect tab.count(css(".draft dd")) == 0
    tab.reload()
  }

  expect tab.stored_keys(:unsent).all(key => tab.stored(:unsent, key)?.contains(fees) == false)
}

test "a reply that was begun on its question's page is on the list once it has lost its form" {
  is_withdrawn = each(true, false)
  play(() => {
    cast = Cast()
    id = cast.ask(cast.ann, "Fees?")
    page = cast.sam.open_tab(cast.address_of(id))
    page.type("Your reply to Fees?", fees)
    page.close()
    if is_withdrawn { cast.withdraw(cast.ann, id) } else { cast.reply(id) }
    check_is_listed(cast, cast.sam.open_tab("/"))
  })
}

type Ending = withdrawn | replied | second_replied | grouped | group_replied

test "wherever a reply is begun, wherever he then is and however its form goes, the list has it" {
  set_time_limit(2m)
  (begun_on, then_on) = (each(Screen.list, :page), each(Screen.list, :page, :report))
  ending = Ending.all[each(0..Ending.all.size)]
  play(() => {
    cast = Cast()
    (id, other) = (cast.ask(cast.ann, "Fees?"), cast.ask(cast.bo, "Pay?"))
    if ending is :second_replied {
      cast.reply(id)
      cast.judge(id, no: [cast.ann])
    }

    tab = cast.sam.open_tab(begun_on.address(cast, id))
    if tab.is_visible("Reply to Fees?") { tab.click("Reply to Fees?") }
    tab.type("Your reply to Fees?", fees)
    tab.visit(then_on.address(cast, id))
    match ending {
      :withdrawn => cast.withdraw(cast.ann, id)
      :replied | :second_replied => cast.reply(id)
      :grouped => _ = cast.group("Money", [id, other])
      :group_replied => cast.reply_to_group(cast.group("Money", [id, other]))
    }

    wait(5s)
    if then_on is not :list { tab.visit(Screen.list.address(cast)) }
    check_is_listed(cast, tab)
  })
}

test "a first reply that was overtaken isn't put in the form for the second" {
  play(() => {
    cast = Cast()
    id = cast.ask(cast.ann, "Bonus?", backers: [cast.bo])
    page = cast.sam.open_tab(cast.address_of(id))
    page.type("Your reply to Bonus?", "First try.")
    page.close()
    cast.reply(id)
    cast.judge(id, no: [cast.ann, cast.bo])
    tab = cast.sam.open_tab("/")
    expect tab.has_text(css(".reply-form"), "Your second reply")
    expect tab.value("Your reply to Bonus?") == "" and tab.count(css(".reply-form .alert")) == 0
    expect tab.screen().ends_with("Your reply to Bonus?\nFirst try.\n[Discard]")
    tab.click("Discard")
    tab.reload()
    expect not tab.screen().contains("First try.")
  })
}

test "a draft stays through a rewording, and can be read once its question has gone" {
  play(() => {
    cast = Cast()
    cast.set_time_to_back(:hour)
    id = cast.ask(cast.ann, "Why?")
    tab = begin_reply(cast, "Why?", "It was 4 million.")
    cast.reword(cast.ann, id, Wording { text: "How?" })
    wait(5s)
    expect tab.value("Your reply to How?") == "It was 4 million."
    cast.withdraw(cast.ann, id)
    wait(5s)
    for _ in 0..2 {
      expect tab.screen().contains("It was 4 million.")
      tab.reload()
    }
  })
}

test "a reply whose form goes while it's being confirmed isn't published, and its text is kept" {
  title = each("Executive pay", "Debt?")
  play(() => {
    story = Story()
    tab = begin_reply(story.cast, title, "It was 4 million.")
    tab.click("Publish reply to {title}")
    if title == "Debt?" { story.add(story.debt) } else { story.take_out(story.cast.cy, story.pay) }
    wait(5s)
    expect tab.has_text(css("body"), "This page changed before you could answer")
    expect story.replies() == ["", "", ""] and not tab.is_visible("Your reply has been published.")
    for _ in 0..2 {
      expect tab.screen().contains("It was 4 million.")
      tab.reload()
    }
  })
}

// ## A reply whose group is gone

fn notices(tab: BrowserTab) -> List<Text> { tab.texts(css(".stranded .alert")) }

fn notice_for(heading: Str) -> Text {
  "Your reply to {heading} is kept below, since its group is gone. You can copy it or discard it."
}

test "a dissolved group's text is at the top of its own meeting's list, and says why" {
  play(() => {
    Backed { cast, bonus, debt } = Backed()
    group = cast.group("Money", [bonus, debt])
    tab = begin_reply(cast, "Money", "It was 4 million.")
    expect notices(tab).is_empty()
    cast.fund.send(Server.groups.take_out(group, debt))
    wait(5s)
    for _ in 0..2 {
      expect notices(tab) == [notice_for("Money")]
      [above, below] = tab.screen().split_text("It was 4 million.").list() else {
        panic("the text is shown once")
      }

      expect not above.contains("?") and below.contains("Bonus?") and below.contains("Debt?")
      tab.reload()
    }

    tab.visit(Screen.list.address(cast.at_another_meeting()))
    expect notices(tab).is_empty() and not tab.screen().contains("4 million")
    tab.visit(Screen.list.address(cast))
    tab.click("Discard")
    for _ in 0..2 {
      expect notices(tab).is_empty() and not tab.screen().contains("4 million")
      tab.reload()
    }
  })
}

test "no other text that has lost its form is said to have lost its group" {
  cause = each("its group has a reply", "its question is grouped", "its question is withdrawn")
  play(() => {
    story = Story()
    cast = story.cast
    loans = cast.ask(cast.bo, "Loans?")
    title = if cause == "its group has a reply" { "Executive pay" } else { "Loans?" }
    tab = begin_reply(cast, title, "It was 4 million.")
    match cause {
      "its group has a reply" => cast.reply_to_group(story.group)
      "its question is grouped" => story.add(loans)
      else => cast.withdraw(cast.bo, loans)
    }

    wait(5s)
    expect notices(tab).is_empty()
    expect tab.screen().ends_with("Your reply to {title}\nIt was 4 million.\n[Discard]")

    // It joins a dissolved group's text, but the words are about that one alone.
    group = cast.group("Money", [story.debt, cast.ask(cast.ann, "Fees?")])
    wait(5s)
    type_reply(tab, "Money", "It's in the report.")
    cast.dissolve(group)
    wait(5s)
    expect notices(tab) == [notice_for("Money")]
    expect ["It was 4 million.", "It's in the report."].all(
      it => tab.has_text(css(".stranded"), it)
    )
  })
}

test "it goes to the top with a dissolved group's text, and isn't listed while it has a form" {
  play(() => {
    Backed { cast, bonus, debt } = Backed()
    (id, group) = (cast.ask(cast.ann, "Fees?"), cast.group("Money", [bonus, debt]))
    (tab, page) = (cast.sam.open_tab("/"), cast.sam.open_tab(cast.address_of(id)))
    page.type("Your reply to Fees?", fees)
    type_reply(tab, "Money", "Yes.")
    cast.dissolve(group)
    wait(5s)
    expect tab.texts(css(".draft dd")) == ["Yes."] and tab.is_visible("Reply to Fees?")
    cast.withdraw(cast.ann, id)
    wait(5s)
    expect tab.texts(css(".stranded dd")).sorted() == [fees, "Yes."]
    expect tab.count(css(".stranded .alert")) == 1
  })
}

test "a question's own draft outlasts its group, and the group's can be copied or discarded" {
  (is_begun_on_list, is_by_asker) = (each(true, false), each(false, true))
  play(() => {
    first = Story()
    cast = first.cast
    cast.dissolve(first.group)
    tab = cast.sam.open_tab(if is_begun_on_list { "/" } else { cast.address_of(first.bonus) })
    if is_begun_on_list { tab.click("Reply to Bonus?") }
    tab.type("Your reply to Bonus?", "There was no bonus.")
    story = Story { ..first, group: cast.group("Executive pay", [first.bonus, first.pay]) }
    expect becomes_true(5s, () => not tab.is_visible("Publish reply to Bonus?"))
    tab.visit("/")
    type_reply(tab, "Executive pay", "It was 4 million.")

    kill()
    start([])
    wait(1m)
    expect tab.texts(css(".member h4")) == ["Bonus?", "Pay?"]
    if is_by_asker {
      story.take_out(cast.cy, story.pay)
    } else {
      tab.click("Dissolve Executive pay")
      tab.click("Dissolve it")
    }

    wait(5s)
    for _ in 0..2 {
      expect tab.texts(css(".with-replies h3")) == ["Debt?", "Pay?", "Bonus?"]
      expect tab.value("Your reply to Bonus?") == "There was no bonus."
      expect tab.screen().contains("It was 4 million.")
      tab.reload()
    }

    expect tab.screen()
      .contains("Your reply to Executive pay\nIt was 4 million.\n[Discard]\n0 sent back")
    tab.click(css(".stranded button", text: "Discard"))
    tab.reload()
    expect not tab.screen().contains("4 million")
    expect tab.value("Your reply to Bonus?") == "There was no bonus."
  })
}

// ## How it's shown

const link =
  "https://www.example.com/content/dam/investors/2027/Tern_Line_Annual_Report_and_Accounts_2026.pdf"

const outline = "Pay rose.\n\nDebt fell:\n   a. Loans\n   b. Bonds\n{link}"

// Drags over the last text that's shown, and copies it.
fn copy_kept_text(tab: BrowserTab) {
  last = css(".draft dd:last-child")
  box = tab.bounding_box(last)
  tab.point_at(css(".draft dt:last-of-type + dd"), 0.5, 5.0)
  tab.pointer_down()
  tab.point_at(last, box.width - 1.0, box.height - 5.0)
  tab.pointer_up()
  tab.press("ctrl+c")
}

test "a dissolved group's text fits a phone, and is copied just as it was typed" {
  set_time_limit(2m)
  play(() => {
    Backed { cast, bonus, debt } = Backed()
    group = cast.group("Money", [bonus, debt])
    tab = cast.sam.open_tab("/")
    tab.resize(390, 1_200)
    type_reply(tab, "Money", outline)
    cast.fund.send(Server.groups.take_out(group, debt))
    wait(5s)
    copy_kept_text(tab)
    tab.click("Reply to Debt?")
    tab.press_in("Your reply to Debt?", "ctrl+v")
    expect tab.value("Your reply to Debt?") == outline
    expect not tab.overflows_horizontally(css("html"))
  })
}

type Loss = dissolved | withdrawn | replied_elsewhere | dialog_closed

// Types the text on a phone, and has its form go. Its label has a long word too.
fn lose_form(cast: Cast, loss: Loss, text: Str) -> BrowserTab {
  id = cast.ask(cast.ann, link)
  group = if loss is :dissolved { cast.group(link, [id, cast.ask(cast.bo, "Pay?")]) } else { "" }
  tab = match loss {
    :dissolved | :withdrawn => cast.sam.open_tab("/")
    :replied_elsewhere => cast.sam.open_tab(cast.address_of(id))
    :dialog_closed => cast.bo.open_tab("/")
  }

  tab.resize(390, 2_000)
  if loss is :dissolved | :withdrawn { tab.click("Reply to {link}") }
  if loss is :dialog_closed { tab.click("Ask a question") }
  tab.paste(
    if loss is :dialog_closed { "Background (optional)" } else { "Your reply to {link}" },
    text,
  )
  match loss {
    :dissolved => cast.dissolve(group)
    :withdrawn => cast.withdraw(cast.ann, id)
    :replied_elsewhere => cast.reply(id)
    :dialog_closed => tab.press("escape")
  }

  wait(5s)
  tab
}

test "however its form goes, a text keeps every space and line, and fits a phone" {
  set_time_limit(5m)
  loss = Loss.all[each(0..Loss.all.size)]
  text = each(
    "\n\n  Two  spaces \n\ta tab\n \n\n\n<b>&amp;</b> é 株{" ".repeat(200)}end  ",
    "{"x".repeat(400)}\n\n",
  )

  play(() => {
    cast = Cast()
    tab = lose_form(cast, loss, text)
    expect not tab.overflows_horizontally(css("html"))
    copy_kept_text(tab)
    other = cast.sam.open_tab(cast.address_of(cast.ask(cast.cy, "Debt?")))
    other.press_in("Your reply to Debt?", "ctrl+v")
    expect other.value("Your reply to Debt?") == text
  })
}

test "a reply that may have been published says so, and other screens link to it" {
  play(() => {
    cast = Cast()
    _ = cast.ask(cast.ann, "Fees?")
    tab = begin_reply(cast, "Fees?", "Fees were 4 million.")
    tab.click("Publish reply to Fees?")
    tab.set_network(:lost_reply(100))
    tab.click("Publish")
    wait(1m)
    tab.set_network(:ok)
    tab.visit("/meetings")
    tab.click("See it")
    expect tab.has_text(css(".draft"), "This may already have been saved.")
    expect tab.texts(css(".draft dd")) == ["Fees were 4 million."]
    tab.click("It was saved")
    tab.reload()
    expect not tab.screen().contains("4 million")
  })
}

test "a text that the device couldn't store is still shown, and says so" {
  play(() => {
    cast = Cast()
    id = cast.ask(cast.ann, "Fees?")
    tab = cast.sam.open_tab("/")
    tab.click("Reply to Fees?")
    tab.set_storage_full(true)
    tab.type("Your reply to Fees?", "Fees were 4 million.")
    cast.withdraw(cast.ann, id)
    wait(5s)
    expect tab.texts(css(".draft dd")) == ["Fees were 4 million."]
    expect tab.has_text(css(".draft"), "This device couldn't keep it")
  })
}

// The drafts library does this for a reply that was begun on one screen and edited on another.
test "a notice that quotes a text fits a phone too" {
  set_time_limit(2m)
  play(() => {
    cast = Cast()
    id = cast.ask(cast.ann, "Fees?")
    tab = cast.sam.open_tab(cast.address_of(id))
    tab.resize(390, 800)
    tab.paste("Your reply to Fees?", "See ")
    tab.click("Your list")
    tab.paste("Your reply to Fees?", link)
    cast.withdraw(cast.ann, id)
    wait(5s)
    expect tab.has_text(css("#notices"), link)
    expect not tab.overflows_horizontally(css("#notices, #notices *"))
  })
}
