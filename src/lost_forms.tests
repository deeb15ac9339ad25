// A kept text that has lost its form.
import test_tabs { BrowserTab, css }
import server/scenarios { wait }
import ./cast { Cast }
import ./groups
import ./main { play }
import ./meetings { annual_meeting }
import ./stories { Backed }

with scenarios, test_tabs

// ## Where it's found

const fees = "Fees were 4 million."

// It's at the bottom of its own meeting's list, and of no other, until it's discarded.
fn check_is_listed(cast: Cast, tab: BrowserTab) {
  other_id = cast.ines.send(Server.meetings.add(annual_meeting()))
  for _ in 0..2 {
    expect tab.texts(css(".draft dd")) == [fees]
    expect tab.texts(css("main")).all(it => it.ends_with("Your reply to Fees? {fees} Discard"))
    tab.visit("/meetings/{other_id}/desk")
    expect not tab.screen().contains(fees)
    tab.visit("/meetings/{cast.meeting_id}/desk")
  }

  tab.click("Discard")
  for _ in 0..2 {
    expect tab.count(css(".draft dd")) == 0
    tab.reload()
  }

  expect tab.stored_keys(:unsent).all(key => tab.stored(:unsent, key)?.contains(fees) == false)
}

test "a reply that was begun on its question's page is on the list once it has lost its form" {
  is_withdrawn = each(true, false)
  play(() => {
    cast = Cast()
    id = cast.ask(cast.ann, "Fees?")
    page = cast.sam.open_tab(cast.address_of(id))
    page.type("Your reply to Fees?", fees)
    page.close()
    if is_withdrawn { cast.withdraw(cast.ann, id) } else { cast.reply(id) }
    check_is_listed(cast, cast.sam.open_tab("/"))
  })
}

type Screen = list | page | report
type Ending = withdrawn | replied | second_replied | grouped | group_replied

fn address_of(cast: Cast, id: Str, screen: Screen) -> Text {
  match screen {
    :list => "/meetings/{cast.meeting_id}/desk"
    :page => cast.address_of(id)
    :report => "/meetings/{cast.meeting_id}/report"
  }
}

test "wherever a reply is begun, wherever he then is and however its form goes, the list has it" {
  set_time_limit(2m)
  (begun_on, then_on) = (each(Screen.list, :page), each(Screen.list, :page, :report))
  ending = Ending.all[each(0..Ending.all.size)]
  play(() => {
    cast = Cast()
    (id, other) = (cast.ask(cast.ann, "Fees?"), cast.ask(cast.bo, "Pay?"))
    if ending is :second_replied {
      cast.reply(id)
      cast.judge(id, no: [cast.ann])
    }

    tab = cast.sam.open_tab(address_of(cast, id, begun_on))
    if tab.is_visible("Reply to Fees?") { tab.click("Reply to Fees?") }
    tab.type("Your reply to Fees?", fees)
    tab.visit(address_of(cast, id, then_on))
    match ending {
      :withdrawn => cast.withdraw(cast.ann, id)
      :replied | :second_replied => cast.reply(id)
      :grouped => _ = cast.group("Money", [id, other])
      :group_replied => cast.reply_to_group(cast.group("Money", [id, other]))
    }

    wait(5s)
    if then_on is not :list { tab.visit(address_of(cast, id, :list)) }
    check_is_listed(cast, tab)
  })
}

test "it goes to the top with a dissolved group's text, and isn't listed while it has a form" {
  play(() => {
    Backed { cast, bonus, debt } = Backed()
    (id, group) = (cast.ask(cast.ann, "Fees?"), cast.group("Money", [bonus, debt]))
    (tab, page) = (cast.sam.open_tab("/"), cast.sam.open_tab(cast.address_of(id)))
    page.type("Your reply to Fees?", fees)
    tab.click("Reply to Money")
    tab.type("Your reply to Money", "Yes.")
    cast.dissolve(group)
    wait(5s)
    expect tab.texts(css(".draft dd")) == ["Yes."] and tab.is_visible("Reply to Fees?")
    cast.withdraw(cast.ann, id)
    wait(5s)
    expect tab.texts(css(".stranded dd")).sorted() == [fees, "Yes."]
    expect tab.count(css(".stranded .alert")) == 1
  })
}

// ## How it's shown

const link =
  "https://www.example.com/content/dam/investors/2027/Tern_Line_Annual_Report_and_Accounts_2026.pdf"

const outline = "Pay rose.\n\nDebt fell:\n   a. Loans\n   b. Bonds\n{link}"

// Drags over the last text that's shown, and copies it.
fn copy_kept_text(tab: BrowserTab) {
  last = css(".draft dd:last-child")
  box = tab.bounding_box(last)
  tab.point_at(css(".draft dt:last-of-type + dd"), 0.5, 5.0)
  tab.pointer_down()
  tab.point_at(last, box.width - 1.0, box.height - 5.0)
  tab.pointer_up()
  tab.press("ctrl+c")
}

test "a dissolved group's text fits a phone, and is copied just as it was typed" {
  set_time_limit(2m)
  play(() => {
    Backed { cast, bonus, debt } = Backed()
    group = cast.group("Money", [bonus, debt])
    tab = cast.sam.open_tab("/")
    tab.resize(390, 1_200)
    tab.click("Reply to Money")
    tab.type("Your reply to Money", outline)
    cast.fund.send(Server.groups.take_out(group, debt))
    wait(5s)
    copy_kept_text(tab)
    tab.click("Reply to Debt?")
    tab.press_in("Your reply to Debt?", "ctrl+v")
    expect tab.value("Your reply to Debt?") == outline
    expect not tab.overflows_horizontally(css("html"))
  })
}

type Loss = dissolved | withdrawn | replied_elsewhere | dialog_closed

// Types the text on a phone, and has its form go. Its label has a long word too.
fn lose_form(cast: Cast, loss: Loss, text: Str) -> BrowserTab {
  id = cast.ask(cast.ann, link)
  group = if loss is :dissolved { cast.group(link, [id, cast.ask(cast.bo, "Pay?")]) } else { "" }
  tab = match loss {
    :dissolved | :withdrawn => cast.sam.open_tab("/")
    :replied_elsewhere => cast.sam.open_tab(cast.address_of(id))
    :dialog_closed => cast.bo.open_tab("/")
  }

  tab.resize(390, 2_000)
  if loss is :dissolved | :withdrawn { tab.click("Reply to {link}") }
  if loss is :dialog_closed { tab.click("Ask a question") }
  tab.paste(
    if loss is :dialog_closed { "Background (optional)" } else { "Your reply to {link}" },
    text,
  )
  match loss {
    :dissolved => cast.dissolve(group)
    :withdrawn => cast.withdraw(cast.ann, id)
    :replied_elsewhere => cast.reply(id)
    :dialog_closed => tab.press("escape")
  }

  wait(5s)
  tab
}

test "however its form goes, a text keeps every space and line, and fits a phone" {
  set_time_limit(5m)
  loss = Loss.all[each(0..Loss.all.size)]
  text = each(
    "\n\n  Two  spaces \n\ta tab\n \n\n\n<b>&amp;</b> é 株{" ".repeat(200)}end  ",
    "{"x".repeat(400)}\n\n",
  )

  play(() => {
    cast = Cast()
    tab = lose_form(cast, loss, text)
    expect not tab.overflows_horizontally(css("html"))
    copy_kept_text(tab)
    other = cast.sam.open_tab(cast.address_of(cast.ask(cast.cy, "Debt?")))
    other.press_in("Your reply to Debt?", "ctrl+v")
    expect other.value("Your reply to Debt?") == text
  })
}

test "a reply that may have been published says so, and other screens link to it" {
  play(() => {
    cast = Cast()
    _ = cast.ask(cast.ann, "Fees?")
    tab = cast.sam.open_tab("/")
    tab.click("Reply to Fees?")
    tab.type("Your reply to Fees?", "Fees were 4 million.")
    tab.click("Publish reply to Fees?")
    tab.set_network(:lost_reply(100))
    tab.click("Publish")
    wait(1m)
    tab.set_network(:ok)
    tab.visit("/meetings")
    tab.click("See it")
    expect tab.has_text(css(".draft"), "This may already have been saved.")
    expect tab.texts(css(".draft dd")) == ["Fees were 4 million."]
    tab.click("It was saved")
    tab.reload()
    expect not tab.screen().contains("4 million")
  })
}

test "a text that the device couldn't store is still shown, and says so" {
  play(() => {
    cast = Cast()
    id = cast.ask(cast.ann, "Fees?")
    tab = cast.sam.open_tab("/")
    tab.click("Reply to Fees?")
    tab.set_storage_full(true)
    tab.type("Your reply to Fees?", "Fees were 4 million.")
    cast.withdraw(cast.ann, id)
    wait(5s)
    expect tab.texts(css(".draft dd")) == ["Fees were 4 million."]
    expect tab.has_text(css(".draft"), "This device couldn't keep it")
  })
}

// The drafts library does this for a reply that was begun on one screen and edited on another.
test "a notice that quotes a text fits a phone too" {
  set_time_limit(2m)
  play(() => {
    cast = Cast()
    id = cast.ask(cast.ann, "Fees?")
    tab = cast.sam.open_tab(cast.address_of(id))
    tab.resize(390, 800)
    tab.paste("Your reply to Fees?", "See ")
    tab.click("Your list")
    tab.paste("Your reply to Fees?", link)
    cast.withdraw(cast.ann, id)
    wait(5s)
    expect tab.has_text(css("#notices"), link)
    expect not tab.overflows_horizontally(css("#notices, #notices *"))
  })
}
