// A grouped question's page, and the screen where a backer judges a group's reply.
import test_tabs { BrowserTab, css }
import server/scenarios { becomes_true }
import ./account { joined }
import ./board
import ./main { play }
import ./stories { Story, ungrouped }

with scenarios, test_tabs

test "a grouped question's page gives the heading and links to the others, before and after the reply" {
  play(() => {
    story = Story()
    cast = story.cast
    story.add(story.debt)
    tab = cast.bo.open_tab(cast.address_of(story.bonus))
    for is_replied in [false, true] {
      if is_replied { cast.reply_to_group(story.group) }
      tab.visit(cast.address_of(story.bonus))
      expect tab.texts(css(".label")) == ["Grouped by the company under Executive pay"]
      expect tab.texts(css(".companions li a")) == ["Debt?", "Pay?"]
      tab.click("Pay?")
      expect tab.texts(css(".companions li a")) == ["Bonus?", "Debt?"]
    }

    tab.click("See the reply with all of its questions")
    expect tab.title() == "Executive pay"
    expect tab.texts(css(".sections [aria-current]")) == ["Questions"]
  })
}

test "a waiting question's page has the group's time, and no reply form until it's taken out" {
  play(() => {
    story = Story(time_to_back: :day)
    address = story.cast.address_of(story.bonus)
    (ann, sam) = (story.cast.ann.open_tab(address), story.cast.sam.open_tab(address))
    expect ann.texts(css(".wait")) == ["A reply may first come on Mar 2, 2027, 3:00 PM"]
    expect not sam.is_visible("Publish reply to Bonus?")
    expect sam.is_visible("Reply to the group on your list")
      and not ann.is_visible("Reply to the group on your list")
    ann.click("Take out of the group: Bonus?")
    ann.click("Take it out")
    expect story.outline() == ungrouped and ann.count(css(".companions")) == 0
    expect ann.texts(css(".wait")) == ["A reply may first come on Mar 2, 2027, 10:00 AM"]
    expect becomes_true(5s, () => sam.is_visible("Publish reply to Bonus?"))
  })
}

fn in_form(question: Str, tag: Str, text: Str? = none) -> Text {
  css("form[aria-label='Your verdict on {question}'] {tag}", text: text)
}

fn verdict_forms(tab: BrowserTab) -> Int { tab.count(css("form.verdict")) }

test "a backer judges each question that they backed on one screen, and no other" {
  play(() => {
    Story { cast, bonus, pay, group, .. } = Story()
    address = "/meetings/{cast.meeting_id}/groups/{group}"
    expect cast.bo.open_tab(address).is_visible("This group has no reply yet.")
    cast.reply_to_group(group, "It's in the report.")
    ann = cast.ann.open_tab(address)
    expect verdict_forms(ann) == 1 and ann.is_visible(in_form("Bonus?", "fieldset"))
    expect ann.texts(css(".question h3")) == ["Bonus?", "Pay?"]
    expect verdict_forms(cast.fund.open_tab(address)) == 0
    mal = joined("mal")
    expect mal.send(Server.board.group(cast.meeting_id, group)) fails e and e.kind is :not_found
    expect mal.send(Server.board.companions(bonus)) fails e and e.kind is :not_found

    tab = cast.bo.open_tab(address)
    expect tab.texts(css(".reply .prose")) == ["It's in the report."] and verdict_forms(tab) == 2
    tab.click(in_form("Pay?", "input[value=missing]"))
    tab.type(in_form("Pay?", "textarea"), "The sum.")
    tab.click(in_form("Bonus?", "input[value=answered]"))
    tab.click(in_form("Bonus?", "button"))
    expect cast.card(pay).latest?.tally.judges() == 0
    tab.click(in_form("Pay?", "button"))
    expect tab.texts(css(".verdict p"))
      == ["You said that this answered it.", "You said that this didn't answer it."]

    cast.judge(bonus, yes: [cast.ann])
    cast.judge(pay, yes: [cast.cy])
    expect becomes_true(5s, () => tab.texts(css(".about .badge")) == ["Answered", "Sent back"])
    expect tab.texts(css(".is-returned .meter p"))
      == ["By people 1 of 2 50%", "By shares 300 of 500 60%"]
    expect tab.texts(css(".is-returned .notes li")) == ["The sum."]

    cast.reply(pay, "4 million.")
    expect becomes_true(5s, () => tab.is_visible("Read its second reply"))
    tab.click("Read its second reply")
    expect tab.texts(css(".reply .prose")) == ["It's in the report.", "4 million."]
  })
}

test "each form is right under its question, on a wide screen and on a phone" {
  width = each(1_280, 390)
  play(() => {
    Story { cast, pay, group, .. } = Story()
    cast.reply_to_group(group)
    cast.judge(pay, no: [cast.cy])
    tab = cast.bo.open_tab("/meetings/{cast.meeting_id}/groups/{group}")
    tab.resize(width, 800)
    (questions, forms) =
      (tab.bounding_boxes(css(".about")), tab.bounding_boxes(css("form.verdict")))
    expect questions.size == 2 and forms.size == 2
    for i, question in questions {
      expect 0.0 <= forms[i].y - (question.y + question.height) <= 40.0
    }

    expect not tab.overflows_horizontally(css("main"))
  })
}
