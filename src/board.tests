import test_tabs { BrowserTab, css }
import server/backend
import server/private_rows { Private }
import server/scenarios { becomes_true, wait }
import ./cast { Cast }
import ./main { play }
import ./questions { Wording }
import ./replies
import ./state { Holding }
import ./stories { ask_one_of_each }

with scenarios, test_tabs

test "a shareholder asks a question, and another backs it and then thinks again" {
  play(() => {
    cast = Cast()
    (ann, fund) = (cast.ann.open_tab("/"), cast.fund.open_tab("/"))
    expect ann.is_visible("No questions yet")
    expect ann.texts(css(".facts .mine dd")) == ["100 shares"]
    ann.click("Ask a question")
    ann.type("Your question", " ")
    ann.click("Post question")
    expect ann.is_visible("Ask your question in up to 300 characters.")
    ann.type("Your question", "Why?")
    ann.click("Post question")
    expect ann.texts(css(".backing")) == ["Backed by 100 shares (2%)"]
    expect not ann.is_visible("Back Why?")

    wait(2s)
    fund.click("Back Why?")
    expect fund.attribute("Back Why?", "aria-pressed") == "true"
    expect becomes_true(5s, () => ann.texts(css(".backing")) == ["Backed by 4,500 shares (90%)"])
    expect ann.texts(css(".backers strong")) == ["2"]
    fund.click("Back Why?")
    expect fund.texts(css(".backers strong")) == ["1"]
  })
}

test "a question was asked just now, until its first minute is over" {
  play(() => {
    cast = Cast()
    (ann, bo) = (cast.ann.open_tab("/"), cast.bo.open_tab("/"))
    _ = cast.ask(cast.ann, "Why?")
    wait(5s)
    expect bo.has_text(css(".byline"), "Asked by ann just now")
    for _ in 0..10 {
      expect ann.has_text(css(".byline"), "Asked by you just now")
      wait(5s)
    }

    wait(6s)
    expect ann.has_text(css(".byline"), "Asked by you 1 minute ago")
    wait(1m)
    expect bo.has_text(css(".byline"), "Asked by ann 2 minutes ago")
  })
}

test "an asker is warned that a new question shows their shares beside their name" {
  play(() => {
    cast = Cast()
    tab = cast.bo.open_tab("/")
    tab.click("Ask a question")
    expect tab.has_text(css("dialog"), "everyone at this meeting can see how many shares you hold")
    tab.type("Your question", "Why?")
    tab.click("Post question")
    onlooker = cast.cy.open_tab("/")
    expect onlooker.has_text(css(".question .byline"), "Asked by bo")
    expect onlooker.texts(css(".backing")) == ["Backed by 200 shares (4%)"]
  })
}

test "a dodged question is at the top in any order, and the rest are ranked as asked" {
  play(() => {
    cast = Cast()
    ask_one_of_each(cast)
    tab = cast.cy.open_tab("/")
    for (order, waiting) in [
      ("people", "Climate? Wages? Buyback?"),
      ("shares", "Buyback? Climate? Wages?"),
      ("newest", "Wages? Climate? Buyback?"),
    ] {
      tab.type("Order", order)
      expect tab.texts(css(".question h3")).join(" ") == "Bonus? {waiting} Debt? Auditor? Dividend?"
    }

    expect tab.texts(css(".list-section > h2")) == [
      "Sent back for one more reply 1",
      "Waiting for a reply 3",
      "Being judged 1",
      "Not answered after two replies 1",
      "Answered 1",
    ]
  })
}

test "a tie by backers is settled by shares, and a tie by shares by backers, and then by age" {
  play(() => {
    cast = Cast()
    _ = cast.ask(cast.cy, "Tax?")
    wait(1s)
    _ = cast.ask(cast.ann, "Fees?", backers: [cast.bo])
    wait(1s)
    _ = cast.ask(cast.bo, "Debt?", backers: [cast.cy])
    wait(1s)
    _ = cast.ask(cast.cy, "Pay?", backers: [cast.bo])
    wait(1s)
    _ = cast.ask(cast.fund, "Buyback?")
    for tab in [cast.ann.open_tab("/"), cast.sam.open_tab("/")] {
      expect tab.texts(css(".question h3")) == ["Debt?", "Pay?", "Fees?", "Buyback?", "Tax?"]
      tab.type("Order", "shares")
      expect tab.texts(css(".question h3")) == ["Buyback?", "Debt?", "Pay?", "Fees?", "Tax?"]
    }
  })
}

// How many lines of the background are in view. Each is about 24 pixels high.
fn lines_shown(tab: BrowserTab) -> F64 {
  (tab.bounding_box(css(".about > .excerpt, .about > .prose")).height / 24.0).round()
}

test "a long background is cut to two lines on the board, and nowhere else, until it's grouped" {
  set_time_limit(2m)
  play(() => {
    (cast, background) = (Cast(), "The bonus rose. ".repeat(100))
    id = cast.ann.send(Server.questions.ask(cast.meeting_id, Wording {
      text: "Bonus?",
      background,
    }))

    debt = cast.ask(cast.fund, "Debt?")
    expect lines_shown(cast.bo.open_tab("/")) == 2.0
    expect_whole_background(cast.bo.open_tab(cast.address_of(id)), background)
    expect_whole_background(cast.sam.open_tab("/"), background)
    group = cast.group("Money", [id, debt])
    expect_whole_background(cast.bo.open_tab("/"), background)
    cast.reply_to_group(group)
    address = "/meetings/{cast.meeting_id}/groups/{group}"
    expect_whole_background(cast.bo.open_tab(address), background)
  })
}

fn expect_whole_background(tab: BrowserTab, background: Str) {
  expect tab.texts(css(".about > .prose")) == [background.trim()] and lines_shown(tab) > 10.0
}

test "each card shows the satisfaction with its latest reply, by people and by shares" {
  play(() => {
    cast = Cast()
    ask_one_of_each(cast)
    tab = cast.ines.open_tab("/meetings/{cast.meeting_id}")
    expect tab.texts(css(".is-returned .meter p"))
      == ["By people 2 of 3 66.7%", "By shares 300 of 4,700 6.4%"]
    expect tab.texts(css(".is-returned .meter.passes p")) == ["By people 2 of 3 66.7%"]
    for mark in ["More than half", "Not more than half"] {
      expect tab.count(css(".is-returned [aria-label='{mark}']")) == 1
    }

    expect tab.attribute(css(".is-returned .passes .fill"), "style") == "width: 66.7%;"
    expect tab.texts(css(".is-unanswered .meter p"))
      == ["By people 1 of 2 50%", "By shares 200 of 300 66.7%"]
    expect tab.texts(css(".is-unanswered .meter.passes p")) == ["By shares 200 of 300 66.7%"]
    expect tab.texts(css(".is-answered .meter.passes p"))
      == ["By people 3 of 4 75%", "By shares 4,700 of 5,000 94%"]
    expect tab.count(css("button.backers")) == 0 and not tab.is_visible("Ask a question")
  })
}

test "the board can be searched, and narrowed to what one has backed" {
  play(() => {
    cast = Cast()
    ask_one_of_each(cast)
    tab = cast.fund.open_tab("/")
    tab.click("Backed by you (3)")
    expect tab.texts(css(".question h3")) == ["Bonus?", "Buyback?", "Dividend?"]
    tab.type("Search", "divid")
    expect tab.texts(css(".question h3")) == ["Dividend?"]
    tab.type("Search", "wages")
    expect tab.is_visible("No question fits that search or filter.")
  })
}

test "a search needs all of its words, from a question, its background or its asker's name" {
  play(() => {
    cast = Cast()
    (bonus, debt) = ("Why was the bonus paid?", "Why is the debt rising?")
    wording = Wording { text: bonus, background: "See page 4." }
    _ = cast.ann.send(Server.questions.ask(cast.meeting_id, wording))
    _ = cast.ask(cast.bo, debt)
    tab = cast.cy.open_tab("/")
    for (search, found) in [
      ("why", "{debt} {bonus}"),
      ("PAGE bonus", "{bonus}"),
      ("ann why", "{bonus}"),
      ("bonus debt", ""),
    ] {
      tab.type("Search", search)
      expect tab.texts(css(".question h3")).join(" ") == found
    }
  })
}

test "once questions have closed, the board says so and offers only backing" {
  play(() => {
    cast = Cast()
    _ = cast.ask(cast.ann, "Why?")
    wait(219h)
    tab = cast.bo.open_tab("/")
    expect tab.is_visible("Questions closed") and not tab.is_visible("Ask a question")
    expect tab.is_enabled("Back Why?")
  })
}

// ## A question's own screen

test "a backer is led to a reply, says what was missing, and changes their mind" {
  play(() => {
    cast = Cast()
    id = cast.ask(cast.ann, "Why?", backers: [cast.bo])
    _ = cast.ask(cast.ann, "How?")
    cast.reply(id, "We are pleased with our progress.")
    tab = cast.ann.open_tab("/")
    expect tab.is_visible("1 reply is waiting for your verdict.")
    tab.click("Show me")
    expect tab.texts(css(".question h3")) == ["Why?"]
    tab.click("Judge the reply")
    expect tab.is_visible("We are pleased with our progress.")

    tab.click("No, it didn't")
    tab.click("Give your verdict")
    expect tab.is_visible("Say what was missing, in up to 1,000 characters.")
    tab.type("What was missing?", "A reason.")
    tab.click("Give your verdict")
    expect tab.is_visible("You said that this didn't answer it.")
    expect tab.texts(css(".notes li")) == ["A reason."]
    expect tab.texts(css(".meter p")) == ["By people 0 of 1 0%", "By shares 0 of 100 0%"]
    expect tab.texts(css(".turnout")) == ["Judged by 1 of 2 backers"]

    tab.click("Change your verdict")
    tab.click("Yes, it did")
    tab.click("Give your verdict")
    expect tab.is_visible("You said that this answered it.") and tab.count(css(".notes li")) == 0
    tab.click("All questions")
    expect tab.is_visible("To judge (0)")
    expect cast.bo.open_tab(cast.address_of(id))
      .is_visible("You're the last to judge, so this settles it.")
  })
}

test "a backer is warned that the totals can show whose verdict is whose" {
  play(() => {
    cast = Cast()
    id = cast.ask(cast.bo, "Why?", backers: [cast.ann, cast.cy])
    cast.reply(id)
    tab = cast.bo.open_tab(cast.address_of(id))
    expect tab.has_text(
      css("form.verdict"),
      "anyone who knows your holding may tell how you judged",
    )

    // The secretary saw Bo's 200 shares when he asked.
    cast.judge(id, no: [cast.bo])
    expect cast.sam.open_tab(cast.address_of(id)).texts(css(".meter p"))
      == ["By people 0 of 1 0%", "By shares 0 of 200 0%"]
  })
}

test "each reply keeps its own tally and notes, and an onlooker is offered no verdict" {
  play(() => {
    cast = Cast()
    id = cast.ask(cast.ann, "Why?", backers: [cast.bo, cast.fund])
    cast.reply(id)
    cast.judge(id, yes: [cast.ann, cast.bo], no: [cast.fund])
    cast.reply(id)
    tab = cast.cy.open_tab(cast.address_of(id))
    expect tab.is_visible("No verdicts yet") and not tab.is_visible("Give your verdict")
    expect cast.card_for(cast.ann, id).awaits_my_verdict

    cast.ann.send(Server.replies.judge(id, 2, :missing("Why now.")))
    cast.bo.send(Server.replies.judge(id, 2, :missing("A date.")))
    cast.judge(id, yes: [cast.fund])
    expect becomes_true(5s, () => tab.is_visible("Not answered"))
    expect tab.texts(css("#reply-1 .notes li")) == ["The figures."]
    expect tab.texts(css("#reply-2 .notes li")) == ["A date.", "Why now."]
    expect tab.texts(css(".meter strong")) == ["66.7%", "6.4%", "33.3%", "93.6%"]
    expect tab.texts(css(".result")) == [
      "It failed by shares. It needed more than half of both.",
      "It failed by people. It needed more than half of both.",
    ]
  })
}

test "identical notes appear once, with their count" {
  play(() => {
    cast = Cast()
    id = cast.ask(cast.ann, "Why?", backers: [cast.bo, cast.cy, cast.fund])
    cast.reply(id)
    cast.judge(id, no: [cast.ann, cast.cy, cast.fund])
    cast.bo.send(Server.replies.judge(id, 1, :missing("A date.")))
    for tab in [cast.bo.open_tab(cast.address_of(id)), cast.sam.open_tab("/")] {
      expect tab.texts(css(".notes li")) == ["A date.", "The figures. 3 backers"]
    }
  })
}

test "an open screen shows that judging has ended, though nobody did anything" {
  play(() => {
    cast = Cast()
    id = cast.ask(cast.ann, "Why?")
    cast.reply(id)
    wait(23h + 59m)
    tab = cast.ann.open_tab(cast.address_of(id))
    expect tab.is_visible("Give your verdict")
    expect tab.has_text(css(".result"), "Judging ends Mar 2, 2027, 9:00")
    wait(65s)
    expect tab.is_visible("Nobody judged it in time, so it didn't pass.")
    expect tab.is_visible("Sent back") and not tab.is_visible("Give your verdict")
  })
}

test "an asker rewords their question, and then withdraws it" {
  play(() => {
    cast = Cast()
    address = cast.address_of(cast.ask(cast.ann, "Why?"))
    expect not cast.bo.open_tab(address).is_visible("Withdraw")
    tab = cast.ann.open_tab(address)
    tab.click("Reword")
    tab.type("Your question", "Why not?")
    tab.type("Background (optional)", "See page 4.")
    tab.click("Save question")
    expect tab.is_visible("Why not?") and tab.is_visible("See page 4.")
    tab.click("Withdraw")
    tab.click("Withdraw it")
    expect tab.is_visible("No questions yet")
  })
}

test "an asker whose line in the register has no name goes by their account's" {
  var db = State {}
  db.names.put("bo", "Bo Lind")
  now = Moment.epoch()
  db.holdings.put(("agm", "bo"), Private("bo", Holding {
    shares: 5,
    verified_by: "ines",
    verified_at: now,
  }))

  question = Question {
    meeting_id: "agm",
    asker_id: "bo",
    text: "Why?",
    background: "",
    asked_at: now,
  }

  expect card(db, backend.fake_user("sam"), now, "q", question).asker == "Bo Lind"
}
