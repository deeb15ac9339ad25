// How the board and the secretary's list show a group.
import test_tabs { css, BrowserTab }
import server/scenarios { becomes_true, wait }
import ./main { play }
import ./questions { Wording }
import ./stories { Story }

with scenarios, test_tabs

fn entries(tab: BrowserTab) -> List<Text> { tab.texts(css(".question h3")) }

// The backers and shares of the group, and then of each of its questions.
fn figures(tab: BrowserTab) -> List<Text> {
  people = tab.texts(css(".group-card .backers strong"))
  shares = tab.texts(css(".group-card .total, .group-card .backing"))
  List.filled_by(people.size, i => "{people[i]} with {shares[i].split(' ').list()[2]}")
}

test "a group is one entry, which counts each backer once and is ranked by its totals" {
  is_secretary = each(false, true)
  play(() => {
    story = Story()
    cast = story.cast
    tab = if is_secretary { cast.sam.open_tab("/") } else { cast.fund.open_tab("/") }
    expect tab.texts(css(".group-card header .caption"))
      == ["The company's heading for 2 questions"]
    expect tab.texts(css(".group-card .total"))
      == ["Backed by 600 shares (12%), counting each shareholder once"]
    expect figures(tab) == ["3 with 600", "2 with 300", "2 with 500"]
    for (order, ranked) in [
      ("people", "Executive pay, Debt?"),
      ("shares", "Debt?, Executive pay"),
      ("newest", "Executive pay, Debt?"),
    ] {
      tab.type("Order", order)
      expect entries(tab).join(", ") == ranked
      expect tab.texts(css(".member h4")) == ["Bonus?", "Pay?"]
    }

    cast.correct("bo", 250)
    expect becomes_true(5s, () => figures(tab) == ["3 with 650", "2 with 350", "2 with 550"])
    if is_secretary { cast.back(cast.fund, story.pay) } else { tab.click("Back Pay?") }
    expect becomes_true(5s, () => figures(tab) == ["4 with 5,050", "2 with 350", "3 with 4,950"])
  })
}

test "a question that brings no new backer leaves the totals alone, and is shown in full" {
  play(() => {
    story = Story()
    wording = Wording { text: "Fees?", background: "See page 4." }
    story.add(story.cast.ann.send(Server.questions.ask(story.cast.meeting_id, wording)))
    tab = story.cast.bo.open_tab("/")
    expect figures(tab) == ["3 with 600", "2 with 300", "2 with 500", "1 with 100"]
    expect tab.texts(css(".member .prose")) == ["See page 4."]
    expect tab.texts(css(".list-section > h2")) == ["Waiting for a reply 4"]
  })
}

test "a search or a filter that finds one question shows its whole group" {
  play(() => {
    tab = Story().cast.ann.open_tab("/")
    for search in ["bonus", "cy", "executive"] {
      tab.type("Search", search)
      expect tab.texts(css(".question a")) == ["Bonus?", "Pay?"]
    }

    tab.type("Search", "debt")
    expect tab.texts(css(".question a")) == ["Debt?"]
    tab.type("Search", "")
    tab.click("Backed by you (1)")
    expect tab.texts(css(".question a")) == ["Bonus?", "Pay?"]
    tab.type("Search", "cy")
    expect tab.is_visible("No question fits that search or filter.")
  })
}

test "a group says when its reply may first come, and its questions give no earlier time" {
  play(() => {
    cast = Story(time_to_back: :day).cast
    for tab in [cast.bo.open_tab("/"), cast.sam.open_tab("/")] {
      expect tab.texts(css(".group-card .wait"))
        == ["A reply may first come on Mar 2, 2027, 3:00 PM"]
    }
  })
}

test "an asker takes their question out on the board, once they've been warned" {
  play(() => {
    cast = Story().cast
    expect cast.bo.open_tab("/").count(css("button", text: "Take out of the group")) == 0
    tab = cast.cy.open_tab("/")
    expect not tab.is_visible("Take out of the group: Bonus?")
    tab.click("Take out of the group: Pay?")
    expect tab.has_text(css("dialog"), "can never be grouped again")
    tab.click("Take it out")
    expect entries(tab) == ["Debt?", "Pay?", "Bonus?"]
  })
}

test "from the reply on, each question is listed by itself, with the heading" {
  play(() => {
    Story { cast, pay, group, .. } = Story()
    cast.reply_to_group(group)
    cast.judge(pay, yes: [cast.cy], no: [cast.bo])
    (board, desk) = (cast.bo.open_tab("/"), cast.sam.open_tab("/"))
    expect entries(board) == ["Pay?", "Debt?", "Bonus?"]
    expect desk.texts(css(".with-replies .about h3")) == ["Pay?", "Debt?"]
    label = "Grouped by the company under Executive pay"
    expect board.texts(css(".is-returned .label, .is-being_judged .label")) == [label, label]
    expect desk.texts(css(".label")) == [label] and desk.is_visible("Publish reply to Pay?")
    board.click("To judge (1)")
    expect entries(board) == ["Bonus?"]
  })
}
