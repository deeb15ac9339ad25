import csv
import test_tabs { css }
import server/scenarios { anonymous }
import ./account { joined }
import ./cast { Cast }
import ./main { play }
import ./stories { ask_one_of_each, Story }

with scenarios

test "the report counts each status, and adds up only the replies whose judging is over"
    with test_tabs {
  play(() => {
    cast = Cast()
    tab = cast.cy.open_tab("/meetings/{cast.meeting_id}/report")
    expect tab.is_visible("Nothing to report yet")
    ask_one_of_each(cast)
    tab.reload()
    expect tab.texts(css(".headline")) == ["1 of 7 questions answered"]
    expect tab.texts(css(".legend li"))
      == ["1 Answered", "1 Being judged", "3 Waiting for a reply", "1 Sent back", "1 Not answered"]
    expect tab.attribute(css(".outcomes .is-waiting"), "style") == "flex-grow: 3;"

    // The dividend had 3 of 4 people and 4,700 of 5,000 shares, and the bonus 2 of 3 and 300 of
    // 4,700. The auditor had 0 of 2 and 0 of 300, and then 1 of 2 and 200 of 300.
    expect tab.texts(css(".overall .meter p"))
      == ["By people 6 of 11 54.5%", "By shares 5,200 of 10,300 50.5%"]
    expect tab.count(css(".overall [role=img]")) == 0 and tab.count(css(".overall svg")) == 0
    expect tab.has_text(css(".overall"), "the 4 replies whose judging is over")
    expect tab.texts(css("tbody td")).chunks(6).map(row => row.join(" | ")) == [
      "Bonus? | Sent back | 3 | 1 | 66.7% | 6.4%",
      "Climate? | Waiting for a reply | 2 | 0 | – | –",
      "Wages? | Waiting for a reply | 2 | 0 | – | –",
      "Buyback? | Waiting for a reply | 1 | 0 | – | –",
      "Debt? | Being judged | 3 | 1 | 100% so far | 100% so far",
      "Auditor? | Not answered | 2 | 2 | 50% | 66.7%",
      "Dividend? | Answered | 4 | 1 | 75% | 94%",
    ]
    expect tab.texts(css("tbody strong.danger")) == ["6.4%", "50%"]
  })
}

test "the spreadsheet has a row for each reply, and is only for those who may see the meeting"
    with test_tabs {
  play(() => {
    cast = Cast()
    id = cast.ask(cast.ann, "Why, and when?", backers: [cast.bo, cast.fund])
    _ = cast.ask(cast.cy, "=1+1")
    cast.reply(id)
    cast.judge(id, yes: [cast.ann, cast.bo], no: [cast.fund])
    cast.reply(id, "In May.")
    address = cast.ann.open_tab("/meetings/{cast.meeting_id}/report")
        .attribute("Download CSV", "href")
      else ""
    rows = csv.rows(cast.ann.get(address).body, ',') catch e { panic("{e}") }
    expect rows[1..].map(row => row.join("|")) == [
      "Why, and when?|ann|Being judged|3|4700|1|Because.|Failed|2|1|300|4400|The figures.|",
      "Why, and when?|ann|Being judged|3|4700|2|In May.|Being judged|0|0|0|0||",
      "'=1+1|cy|Waiting for a reply|1|300|||||||||",
    ]
    expect joined("mal").get(address).status() == 404 and anonymous().get(address).status() == 401
  })
}

test "the report counts a group's questions one by one, and the spreadsheet gives their heading"
    with test_tabs {
  play(() => {
    Story { cast, bonus, pay, group, .. } = Story()
    cast.reply_to_group(group)
    cast.judge(bonus, yes: [cast.ann, cast.bo])
    cast.judge(pay, yes: [cast.cy], no: [cast.bo])
    tab = cast.sam.open_tab("/meetings/{cast.meeting_id}/report")
    expect tab.texts(css(".headline")) == ["1 of 3 questions answered"]
    expect tab.texts(css(".overall .meter p"))
      == ["By people 3 of 4 75%", "By shares 600 of 800 75%"]

    rows = csv.rows(cast.sam.get("/reports/{cast.meeting_id}").body, ',') catch e { panic("{e}") }
    expect rows[0].size == 14 and rows[0].last() == "Group"
    expect rows[1..].map(row => row.join("|")) == [
      "Bonus?|ann|Answered|2|300|1|Because.|Passed|2|0|300|0||Executive pay",
      "Debt?|fund|Waiting for a reply|2|4700|||||||||",
      "Pay?|cy|Sent back|2|500|1|Because.|Failed|1|1|300|200|The figures.|Executive pay",
    ]
  })
}

test "a question with no spaces in it pushes nobody's results off a screen" with test_tabs {
  (screen, results) = each(("", ".meters"), ("/desk", ".meters"), ("/report", "tbody td"))
  play(() => {
    cast = Cast()
    for text in ["Why?", "w".repeat(300)] {
      id = cast.ask(cast.ann, text)
      cast.reply(id)
      cast.judge(id, no: [cast.ann])
    }

    tab = cast.sam.open_tab("/meetings/{cast.meeting_id}{screen}")
    tab.resize(1_200, 800)
    boxes = tab.bounding_boxes(css(results))
    expect boxes.size >= 2 and boxes.all(box => box.x + box.width <= 1_200.0)
  })
}
