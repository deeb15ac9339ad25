// The secretary's list, and writing replies through the page.
import test_tabs { css }
import server/scenarios { becomes_true, wait }
import ./board
import ./cast { Cast }
import ./main { play }
import ./secretary { publish }
import ./stories { ask_one_of_each }

with scenarios, test_tabs

test "the secretary's list has just what's owed a reply, with what was dodged on top" {
  play(() => {
    cast = Cast()
    ask_one_of_each(cast)
    tab = cast.sam.open_tab("/")
    expect tab.texts(css(".with-replies .about h3")) == ["Bonus?", "Climate?", "Wages?", "Buyback?"]
    expect tab.texts(css(".summary")) == ["1 sent back, 3 waiting for a first reply"]
    expect tab.texts(css(".notes li")) == ["The figures."]
    tab.type("Order", "newest")
    expect tab.texts(css(".with-replies .about h3")) == ["Bonus?", "Wages?", "Climate?", "Buyback?"]
  })
}

test "a question leaves the list with its reply, and comes back above a more popular one" {
  play(() => {
    cast = Cast()
    id = cast.ask(cast.ann, "Why?")
    wait(1s)
    _ = cast.ask(cast.fund, "How?", backers: [cast.bo, cast.cy])
    tab = cast.sam.open_tab("/")
    tab.click("Reply to Why?")
    tab.click("Publish reply to Why?")
    expect tab.is_visible("Write a reply of up to 5,000 characters.")
    tab.type("Your reply to Why?", "No comment.")
    tab.click("Publish reply to Why?")
    expect tab.has_text(css("dialog"), "The question's 1 backer will be asked to judge it.")
    tab.click("Publish")
    expect tab.texts(css(".with-replies .about h3")) == ["How?"]

    cast.judge(id, no: [cast.ann])
    expect becomes_true(5s, () => tab.texts(css(".with-replies .about h3")) == ["Why?", "How?"])
    for order in ["shares", "newest"] {
      tab.type("Order", order)
      expect tab.texts(css(".with-replies .about h3")) == ["Why?", "How?"]
    }

    expect tab.is_visible("No comment.") and tab.value("Your reply to Why?") == ""
    wait(1s)
    tab.type("Your reply to Why?", "It was 4 million.")
    _ = publish(tab, "Why?")
    cast.judge(id, yes: [cast.ann])
    expect cast.card(id).status is :answered
  })
}

test "only the secretary has a list, or a reply form on a question's screen" {
  play(() => {
    cast = Cast()
    expect cast.sam.open_tab("/").is_visible("Nothing to reply to")
    id = cast.ask(cast.ann, "Why?")
    for other in [copy cast.ann, copy cast.ines] {
      tab = other.open_tab(cast.address_of(id))
      expect not tab.is_visible("Your list") and not tab.is_visible("Publish reply to Why?")
      expect other.send(Server.board.desk(cast.meeting_id)) fails e and e.kind is :forbidden
    }

    tab = cast.sam.open_tab(cast.address_of(id))
    tab.type("Your reply to Why?", "Because.")
    _ = publish(tab, "Why?")
    expect tab.is_visible("Being judged") and not tab.is_visible("Publish reply to Why?")
  })
}
