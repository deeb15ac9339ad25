// How the secretary makes and changes a group, through the page.
import test_tabs { BrowserTab, css }
import server/scenarios { becomes_true, wait }
import ./main { play }
import ./stories { as_grouped, Backed, Story, ungrouped }

with scenarios, test_tabs

fn pick(tab: BrowserTab, search: Str, option: Str) {
  tab.type("Questions", search)
  tab.click(css("[role=option]", text: option))
}

test "the secretary makes a group, adds to it, changes its heading and dissolves it" {
  play(() => {
    story = Story()
    story.cast.dissolve(story.group)
    tab = story.cast.sam.open_tab("/")
    tab.click("Group similar questions")
    tab.type("Heading", " ")
    pick(tab, "bon", "Bonus? (ann)")
    tab.click("Make the group")
    expect tab.is_visible("Enter a heading of up to 100 characters.")
    tab.type("Heading", "Executive pay")
    tab.click("Make the group")
    expect tab.is_visible("A group has 2 to 20 questions.")
    pick(tab, "cy", "Pay? (cy)")
    tab.click("Make the group")
    expect story.outline() == as_grouped

    wait(1s)
    tab.click("Add questions to Executive pay")
    tab.type("Questions", "?")
    expect tab.texts(css("[role=option]")) == ["Debt? (fund)"]
    pick(tab, "debt", "Debt? (fund)")
    tab.click("Add to the group")
    expect tab.texts(css(".member h4")) == ["Bonus?", "Debt?", "Pay?"]
    tab.click("Take out of the group: Bonus?")
    tab.click("Change heading of Executive pay")
    tab.type("Heading", "Money")
    tab.click("Save heading")
    expect story.outline() == ["Bonus?", "Money: Debt?", "Money: Pay?"]

    tab.click("Dissolve Money")
    tab.click("Dissolve it")
    expect story.outline() == ungrouped
    expect tab.texts(css(".with-replies .backers strong")) == ["2", "2", "2"]
  })
}

test "a question that its asker took out isn't offered again, and the list says why" {
  play(() => {
    story = Story()
    tab = story.cast.sam.open_tab("/")
    story.take_out(story.cast.cy, story.pay)
    why = "Its asker took it out of a group, so it can't be grouped again."
    expect becomes_true(5s, () => tab.texts(css(".with-replies .barred")) == [why])
    tab.click("Group similar questions")
    tab.type("Questions", "?")
    expect tab.texts(css("[role=option]")) == ["Debt? (fund)", "Bonus? (ann)"]
  })
}

test "canceling a new heading closes its dialog, and keeps the old one" {
  play(() => {
    Backed { cast, bonus, debt } = Backed()
    _ = cast.group("Money", [bonus, debt])
    tab = cast.sam.open_tab("/")
    tab.click("Change heading of Money")
    tab.type("Heading", "Wages")
    tab.click("Cancel")
    expect tab.count(css("dialog")) == 0 and tab.texts(css(".question h3")) == ["Money"]
    expect cast.card(bonus).group?.heading == "Money"
  })
}
