// The example in README.md, step by step.
import test_tabs { BrowserTab, css, open_tab }
import server/scenarios { Checkpoint, checkpoint, wait }
import ./account { sign_in_by_form }
import ./mailbox { mailed_code }
import ./main { play }
import ./secretary { publish, type_reply }

with scenarios, test_tabs

fn accept_invitation(tab: BrowserTab, name: Str, since: Checkpoint) {
  tab.visit("/reset#{mailed_code(name, since)}")
  tab.type("Password", "a-password")
  tab.click("Set password")
  tab.click("Sign in with it")
  sign_in_by_form(tab, name, "a-password")
}

fn judge_as(tab: BrowserTab, name: Str, missing: Str? = none) {
  change_to(tab, name)
  tab.click("Judge the reply")
  tab.click(if missing is none { "Yes, it did" } else { "No, it didn't" })
  if missing is some(note) { tab.type("What was missing?", note) }
  tab.click("Give your verdict")
}

fn change_to(tab: BrowserTab, name: Str) {
  tab.click("Your account")
  tab.click("Sign out")
  sign_in_by_form(tab, name, "a-password")
}

test "the README's example gives the figures that it shows" {
  set_time_limit(2m)
  play(() => {
    (tab, since, question) = (open_tab("/"), checkpoint(), "Why was the bonus paid?")
    sign_in_by_form(tab, "admin", "a-password")
    tab.click("People")
    for (name, role) in [("ines", "inspector"), ("sam", "secretary")] {
      wait(1s)
      tab.type("Their name", name)
      tab.type("Their email", "{name}@example.com")
      tab.type("Their role", role)
      tab.click("Invite")
    }

    accept_invitation(tab, "ines", since)
    tab.click("Set up a meeting")
    tab.type("Company", "Tern Line plc")
    tab.type("Name of the meeting", "Annual meeting")
    for label in ["The meeting starts", "Questions close"] { tab.type(label, "2027-03-08T10:00") }
    tab.type("Time to back each question", "no_time")
    tab.click("Save meeting")
    for (name, shares) in [("ann", "100"), ("bo", "200"), ("fund", "4400")] {
      wait(1s)
      tab.click("Add a shareholder")
      tab.type("Verified name", name)
      tab.type("Email address", "{name}@example.com")
      tab.type("Verified shares", shares)
      tab.click("Add to the register")
    }

    expect tab.is_visible("3 shareholders, 4,700 shares")
    accept_invitation(tab, "ann", since)
    tab.click("Ask a question")
    tab.type("Your question", question)
    tab.click("Post question")
    for name in ["bo", "fund"] {
      accept_invitation(tab, name, since)
      tab.click("Back {question}")
    }

    expect tab.is_visible("Backed by 4,700 shares (100%)")
    accept_invitation(tab, "sam", since)
    type_reply(tab, question, "The board approved it.")
    _ = publish(tab, question)
    for name in ["ann", "bo"] { judge_as(tab, name) }
    judge_as(tab, "fund", missing: "The reason.")
    expect tab.texts(css(".meter p")) == ["By people 2 of 3 66.7%", "By shares 300 of 4,700 6.4%"]
    expect tab.is_visible("It failed by shares. It needed more than half of both.")

    change_to(tab, "sam")
    expect tab.is_visible("1 sent back, 0 waiting for a first reply")
    expect tab.texts(css(".notes li")) == ["The reason."]
    expect tab.has_text(css(".reply-form"), "Your second reply")
  })
}
