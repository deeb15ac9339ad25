// A kept text that has lost its form.
import test_tabs { BrowserTab, css }
import server/scenarios { wait }
import ./groups
import ./main { play }
import ./removal { Backed }

with scenarios, test_tabs

const link =
  "https://www.example.com/content/dam/investors/2027/Tern_Line_Annual_Report_and_Accounts_2026.pdf"

const outline = "Pay rose.\n\nDebt fell:\n   a. Loans\n   b. Bonds\n{link}"

// Drags over the last text that's shown, and copies it.
fn copy_kept_text(tab: BrowserTab) {
  last = css(".draft dd:last-child")
  box = tab.bounding_box(last)
  tab.point_at(css(".draft dt:last-of-type + dd"), 0.5, 5.0)
  tab.pointer_down()
  tab.point_at(last, box.width - 1.0, box.height - 5.0)
  tab.pointer_up()
  tab.press("ctrl+c")
}

test "a dissolved group's text fits a phone, and is copied just as it was typed" {
  play(() => {
    Backed { cast, bonus, debt } = Backed()
    group = cast.group("Money", [bonus, debt])
    tab = cast.sam.open_tab("/")
    tab.resize(390, 1_200)
    tab.click("Reply to Money")
    tab.type("Your reply to Money", outline)
    cast.fund.send(Server.groups.take_out(group, debt))
    wait(5s)
    copy_kept_text(tab)
    tab.click("Reply to Debt?")
    tab.press_in("Your reply to Debt?", "ctrl+v")
    expect tab.value("Your reply to Debt?") == outline
    expect not tab.overflows_horizontally(css("html"))
  })
}
