// What Sam does through the page. A `title` is a question's words, or a group's heading.
import test_tabs { BrowserTab, css }
import ./cast { Cast }

pub type Screen = list | page | report

// The page is that of the question with this id.
pub fn Screen.address(self, cast: Cast, id: Str = "") -> Text {
  match self {
    :list => "/meetings/{cast.meeting_id}/desk"
    :page => cast.address_of(id)
    :report => "/meetings/{cast.meeting_id}/report"
  }
}

// Opens a form on his list, and types in it.
pub fn type_reply(tab: BrowserTab, title: Str, text: Str) {
  tab.click("Reply to {title}")
  tab.type("Your reply to {title}", text)
}

// Does that in a new tab.
pub fn begin_reply(cast: Cast, title: Str, text: Str) -> BrowserTab {
  tab = cast.sam.open_tab("/")
  type_reply(tab, title, text)
  tab
}

// Returns what the confirmation said.
pub fn publish(tab: BrowserTab, title: Str) -> Text {
  tab.click("Publish reply to {title}")
  confirmation = tab.texts(css("dialog")).join(" ")
  tab.click("Publish")
  confirmation
}
