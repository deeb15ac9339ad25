// Shows the drafts whose forms have gone, to copy or discard. drafts.UnsavedDrafts would draw each
// line by itself, so that a copy lost the blank ones.
import drafts { Status, Summary }
import router

// The drafts that this screen has no form for: those that were begun on it, and then those that it
// `adopts` from other screens.
pub fn lost_drafts(adopts: fn(Summary) -> Bool) -> List<Summary> {
  elsewhere = drafts.on_other_screens()
  ids = Set.of(elsewhere.map(draft => draft.id))
  drafts.all.filter(draft => not draft.has_form and not ids.has(draft.id))
    + elsewhere.filter(draft => adopts(draft))
}

// Goes under every screen, including one that's refused, as a withdrawn question's is.
pub view LostDraftsFooter() {
  if not screen_places_its_own() { <LostDrafts lost={lost_drafts(_ => false)}/> }

  // Without this, a notice would quote the same texts, and say that they may be lost.
  <div hidden><drafts.UnsavedDrafts/></div>
}

// The secretary's list does, since they may belong at its top. A layout of its own could say so,
// but the meeting's links would then be drawn afresh, and lose the focus.
fn screen_places_its_own() -> Bool { router.segments().get(2) == "desk" }

pub view LostDrafts(lost: List<Summary>) {
  for draft in lost key draft.id {
    <div class="draft">
      <p role="alert">{account_of(draft.status)}</p>
      if not draft.is_stored {
        <p>"This device couldn't keep it, so copy it before you leave."</p>
      }
      <dl>
        for i, field in draft.unshown key i {
          <dt>{field.label}</dt>
          // Without the <br>, a text that ends in a line break would lose it.
          <dd>{field.text}<br/></dd>
        }
      </dl>
      if way_to_erase(draft.status) is some(label) {
        <button type="button" on.click={drafts.discard(draft)}>{label}</button>
      }
    </div>
  }
  for draft in drafts.on_other_screens() key draft.id {
    if draft.status is not (:may_be_saved | :not_saved) or lost.has(draft) { continue }
    <p role="alert">
      "Something that you sent earlier may not have been saved. "
      <a href={safe_href(draft.path)}>"See it"</a>
    </p>
  }
}

table account_of(status: Status) -> Str {
  :editing or :restored => "You typed this earlier, and it hasn't been saved."
  :elsewhere            => "You typed this in another tab, and it hasn't been saved."
  :sending              => "This is being sent."
  :sending_elsewhere    => "Another tab is sending this."
  :checking             => "You sent this earlier. We're finding out whether it was saved."
  :may_be_saved         => "This may already have been saved. Please check once you have a connection."
  :not_saved            => "You sent this earlier, but it wasn't saved."
}

table way_to_erase(status: Status) -> Str? {
  :sending or :sending_elsewhere or :checking => none
  :may_be_saved                               => "It was saved"
  else                                        => "Discard"
}
