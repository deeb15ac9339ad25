// It may be days before the secretary can publish a reply, so the device keeps it as a draft. This
// file names those drafts, tells when one's question has changed, and finds those that have lost
// their forms.
import codec
import drafts { Summary }
import json { Json }
import sha256
import storage
import ../../src/board { Desk }
import ../../src/questions { Subject }
import ./lost_drafts { lost_drafts, LostDrafts }

// ## Names
// Devices have drafts under these, so they can't change.

// The slash gives the secretary's list and the question's screen the same draft.
const question_prefix = "/reply/"

// A group's draft has a name of its own kind, by which it's still known once the group is gone.
const group_prefix = "/group-reply/"

pub fn question_draft(id: Str, number: Int) -> Text { "{question_prefix}{id}/{number}" }

// An earlier release named it as it did a question's, and a device may still have one of those.
pub fn group_draft(id: Str) -> Text {
  if drafts.exists(question_draft(id, 1)) { question_draft(id, 1) } else { "{group_prefix}{id}" }
}

// ## The warning

// The name of a reply's draft, and a digest of its questions as they are now.
pub type KeptReply { pub readonly name: Text, digest: Text }

pub fn KeptReply.new(name: Str, subjects: [Subject]) -> KeptReply {
  words = subjects.map(it => [it.id, it.wording.text, it.wording.background].list())
  KeptReply { name, digest: codec.hex(sha256.sha256(json.encode(words))) }
}

// The first case has the digest that a reply was begun for. It's `outdated` once the secretary has
// been warned, and stays so even if the old words come back. Emptying its field removes its draft
// but doesn't discard it, so it's then `emptied`.
type Basis = begun_for(Text) | outdated | emptied

Basis is Json

// A draft holds only its text, so its basis is kept here, under its name. Its id wouldn't do, since
// that changes when it's continued in another tab. A draft from an earlier release has none. One
// whose draft has gone means nothing, unless it's `emptied`, and is cleared away at the next write.
live bases = storage.slot("reply-bases", Map<Text, Basis>(), area: :unsent)

fn save_basis(name: Str, basis: Basis) {
  if @bases.value.get(name) == basis { return }
  kept = Set.of(drafts.all.map(draft => draft.place))
  @bases.change(all => {
    all.retain((other, its) => kept.has(other) or its is :emptied)
    all[name] = basis
  })
}

fn basis_of(name: Str) -> Basis? { @bases.value.get(name) }

// Whether it was begun for anything but the questions as they are now.
pub fn KeptReply.is_outdated(self) -> Bool {
  match basis_of(@name) else return false {
    :begun_for(digest) => drafts.exists(@name) and digest != @digest
    :outdated => drafts.exists(@name)
    :emptied => true
  }
}

// A draft that was typed earlier comes with a Discard of its own.
pub fn KeptReply.needs_discard_button(self) -> Bool {
  basis_of(@name) is some(:emptied)
    or drafts.all.any(draft => draft.place == @name and draft.status is :editing)
}

// Call this at each edit, with what the field then holds.
pub fn KeptReply.note_typing(self, text: Str) {
  if not @is_outdated() { return save_basis(@name, :begun_for(@digest)) }
  save_basis(@name, if text.is_empty() { :emptied } else { :outdated })
}

// Keeps the warning for as long as the reply has a draft, even if the old words come back.
pub fn KeptReply.note_warned(self) { save_basis(@name, :outdated) }

// Any other warning ends with its draft, so this has an emptied reply's do that too. The basis
// isn't removed, since another tab may still have a draft of this name, which needs the warning.
pub fn KeptReply.end_warning(self) {
  if basis_of(@name) is some(:emptied) { save_basis(@name, :outdated) }
}

// ## Replies that have lost their forms

// What one meeting's list has a form for. `names` includes the questions' forms that aren't open
// yet, and `group_ids` the groups that have had their reply.
pub type ListForms { meeting_id: Text, names: Set<Text>, group_ids: List<Text> }

pub fn ListForms.new(meeting_id: Str, desk: Desk) -> ListForms {
  due = desk.threads.filter(thread => thread.may_reply)
  names = Set.of(due.map(it => question_draft(it.card.subject.id, it.replies.size + 1)))
  ListForms { meeting_id, names, group_ids: desk.group_ids }
}

// Those that are `stranded` are the ones whose groups have dissolved.
pub data LostReplies { all: List<Summary>, stranded: List<Summary> }

pub fn ListForms.lost_replies(self) -> LostReplies {
  all = lost_drafts(draft => @adopts(draft))
  LostReplies { stranded: all.filter(draft => @is_for_dissolved_group(draft)), all }
}

// The list also shows a reply that was begun on a question's page, once it can't be written.
fn ListForms.adopts(self, draft: Summary) -> Bool {
  draft.path.starts_with("/meetings/{@meeting_id}/")
    and draft.place.starts_with(question_prefix)
    and not @names.has(draft.place)
}

fn ListForms.is_for_dissolved_group(self, draft: Summary) -> Bool {
  draft.path == "/meetings/{@meeting_id}/desk"
    and draft.place.strip_prefix(group_prefix) is some(id)
    and not @group_ids.has(id)
}

// This shows every reply whose form has gone, so the words name the ones they're about.
pub view StrandedReplies(lost: LostReplies) {
  live titles = Set.of(lost.stranded.map(draft => draft.unshown.first()?.label else "Your reply"))

  <div class="card stack stranded">
    for title in @titles {
      <p class="alert warning" role="status">
        "{title} is kept below, since its group is gone. You can copy it or discard it."
      </p>
    }
    <LostDrafts lost={lost.all}/>
  </div>
}
