// What each kept reply was begun for. A draft holds only its text, so this is kept beside it, under
// its name. Its id wouldn't do, since that changes when it's continued in another tab.
import codec
import drafts
import json { Json }
import sha256
import storage
import ../../src/questions { Subject }

// The first case has a digest of the questions. A reply is `outdated` once the secretary has been
// warned, and stays so even if the old words come back. Emptying its field removes its draft but
// doesn't discard it, so it's then `emptied`.
type Basis = begun_for(Text) | outdated | emptied

Basis is Json

// A draft from an earlier release has none. One whose draft has gone means nothing, unless it's
// `emptied`, and is cleared away at the next write.
live bases = storage.slot("reply-bases", Map<Text, Basis>(), area: :unsent)

pub fn digest_of(subjects: [Subject]) -> Text {
  words = subjects.map(it => [it.id, it.wording.text, it.wording.background].list())
  codec.hex(sha256.sha256(json.encode(words)))
}

fn save(name: Str, basis: Basis) {
  if @bases.value.get(name) == basis { return }
  kept = Set.of(drafts.all.map(draft => draft.place))
  @bases.change(all => {
    all.retain((other, its) => kept.has(other) or its is :emptied)
    all[name] = basis
  })
}

// Whether the reply of this name was begun for anything but the questions that have this digest.
pub fn is_outdated(name: Str, digest: Str) -> Bool {
  match @bases.value.get(name) else return false {
    :begun_for(begun) => drafts.exists(name) and begun != digest
    :outdated => drafts.exists(name)
    :emptied => true
  }
}

pub fn is_emptied(name: Str) -> Bool { @bases.value.get(name) is some(:emptied) }

// Call this at each edit of a reply, with what its field then holds.
pub fn note_typing(name: Str, digest: Str, text: Str) {
  if not is_outdated(name, digest) { return save(name, :begun_for(digest)) }
  save(name, if text.is_empty() { :emptied } else { :outdated })
}

// Keeps the warning for as long as the reply has a draft, and no longer.
pub fn mark_outdated(name: Str) { save(name, :outdated) }
