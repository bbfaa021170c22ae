// An example sentence, and where it stands with the fluent speakers.
import ./entry { EntryId, LessonId }
import ./word { Word }

pub type SentenceId = distinct Int

// Why a speaker has to look at a sentence.
pub type Reason =
  | added
  | edited(was: Text, meant: Text)
  | relinked(word: Text)
  | respelled(was: Text, now: Text)
  | moved(word: Text, lesson: Text?)
  | comment(speaker: Text, text: Text)

// A sentence that's waiting has all that has happened since it was last approved, oldest first.
pub type Review = approved(speaker: Text) | waiting(reasons: List<Reason>)

pub data Sentence {
  key id: SentenceId,
  words: List<Word>,
  translation: Text,
  lesson: LessonId? = none,
  review: Review = :waiting([:added]),
}

pub fn Sentence.text(self) -> Text { word.written(@words) }

pub fn Sentence.is_approved(self) -> Bool { @review is :approved(_) }

pub fn Sentence.uses(self, id: EntryId) -> Bool {
  // The claims about corrections and moves rest on this.
  claim result == any each in @words { each.entry == id }

  @words.any(each => each.entry == id)
}

pub fn Sentence.is_all_linked(self) -> Bool { @words.all(each => each.entry is not none) }

pub fn Sentence.reasons(self) -> List<Reason> {
  if @review is :waiting(reasons) { reasons } else { [] }
}

pub data Request { speaker: Text, text: Text }

// The change that a speaker has asked for, if nothing has happened to the sentence since.
pub fn Sentence.request(self) -> Request? {
  if @reasons().last() is some(:comment(speaker, text)) { Request { speaker, text } } else { none }
}

pub fn Sentence.needs_a_change(self) -> Bool { @request() is not none }

pub fn Sentence.send_back(edit self, reason: Reason) {
  claim not @is_approved() and self != old self
  claim self == Sentence { ..old self, review: @review }

  @review = :waiting(@reasons() + [reason])
}

// A speaker approves a sentence with its meanings, so it goes back if they change. One that's
// waiting already needs no further reason.
pub fn Sentence.relink(edit self, take words: List<Word>, changed: Str) {
  claim self == Sentence { ..old self, words: old words, review: @review }
  claim if @is_approved() { self == old self }

  if @is_approved() and words != @words { @send_back(:relinked(changed)) }
  @words = words
}
