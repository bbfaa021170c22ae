// An example sentence, and where it stands with the fluent speakers.
import ./entry { EntryId, LessonId, WordList }
import ./word { Correction, Word }

pub type SentenceId = distinct Int

// Why a speaker has to look at a sentence.
pub type Reason =
  | added
  | edited(was: Text, meant: Text)
  | relinked(word: Text)
  | respelled(was: Text, now: Text)
  | moved(word: Text, lesson: Text?)
  | comment(speaker: Text, text: Text)
  | recapitalized(was: Text, now: Text)  // A correction that left this sentence's text as it was.
  | lapsed(speaker: Text)  // An approval that was given in one copy, while another changed it.

// Whether a speaker's request still stands after this (README.md's rule 8). It happened to a word
// in the word list, and left the sentence's text, links and English alone.
pub fn Reason.keeps_request(self) -> Bool { self is :moved(_, _) | :recapitalized(_, _) }

// Whether a sentence that has this reason can still be in one of Review's lines (rule 15). That's a
// correction or a move, or a lapse, which only says that the other reasons went unseen.
pub fn Reason.allows_batch(self) -> Bool {
  self is :respelled(_, _) | :recapitalized(_, _) | :moved(_, _) | :lapsed(_)
}

pub fn Reason.correction(self) -> Correction? {
  match self {
    :respelled(was, now) | :recapitalized(was, now) => Correction { was, now }
    else => none
  }
}

// A sentence that's waiting has all that has happened since it was last approved, oldest first.
pub type Review = approved(speaker: Text) | waiting(reasons: List<Reason>)

pub data Sentence {
  key id: SentenceId,
  words: List<Word>,
  translation: Text,
  lesson: LessonId? = none,
  review: Review = :waiting([:added]),
}

pub fn Sentence.text(self) -> Text { word.written(@words) }

pub fn Sentence.is_approved(self) -> Bool { @review is :approved(_) }

pub fn Sentence.uses(self, id: EntryId) -> Bool {
  // The claims about corrections and moves rest on this.
  claim result == any each in @words { each.entry == id }

  @words.any(each => each.entry == id)
}

pub fn Sentence.is_all_linked(self) -> Bool { @words.all(each => each.entry is not none) }

// Its words, which are linked to `before`, with the corrections that have been made in `after`.
pub fn Sentence.corrected(self, before: WordList, after: WordList) -> List<Word> {
  @words.map(each => {
    id = each.entry else return each
    (was, now) = (before[id].spelling, after.get(id)?.spelling else return each)
    if was == now { each } else { each.corrected(Correction { was, now }) }
  })
}

pub fn Sentence.reasons(self) -> List<Reason> {
  if @review is :waiting(reasons) { reasons } else { [] }
}

// Whether it was approved, and corrections and moves are all that has happened to it since.
pub fn Sentence.awaits_only_words(self) -> Bool {
  @review is :waiting(reasons) and reasons.all(reason => reason.allows_batch())
}

pub data Request { speaker: Text, text: Text }

pub fn Sentence.comments(self) -> List<Request> {
  @reasons().filter_map(reason => if reason is :comment(speaker, text) {
    Request { speaker, text }
  } else {
    none
  })
}

// The change that a speaker last asked for, unless the sentence itself has changed since.
pub fn Sentence.request(self) -> Request? { request_in(@reasons()) }

pub fn request_in(reasons: [Reason]) -> Request? {
  latest = try reasons.last_where(reason => not reason.keeps_request())
  if latest is :comment(speaker, text) { Request { speaker, text } } else { none }
}

pub fn Sentence.needs_a_change(self) -> Bool { @request() is not none }

// What a speaker has said about the sentence as it is.
pub type Verdict = approval(speaker: Text) | request(Request)

pub fn Sentence.verdict(self) -> Verdict? {
  if @review is :approved(speaker) { :approval(speaker) } else { :request(try @request()) }
}

// The reasons, apart from a request that still stands.
pub fn Sentence.history(self) -> List<Reason> {
  var reasons = @reasons()
  if @needs_a_change() and reasons.find_last_where(reason => reason is :comment(_, _)) is some(at) {
    reasons.remove(at)
  }

  reasons
}

pub fn Sentence.send_back(edit self, reason: Reason) {
  claim not @is_approved() and self != old self
  claim self == Sentence { ..old self, review: @review }
  claim @request() == match reason {
    :comment(speaker, text) => some(Request { speaker, text })
    :moved(_, _) | :recapitalized(_, _) => (old self).request()
    else => none
  }

  claim @awaits_only_words()
    == (reason.allows_batch() and ((old self).is_approved() or (old self).awaits_only_words()))

  @review = :waiting(@reasons() + [reason])
}

// A speaker approves a sentence with its meanings, so it goes back if they change. One that's
// waiting already needs no further reason, unless it would pass for having only a word to judge.
pub fn Sentence.relink(edit self, take words: List<Word>, changed: Str) {
  claim self == Sentence { ..old self, words: old words, review: @review }
  claim if @is_approved() or @awaits_only_words() { self == old self }
  claim if @words == old @words { self == old self } else { @request() is none }

  needs_a_reason = @is_approved() or @needs_a_change() or @awaits_only_words()
  if words != @words and needs_a_reason { @send_back(:relinked(changed)) }
  @words = words
}
