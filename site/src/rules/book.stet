// The word book. Other modules can read it, but only the methods in its parts can change it, and
// each of those has to keep the claims below.
import json { Json }
import unicode
import ./entry { Entry, EntryId, Lesson, LessonId, Register, WordList }
import ./matching
import ./past { Past }
import ./refusal { Refusal, longest_sentence }
import ./sentence { Reason, Request, Sentence, SentenceId }
import ./spelling { uncapitalized }
import ./syllabus
import ./word { Correction, Word, in_full }

part book/approval, book/corrections, book/counterparts, book/entries, book/lessons, book/sentences
part book/sharing

// Ids are counted up in an Int, and a book whose next_id has come this far takes no more additions.
pub const largest_next_id = Int.max_value() - 1

pub type Book {
  pub readonly lessons: List<Lesson>,
  pub readonly entries: WordList,
  pub readonly sentences: Map<SentenceId, Sentence>,
  pub readonly pairs: List<Pair>,
  pub readonly next_id: Int,
  pub readonly past: Past = Past {},
}
  // A word in a sentence is always spelled just as the entry that it's linked to, marks and all.
  claim every _, sentence in @sentences { matching.are_links_true(sentence.words, @entries) }
  // A sentence with no words would have nothing to hold up its approval, or its lesson.
  claim every _, sentence in @sentences { not sentence.words.is_empty() }
  // Only a speaker approves, and their approval doesn't outlast a change to what they approved.
  claim every _, sentence in @sentences {
    if sentence.is_approved() { sentence.is_all_linked() }
  }
  claim every method except [approve, approve_batch] { keeps_approvals_honest(old self, self) }
  // A speaker's request stands until its sentence changes, or a speaker answers it.
  claim every method except [approve, ask_for_change] { keeps_requests(old self, self) }
  // Nothing but a correction or a move can hide in a sentence that one press may approve.
  claim every method { keeps_batches_honest(old self, self) }
  // A link between counterparts always joins an everyday entry to a respectful one.
  claim every pair in @pairs { joins_registers(pair, @entries) }
  // No entry is ever merged into another. Only removing it takes it out of the book.
  claim every method except [remove_entry] {
    every id, _ in old @entries { @entries.has(id) }
  }
  // A sentence is only lost by deleting it, and only an edit or a correction rewrites it.
  claim every method except [remove_sentence] {
    every id, _ in old @sentences { @sentences.has(id) }
  }
  claim every method except [edit_sentence, respell] { keeps_texts(old self, self) }
  // Only removing a counterpart, or unlinking it, loses a link to it.
  claim every method except [remove_entry, unpair] {
    every pair in old @pairs { @pairs.has(pair) }
  }
  // Two words are only counterparts because someone linked them.
  claim every method except [pair] {
    every pair in @pairs { (old @pairs).has(pair) }
  }
  // Nothing that's added can take the place of something that's there.
  claim @next_id <= largest_next_id
  claim every id, entry in @entries { entry.id == id and Int(id) < @next_id }
  claim every id, sentence in @sentences { sentence.id == id and Int(id) < @next_id }
  claim every lesson in @lessons { Int(lesson.id) < @next_id }
  // allow(slow-guard): A course has tens of lessons, and not thousands.
  claim every later, lesson in @lessons {
    every earlier in 0..later { @lessons[earlier].id != lesson.id }
  }

// A book that's read is tested against the claims above. Only `past` has a default, so that
// another program's JSON isn't taken for an empty book.
pub Book is Json

pub fn Book.new() -> Book {
  Book { lessons: [], entries: Map(), sentences: Map(), pairs: [], next_id: 1 }
}

// The id for an addition, which then has to count `next_id` up.
fn Book.unused_id(self) -> Int {
  if @next_id == largest_next_id { fail Refusal.full }
  @next_id
}

pub spec fn keeps_texts(before: Book, after: Book) -> Bool {
  every id, was in before.sentences {
    if after.sentences.get(id) is some(now) {
      in_full(now.words) == in_full(was.words) and now.translation == was.translation
    }
  }
}

// A sentence keeps its text and its lesson. If its words are read as before, it keeps its review.
pub spec fn is_relinked(was: Sentence, now: Sentence) -> Bool {
  now == Sentence { ..was, words: now.words, review: now.review }
    and in_full(now.words) == in_full(was.words)
    and if now.words == was.words { now == was }
}

// These only limit the Samoan that's typed. What's in the book already may go past them.
fn check_typed(samoan: Str) {
  if spelling.has_loose_bar(samoan) { fail Refusal.loose_bar }
  if samoan.char_count() > longest_sentence { fail Refusal.too_long }
}

// Text that isn't Samoan is kept as it's typed, apart from the spaces around it.
fn required(typed: Str, refusal: Refusal) -> Text {
  text = unicode.trim(typed)
  if text.is_empty() { fail refusal }
  text
}
