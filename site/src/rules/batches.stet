// The corrections and moves that a speaker can approve in one press, each with its sentences.
// They're found from the sentences' reasons, so they go wherever the book does.
import unicode
import ./book { Book, approvals }
import ./change { changed }
import ./entry { Entry, EntryId }
import ./lists
import ./sentence { Reason, Sentence }

// What has happened to one word since a sentence was approved. `was` is its earlier spelling.
pub data Cause { word: EntryId, was: Text?, is_moved: Bool }

pub data Batch { key cause: Cause, sentences: List<Sentence> }

// The largest comes first, and ties are in the word list's order.
pub fn batches(book: Book) -> List<Batch> {
  claim every batch in result {
    batch.sentences.size >= 2
      and batch.sentences.all_distinct(each => each.id)
      and every each in batch.sentences {
        book.sentences.get(each.id) == each and is_ready_for(batch.cause, each)
      }
  }

  var groups = Map<Cause, List<Sentence>>()
  waiting = lists.unapproved(book)
  for at, sentence in waiting {
    invariant every cause, group in groups {
      group.all_distinct(each => each.id)
        and every each in group { waiting[..at].has(each) and is_ready_for(cause, each) }
    }

    if sole_cause(book, sentence) is some(cause) { groups.get_or_insert(cause, []).push(sentence) }
  }

  groups
    .map((cause, sentences) => Batch { cause, sentences })
    .filter(batch => batch.sentences.size >= 2)
    .sorted_by(batch => (-batch.sentences.size, lists.place(book.entries[batch.cause.word])))
}

// The sentence has the word, and its reasons tell of nothing that a speaker would have to read it
// for.
spec fn is_ready_for(cause: Cause, sentence: Sentence) -> Bool {
  sentence.uses(cause.word)
    and sentence.is_all_linked()
    and sentence.awaits_only_words()
    and sentence.request() is none
    and every reason in sentence.reasons() {
      reason is not :added | :edited(_, _) | :relinked(_) | :comment(_, _)
    }
}

// A line's button works under any name, and approves just as many sentences as the line has.
pub proof fn approves_its_count(book: Book, at: Int, speaker: Text) {
  require not unicode.trim(speaker).is_empty()
  claim if batches(book).get(at) is some(batch) {
    changed(book, :approve_batch(batch.sentences, speaker)) returns after
      and approvals(after) == approvals(book) + batch.sentences.size
  }
}

// This is none unless the changes to one word are all that there is to judge in the sentence.
pub fn sole_cause(book: Book, sentence: Sentence) -> Cause? {
  claim if result is some(cause) { is_ready_for(cause, sentence) }

  if not sentence.awaits_only_words() or not sentence.is_all_linked() { return none }
  reasons = sentence.reasons().filter(reason => reason is not :lapsed(_))
  words = Set.of(sentence.words.filter_map(each => each.entry)).map(id => book.entries[id])
  altered = try subject(book, try reasons.first(), words, reasons)
  if reasons[1..].any(reason => subject(book, reason, words, reasons) != altered) { return none }

  earlier = reasons.filter_map(reason => reason.correction()?.was)
  Cause {
    word: altered.id,
    was: earlier.first_where(was => was != altered.spelling),
    is_moved: reasons.any(reason => reason is :moved(_, _)),
  }
}

// Which of a sentence's `words` one of its `reasons` is about, if just one fits. A reason only has
// the spelling of its day, so a move tells two meanings apart by their lessons.
fn subject(book: Book, reason: Reason, words: [Entry], reasons: [Reason]) -> Entry? {
  claim if result is some(found) { words.has(found) }

  name = if reason is :moved(moved, _) { moved } else { (try reason.correction()).now }
  spellings = later_spellings(name, reasons)
  var fitting = words.filter(each => spellings.has(each.spelling))
  if fitting.size > 1 and reason is :moved(_, title) {
    fitting.retain(each => book.lesson(each.lesson)?.title == title)
  }

  if fitting is [only] { only } else { none }
}

// A spelling, and all that it may have been corrected to. Combining two books can put their
// corrections in any order.
fn later_spellings(first: Str, reasons: [Reason]) -> List<Text> {
  var spellings: List<Text> = [first]
  corrections = reasons.filter_map(each => each.correction())
  while corrections.first_where(each => spellings.has(each.was) and not spellings.has(each.now))
      is some(next) {
    spellings.push(next.now)
  }

  spellings
}
