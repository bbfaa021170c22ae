// What bringing in a copy would do to this book, found by comparing the book before and after.
import ./book { Book, Pair }
import ./combining/stands { has_form, has_text }
import ./entry { EntryId, LessonId }
import ./sentence { Sentence, SentenceId }
import ./syllabus

pub data Differences<T> { added: List<T>, changed: List<T>, removed: List<T> }

pub fn Differences.is_empty(self) -> Bool {
  @added.is_empty() and @changed.is_empty() and @removed.is_empty()
}

pub data Summary {
  lessons: Differences<LessonId>,
  is_reordered: Bool,
  words: Differences<EntryId>,
  links: Differences<Pair>,
  sentences: Differences<SentenceId>,
  approved: List<SentenceId>,
  asked_for: List<SentenceId>,
}

pub fn Summary.is_empty(self) -> Bool {
  @lessons.is_empty()
    and not @is_reordered
    and @words.is_empty()
    and @links.is_empty()
    and @sentences.is_empty()
    and @approved.is_empty()
    and @asked_for.is_empty()
}

pub fn summary(before: Book, after: Book) -> Summary {
  // Whatever of mine isn't listed is still there, just as it was.
  claim every lesson in before.lessons {
    after.lessons.has(lesson)
      or result.lessons.changed.has(lesson.id)
      or result.lessons.removed.has(lesson.id)
  }

  claim every id, entry in before.entries {
    after.entries.get(id) == entry or result.words.changed.has(id) or result.words.removed.has(id)
  }

  claim every pair in before.pairs { after.pairs.has(pair) or result.links.removed.has(pair) }
  claim every id, was in before.sentences {
    (after.sentences.get(id) is some(now) and now == Sentence { ..was, review: now.review })
      or result.sentences.changed.has(id)
      or result.sentences.removed.has(id)
  }

  // No approval comes in unlisted.
  claim every id, now in after.sentences {
    if now.is_approved() and before.sentences.get(id)?.review != now.review {
      result.approved.has(id)
    }
  }

  Summary {
    lessons: lesson_differences(before, after),
    is_reordered: not syllabus.is_same_order(before.lessons, after.lessons),
    words: word_differences(before, after),
    links: Differences {
      added: after.pairs.filter(pair => not before.pairs.has(pair)),
      changed: [],
      removed: before.pairs.filter(pair => not after.pairs.has(pair)),
    },
    sentences: sentence_differences(before, after),
    approved: after.sentences.keys().filter(id => is_newly_approved(before, after, id)),
    asked_for: after.sentences.keys().filter(id => is_newly_asked_for(before, after, id)),
  }
}

fn lesson_differences(before: Book, after: Book) -> Differences<LessonId> {
  ids = before.lessons.map(lesson => lesson.id)
  Differences {
    added: after.lessons.map(lesson => lesson.id).filter(id => before.lesson(id) is none),
    changed: ids.filter(id => after.lesson(id) is some(now) and not before.lessons.has(now)),
    removed: ids.filter(id => after.lesson(id) is none),
  }
}

fn word_differences(before: Book, after: Book) -> Differences<EntryId> {
  ids = before.entries.keys()
  Differences {
    added: after.entries.keys().filter(id => not before.entries.has(id)),
    changed: ids.filter(id => after.entries.get(id) is some(now) and now != before.entries[id]),
    removed: ids.filter(id => not after.entries.has(id)),
  }
}

fn sentence_differences(before: Book, after: Book) -> Differences<SentenceId> {
  ids = before.sentences.keys()
  Differences {
    added: after.sentences.keys().filter(id => not before.sentences.has(id)),
    changed: ids.filter(id => {
      was = before.sentences[id]
      after.sentences.get(id) is some(now) and (not has_text(was, now) or was.lesson != now.lesson)
    }),
    removed: ids.filter(id => not after.sentences.has(id)),
  }
}

// The same speaker may have approved it again, in another form.
fn is_newly_approved(before: Book, after: Book, id: SentenceId) -> Bool {
  now = after.sentences[id]
  was = before.sentences.get(id) else return now.is_approved()
  now.is_approved()
    and (was.review != now.review or not has_form(was, before.entries, now, after.entries))
}

fn is_newly_asked_for(before: Book, after: Book, id: SentenceId) -> Bool {
  now = after.sentences[id]
  was = before.sentences.get(id) else return now.needs_a_change()
  now.needs_a_change() and (was.request() != now.request() or not has_text(was, now))
}
