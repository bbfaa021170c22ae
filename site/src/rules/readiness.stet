// When a sentence can be used, and when a lesson can be taught. Lessons go by their numbers here.
import ./book { Book }
import ./entry { LessonId }
import ./sentence { Sentence }
import ./word { Word }

// Whether a learner has met this word, in this meaning, by the end of lesson `number`. It's worded
// apart from the code below, so that a slip there can't make it true.
pub spec fn has_met(book: Book, word: Word, number: Int) -> Bool {
  word.entry is some(id)
    and book.entries.get(id) is some(entry)
    and any at, lesson in book.lessons { at < number and entry.lesson == lesson.id }
}

// The lesson that teaches a word. There's none for a word that has no link, or no lesson yet.
pub fn taught_in(book: Book, word: Word) -> Int? {
  claim if result is some(number) { 1 <= number <= book.lessons.size }
  claim every number: Int {
    has_met(book, word, number) == (result is some(first) and first <= number)
  }

  book.lesson_number((try book.entries.get(try word.entry)).lesson)
}

fn is_taught_by(book: Book, word: Word, number: Int) -> Bool {
  claim result == has_met(book, word, number)

  taught_in(book, word) is some(taught) and taught <= number
}

// The first lesson in which all these words are known, if there is one.
pub fn earliest_lesson(book: Book, words: [Word]) -> Int? {
  claim if result is some(earliest) { 1 <= earliest <= book.lessons.size }
  claim every number in 1..=book.lessons.size {
    (result is some(earliest) and earliest <= number)
      == every word in words { has_met(book, word, number) }
  }

  if book.lessons.is_empty() { return none }
  var earliest = 1
  for word in words { earliest = max(earliest, try taught_in(book, word)) }
  earliest
}

// Whether this word would be new to a learner in this lesson. That can't be told until it's linked.
pub spec fn comes_too_soon(book: Book, lesson: LessonId?, word: Word) -> Bool {
  opaque

  word.entry is not none
    and any at, each in book.lessons { lesson == each.id and not has_met(book, word, at + 1) }
}

pub fn is_untaught(book: Book, lesson: LessonId?, word: Word) -> Bool {
  claim result == comes_too_soon(book, lesson, word)

  word.entry is not none
    and book.lesson_number(lesson) is some(number)
    and not is_taught_by(book, word, number)
}

pub fn uses_untaught(book: Book, sentence: Sentence) -> Bool {
  claim result == any word in sentence.words { comes_too_soon(book, sentence.lesson, word) }

  sentence.words.any(word => is_untaught(book, sentence.lesson, word))
}

// A lesson's sentences, counted by what holds them up. One sentence may be held up in several ways.
pub data Standing { sentences: Int, untaught: Int, unmatched: Int, unapproved: Int }

pub fn Standing.is_ready(self) -> Bool {
  @sentences > 0 and @untaught == 0 and @unmatched == 0 and @unapproved == 0
}

// No learner meets a word before it's taught, or a sentence that no speaker has approved. Only that
// holds up a lesson that has sentences.
pub spec fn can_be_taught(book: Book, lesson: LessonId, number: Int) -> Bool {
  (any _, sentence in book.sentences { sentence.lesson == lesson })
    and every _, sentence in book.sentences {
      if sentence.lesson == lesson {
        sentence.is_approved() and every word in sentence.words { has_met(book, word, number) }
      }
    }
}

pub fn standing(book: Book, lesson: LessonId) -> Standing {
  claim if book.lesson_number(lesson) is some(number) {
    result.is_ready() == can_be_taught(book, lesson, number)
  }

  // A lesson tells of an untaught word just when one of its sentences has a warning to show.
  claim (result.untaught > 0) == any _, sentence in book.sentences {
    sentence.lesson == lesson and any word in sentence.words { comes_too_soon(book, lesson, word) }
  }

  // Without this step, the proof is several times slower.
  prove if book.lesson_number(lesson) is some(number) {
    every word: Word {
      has_met(book, word, number)
        == (word.entry is not none and not comes_too_soon(book, lesson, word))
    }
  }

  Standing {
    sentences: book.sentences.count((_, each) => each.lesson == lesson),
    untaught: book.sentences.count(
      (_, each) => each.lesson == lesson and uses_untaught(book, each)
    ),
    unmatched: book.sentences.count(
      (_, each) => each.lesson == lesson and not each.is_all_linked()
    ),
    unapproved: book.sentences.count((_, each) => each.lesson == lesson and not each.is_approved()),
  }
}
