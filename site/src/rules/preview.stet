// What a change would do, found by comparing the book before it with the book after it.
import ./book { Book }
import ./change { Change, changed }
import ./entry { Entry, EntryId, Lesson }
import ./lists
import ./readiness { can_be_taught, standing, uses_untaught }
import ./sentence { Sentence, SentenceId }
import ./spelling
import ./word { has_words, stands_in }

// The sentences that differ in any way, or that begin or cease to use an untaught word.
pub fn affected(before: Book, after: Book) -> List<SentenceId> {
  claim every id in result { before.sentences.has(id) and after.sentences.has(id) }
  claim every id, was in before.sentences {
    if after.sentences.get(id) is some(now) {
      result.has(id) == (now != was or uses_untaught(before, was) != uses_untaught(after, now))
    }
  }

  var found = List<SentenceId>()
  for id, was in before.sentences {
    now = after.sentences.get(id) else continue
    if now != was or uses_untaught(before, was) != uses_untaught(after, now) { found.push(id) }
  }

  found
}

// The lessons that are ready in one book, and are there but not ready in the other.
pub fn ready_only_in(book: Book, other: Book) -> List<Lesson> {
  claim every lesson in result { book.lessons.has(lesson) }
  claim result.all_distinct(lesson => lesson.id)
  claim every at, lesson in book.lessons {
    result.has(lesson)
      == (can_be_taught(book, lesson.id, at + 1)
        and other.lesson_number(lesson.id) is some(number)
        and not can_be_taught(other, lesson.id, number))
  }

  book.lessons.filter(lesson => {
    other.lesson_number(lesson.id) is not none
      and standing(book, lesson.id).is_ready()
      and not standing(other, lesson.id).is_ready()
  })
}

// The sentences with a word that's spelled like this entry but isn't linked to it. A correction
// leaves that word alone.
pub fn with_namesakes(book: Book, entry: Entry) -> List<Sentence> {
  claim every _, sentence in book.sentences {
    result.has(sentence) == any word in sentence.words {
      word.entry != entry.id and spelling.same(word.text, entry.spelling)
    }
  }

  book.sentences.values().filter(sentence => {
    sentence.words.any(word => word.entry != entry.id and spelling.same(word.text, entry.spelling))
  })
}

// The other entries that have this one's spelling as whole words. A correction leaves them alone.
pub fn containing(book: Book, entry: Entry) -> List<Entry> {
  claim every id, other in book.entries {
    result.has(other) == (id != entry.id and stands_in(entry.spelling, other.spelling))
  }

  lists.alphabetical(book.entries.values().filter(other => {
    other.id != entry.id and has_words(other.spelling, entry.spelling)
  }))
}

// When a word is moved or corrected, each sentence that uses it is in the preview and in Review,
// and its lesson can't be taught until a speaker has seen it again.
pub proof fn none_slips_through(before: Book, change: Change, id: EntryId, key: SentenceId) {
  require before.entries.has(id) and before.sentences.has(key) and before.sentences[key].uses(id)
  require change is :move_entry(moved, _) | :respell(moved, _) and moved == id
  claim if changed(before, change) returns after and after.entries.get(id) != before.entries[id] {
    affected(before, after).has(key)
      and lists.unapproved(after).has(after.sentences[key])
      and every at, lesson in after.lessons {
        if before.sentences[key].lesson == lesson.id { not can_be_taught(after, lesson.id, at + 1) }
      }
  }
}
