// The lists that the screens show, in the order that they show them.
import ./book { Book }
import ./entry { Entry, EntryId, LessonId }
import ./matching
import ./readiness
import ./sentence { Sentence }
import ./spelling
import ./word { Word }

// The words that a lesson teaches, or those that no lesson does.
pub fn words_in(book: Book, lesson: LessonId?) -> List<Entry> {
  alphabetical(book.entries.values().filter(entry => book.lesson(entry.lesson)?.id == lesson))
}

// Words that differ only by their marks come side by side.
pub fn alphabetical(entries: [Entry]) -> List<Entry> {
  claim is_permutation(result, entries)

  entries.sorted_by(place)
}

// What the word list is sorted by.
pub fn place(entry: Entry) -> (Text, Str, EntryId) {
  (spelling.loose(entry.spelling), entry.spelling[..], entry.id)
}

// The entries that have just this spelling.
pub fn namesakes(book: Book, text: Str) -> List<Entry> {
  alphabetical(entry.meanings(book.entries, text).map(id => book.entries[id]))
}

// The entries that differ from this spelling only by long vowels or glottal stops.
pub fn look_alikes(book: Book, text: Str) -> List<Entry> {
  bare = spelling.loose(text)
  alphabetical(book.entries.values().filter(entry => {
    spelling.loose(entry.spelling) == bare and not spelling.same(entry.spelling, text)
  }))
}

// The other phrases that have this entry's spelling, or a look-alike of it, as whole words.
pub fn phrases_with(book: Book, entry: Entry) -> List<Entry> {
  bare = spelling.loose(entry.spelling)
  alphabetical(book.entries.values().filter(other => {
    other.id != entry.id
      and word.is_several_words(other.spelling)
      and (word.has_words(other.spelling, entry.spelling)
        or word.has_words(spelling.loose(other.spelling), bare))
  }))
}

// The listed phrases that the word at `at` spells together with its neighbors.
pub fn phrases_over(book: Book, words: [Word], at: Int) -> List<Text> {
  known = matching.spellings(book.entries)

  // Joining every run of a long sentence is slow, so a run has to have a listed size first.
  sizes = Set.of(book.entries.map((_, entry) => Int(entry.spelling.size)))
  var phrases = Set<Text>()
  for start in 0..=at {
    var size = Int(words[start].text.size)
    for last in start + 1..words.size {
      size += words[last - 1].after.size + words[last].before.size + words[last].text.size
      if last < at or not sizes.has(size) { continue }
      text = word.joined(words[start..last + 1]).text
      if known.has(spelling.key(text)) { phrases.add(text) }
    }
  }

  phrases.keys()
}

pub fn newest_first(book: Book) -> List<Sentence> {
  claim is_permutation(result, book.sentences.values())

  book.sentences.values().sorted_by(sentence => sentence.id).reversed()
}

pub fn sentences_in(book: Book, lesson: LessonId) -> List<Sentence> {
  claim every _, sentence in book.sentences { result.has(sentence) == (sentence.lesson == lesson) }

  newest_first(book).filter(sentence => sentence.lesson == lesson).reversed()
}

// The sentences that are in no lesson, and for which this is the earliest that fits.
pub fn spare_sentences_for(book: Book, number: Int) -> List<Sentence> {
  newest_first(book).filter(sentence => {
    book.lesson(sentence.lesson) is none
      and readiness.earliest_lesson(book, sentence.words) == number
  })
}

// How many sentences use each entry. One that uses it twice counts once.
pub fn sentence_counts(book: Book) -> Map<EntryId, Int> {
  var counts = Map<EntryId, Int>()
  for _, sentence in book.sentences {
    for id in Set.of(sentence.words.filter_map(word => word.entry)) { counts.increment(id) }
  }

  counts
}

// The sentences that aren't approved, with those of the earliest lessons first.
pub fn unapproved(book: Book) -> List<Sentence> {
  claim every _, sentence in book.sentences { result.has(sentence) == not sentence.is_approved() }
  claim every sentence in result { book.sentences.get(sentence.id) == sentence }
  claim result.all_distinct(sentence => sentence.id)

  book.sentences.values()
    .filter(sentence => not sentence.is_approved())
    .sorted_by(sentence => (book.lesson_number(sentence.lesson) else Int.max_value(), sentence.id))
}
