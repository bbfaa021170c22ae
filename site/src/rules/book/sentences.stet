part of book

// Matches a sentence that someone is typing, without adding it. `earlier` is how it was matched
// before, with the meanings that have been chosen.
pub fn Book.read(self, typed: Str, earlier: [Word] = []) -> List<Word> {
  claim if succeeds { matching.are_links_true(result, @entries) }

  if typed.char_count() > longest_sentence { fail Refusal.too_long }
  words = matching.rematch_text(earlier, spelling.tidy(typed), @entries)
  if words.is_empty() { fail Refusal.no_words }
  words
}

pub fn Book.add_sentence(
  edit self,
  typed: Str,
  translation: Str,
  lesson: LessonId?,
  earlier: [Word] = [],
) -> SentenceId {
  id = SentenceId(@next_id)
  words = @read(typed, earlier)
  added = Sentence { id, words, translation: required(translation, :no_translation), lesson }
  @check_lesson(lesson)
  if @sentences.any((_, other) => is_copy(other, added)) { fail Refusal.already_written }
  @next_id += 1
  @sentences[id] = added
  id
}

// A later lesson may repeat a sentence, for practice.
fn is_copy(a: Sentence, b: Sentence) -> Bool {
  a.lesson == b.lesson and a.translation == b.translation and a.text() == b.text()
}

pub fn Book.edit_sentence(
  edit self,
  id: SentenceId,
  typed: Str,
  translation: Str,
  earlier: [Word] = [],
) {
  was = @sentences.get(id) else fail Refusal.gone
  words = @read(typed, earlier)
  var now = Sentence { ..copy was, words, translation: required(translation, :no_translation) }
  if now == was { return }
  now.send_back(:edited(was.text(), was.translation))
  @sentences[id] = now
}

// A sentence may be put too early. Its lesson then isn't ready, and says why.
pub fn Book.place_sentence(edit self, id: SentenceId, lesson: LessonId?) {
  @check_lesson(lesson)
  edit placed = @sentences.get(id) else fail Refusal.gone
  placed.lesson = lesson
}

pub fn Book.remove_sentence(edit self, id: SentenceId) { @sentences.swap_remove(id) }

// Says which entry one word of a sentence stands for.
pub fn Book.choose_meaning(edit self, id: SentenceId, at: Int, meaning: EntryId) {
  was = @sentences.get(id) else fail Refusal.gone
  chosen = was.words.get(at) else fail Refusal.changed_meanwhile
  if not entry.is_spelled(@entries, meaning, chosen.text) { fail Refusal.changed_meanwhile }
  var words = copy was.words
  words[at].entry = meaning
  @sentences[id].relink(words, copy chosen.text)
}

// Reads a phrase word by word, where its words only happen to stand together.
pub fn Book.split_phrase(edit self, id: SentenceId, at: Int) {
  was = @sentences.get(id) else fail Refusal.gone
  phrase = was.words.get(at) else fail Refusal.changed_meanwhile
  if not phrase.is_phrase() { fail Refusal.changed_meanwhile }
  parts = phrase.parts().map(part => matching.linked(part, @entries))
  words = was.words[..at] + parts + was.words[at + 1..]
  @sentences[id].relink(words, copy phrase.text)
}

// Reads words as a phrase again, wherever they spell it in this sentence.
pub fn Book.join_phrase(edit self, id: SentenceId, phrase: Str) {
  was = @sentences.get(id) else fail Refusal.gone
  words = matching.find_spelling(was.words, phrase, @entries, asks_again: false)
  @sentences[id].relink(words, phrase)
}
