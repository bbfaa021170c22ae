part of book

// Matches a sentence that someone is typing, without adding it. `earlier` is how it was matched
// before, with the meanings that have been chosen.
pub fn Book.read(self, typed: Str, earlier: [Word] = []) -> List<Word> {
  claim (fails :loose_bar) == spelling.has_loose_bar(typed)
  claim if succeeds {
    matching.are_links_true(result, @entries) and in_full(result) == spelling.tidy(typed)
  }

  claim if succeeds {
    result == matching.rematch_text(earlier, spelling.tidy(typed), @entries)
  }

  check_typed(typed)
  words = matching.rematch_text(earlier, spelling.tidy(typed), @entries)
  if words.is_empty() { fail Refusal.no_words }
  words
}

// The same for an edit of the `saved` words, where `earlier` is empty until a meaning is chosen.
// Samoan that's left as it was saved hasn't been typed, so it isn't tidied, refused or matched
// again.
pub fn Book.read_edit(self, saved: [Word], typed: Str, earlier: [Word]) -> List<Word> {
  claim if succeeds and typed != in_full(saved) {
    @read(typed, if earlier.is_empty() { saved } else { earlier }) returns retyped
      and result == retyped
  }

  // A meaning that's chosen for that same text still counts.
  claim if typed == in_full(saved) and typed == in_full(earlier) and not earlier.is_empty() {
    succeeds and (result == earlier or not matching.are_links_true(earlier, @entries))
  }

  if typed != word.written(saved) {
    return @read(typed, if earlier.is_empty() { saved } else { earlier })
  }

  is_answered = not earlier.is_empty()
    and word.written(earlier) == typed
    and matching.are_links_true(earlier, @entries)
  if is_answered { earlier.list() } else { saved.list() }
}

pub fn Book.add_sentence(
  edit self,
  typed: Str,
  translation: Str,
  lesson: LessonId?,
  earlier: [Word] = [],
) -> SentenceId {
  claim if succeeds {
    not (old @sentences).has(result)
      and is_saved_as(result, typed, earlier, translation, old self, self)
      and @sentences[result].lesson == lesson
  }

  id = SentenceId(@unused_id())
  words = @read(typed, earlier)
  added = Sentence { id, words, translation: required(translation, :no_translation), lesson }
  @check_lesson(lesson)
  if @sentences.any((_, other) => is_copy(other, added)) { fail Refusal.already_written }
  @next_id += 1
  @sentences[id] = added
  id
}

// What's saved is the reading that the form showed.
pub spec fn is_saved_as(
  id: SentenceId,
  typed: Str,
  earlier: [Word],
  translation: Str,
  before: Book,
  after: Book,
) -> Bool {
  only_sentence_differs(id, before, after)
    and after.sentences.get(id) is some(now)
    and now.translation == unicode.trim(translation)
    and if before.sentences.get(id) is some(was) {
      before.read_edit(was.words, typed, earlier) returns shown
        and now.words == shown
        and now.lesson == was.lesson
        and if now.words == was.words and now.translation == was.translation { now == was }
    } else {
      before.read(typed, earlier) returns shown and now.words == shown
    }
}

// A later lesson may repeat a sentence, for practice.
fn is_copy(a: Sentence, b: Sentence) -> Bool {
  a.lesson == b.lesson and a.translation == b.translation and a.text() == b.text()
}

pub fn Book.edit_sentence(
  edit self,
  id: SentenceId,
  typed: Str,
  translation: Str,
  earlier: [Word] = [],
) {
  claim if succeeds { is_saved_as(id, typed, earlier, translation, old self, self) }

  // Samoan that's left as it was saved is never refused or rewritten. Its links stay too, unless
  // other meanings were chosen for it.
  claim if (old @sentences).get(id) is some(saved) and typed == in_full(saved.words) {
    succeeds == not unicode.trim(translation).is_empty()
      and in_full(@sentences[id].words) == typed
      and if earlier.is_empty() or earlier == saved.words { @sentences[id].words == saved.words }
  }

  was = @sentences.get(id) else fail Refusal.gone
  words = @read_edit(was.words, typed, earlier)
  var now = Sentence { ..copy was, words, translation: required(translation, :no_translation) }
  if now == was { return }
  now.send_back(:edited(was.text(), was.translation))
  @sentences[id] = now
}

// A sentence may be put too early. Its lesson then isn't ready, and says why.
pub fn Book.place_sentence(edit self, id: SentenceId, lesson: LessonId?) {
  claim if succeeds { is_placed(id, lesson, old self, self) }

  @check_lesson(lesson)
  edit placed = @sentences.get(id) else fail Refusal.gone
  placed.lesson = lesson
}

pub spec fn is_placed(id: SentenceId, lesson: LessonId?, before: Book, after: Book) -> Bool {
  only_sentence_differs(id, before, after)
    and before.sentences.get(id) is some(was)
    and after.sentences.get(id) == Sentence { ..was, lesson }
}

pub fn Book.remove_sentence(edit self, id: SentenceId) {
  claim only_sentence_differs(id, old self, self) and not @sentences.has(id)

  @sentences.swap_remove(id)
}

// Says which entry one word of a sentence stands for.
pub fn Book.choose_meaning(edit self, id: SentenceId, at: Int, meaning: EntryId) {
  claim succeeds
    == ((old @sentences).get(id) is some(before)
      and before.words.get(at) is some(asked)
      and entry.is_spelled(old @entries, meaning, asked.text))
  claim if succeeds {
    is_chosen(id, at, meaning, old self, self)
  } else {
    identical(self, old self)
  }

  was = @sentences.get(id) else fail Refusal.gone
  chosen = was.words.get(at) else fail Refusal.changed_meanwhile
  if not entry.is_spelled(@entries, meaning, chosen.text) { fail Refusal.changed_meanwhile }
  var words = copy was.words
  words[at].entry = meaning
  proof word.links_keep_text(words, was.words)
  @sentences[id].relink(words, copy chosen.text)
}

pub spec fn is_chosen(
  id: SentenceId,
  at: Int,
  meaning: EntryId,
  before: Book,
  after: Book,
) -> Bool {
  only_links_differ(id, before, after)
    and before.sentences[id].words.get(at) is some(asked)
    and after.sentences[id].words
      == before.sentences[id].words.with_item_at(at, Word { ..asked, entry: meaning })
}

// Nothing changes but how one sentence is read.
spec fn only_links_differ(id: SentenceId, before: Book, after: Book) -> Bool {
  only_sentence_differs(id, before, after)
    and before.sentences.get(id) is some(was)
    and after.sentences.get(id) is some(now)
    and is_relinked(was, now)
}

pub spec fn only_sentence_differs(id: SentenceId, before: Book, after: Book) -> Bool {
  after.lessons == before.lessons
    and identical(after.entries, before.entries)
    and after.pairs == before.pairs
    and every other: SentenceId {
      other == id or after.sentences.get(other) == before.sentences.get(other)
    }
}

// Reads a phrase word by word, where its words only happen to stand together.
pub fn Book.split_phrase(edit self, id: SentenceId, at: Int) {
  claim succeeds
    == ((old @sentences).get(id) is some(before)
      and before.words.get(at) is some(pressed)
      and pressed.is_phrase())
  claim if succeeds { is_split(id, at, old self, self) } else { identical(self, old self) }

  was = @sentences.get(id) else fail Refusal.gone
  phrase = was.words.get(at) else fail Refusal.changed_meanwhile
  if not phrase.is_phrase() { fail Refusal.changed_meanwhile }
  parts = phrase.parts().map(part => matching.linked(part, @entries))
  proof word.links_keep_text(parts, phrase.parts())
  words = was.words[..at] + parts + was.words[at + 1..]
  prove was.words == was.words[..at] + [phrase] + was.words[at + 1..]
  @sentences[id].relink(words, copy phrase.text)
}

// The phrase's own words take its place, each matched afresh, between words that are as they were.
pub spec fn is_split(id: SentenceId, at: Int, before: Book, after: Book) -> Bool {
  if not only_links_differ(id, before, after) { return false }
  (was, now) = (before.sentences[id].words, after.sentences[id].words)
  phrase = was.get(at) else return false
  parts = phrase.parts()
  now.size == was.size - 1 + parts.size
    and now[..at] == was[..at]
    and now[at + parts.size..] == was[at + 1..]
    and every index, part in parts {
      now[at + index] == Word { ..part, entry: now[at + index].entry }
        and matching.is_matched(now[at + index], before.entries)
    }
}

// Reads words as a phrase again, wherever they spell it in this sentence.
pub fn Book.join_phrase(edit self, id: SentenceId, phrase: Str) {
  claim succeeds == (old @sentences).has(id)
  claim if succeeds { is_joined(id, phrase, old self, self) } else { identical(self, old self) }

  was = @sentences.get(id) else fail Refusal.gone
  words = matching.find_spelling(was.words, phrase, @entries)
  @sentences[id].relink(words, phrase)
}

pub spec fn is_joined(id: SentenceId, phrase: Str, before: Book, after: Book) -> Bool {
  only_links_differ(id, before, after)
    and matching.finds_only(phrase, before.sentences[id].words, after.sentences[id].words)
    and matching.keeps_answers(
      before.sentences[id].words,
      after.sentences[id].words,
      before.entries,
    )
}
