part of book

// Corrects an entry's spelling, in the word list and wherever a sentence is linked to it.
pub fn Book.respell(edit self, id: EntryId, typed: Str) {
  claim if succeeds { is_respelled(id, typed, old self, self) } else { identical(self, old self) }
  claim if fails :already_listed(_, _) { is_listed(typed, old @entries) }

  was = copy (@entries.get(id) else fail Refusal.gone)
  now = Entry { ..copy was, spelling: headword(typed) }
  check_is_distinct(now, @entries)
  if now == was { return }

  @entries[id] = now
  for _, edit sentence in @sentences {
    invariant @sentences.keys() == (old @sentences).keys()
    invariant every key, before in old @sentences {
      @sentences.get(key) is some(after)
        and if _rest.has(key) {
          after == before
        } else {
          differs_only_at(id, before, after)
            and matching.are_links_true(after.words, @entries)
            and (if before.uses(id) { after != before and not after.is_approved() })
            and (if after.awaits_only_words() {
              before.is_approved() or before.awaits_only_words()
            })
            and after.request() == if after.words == before.words { before.request() } else { none }
        }
    }

    spec uncorrected = sentence
    correct(edit sentence, was, now)
    proof links_stay_true(id, uncorrected, sentence, old @entries, @entries)
  }

  // The approvals that are left have nothing to do with this entry.
  prove every key, after in @sentences {
    if after.is_approved() { (old @sentences).get(key) == after and not after.uses(id) }
  }
}

// No other entry changes, even one that now has the same spelling.
pub spec fn is_respelled(id: EntryId, typed: Str, before: Book, after: Book) -> Bool {
  only_entry_differs(id, before, after)
    and before.entries.get(id) is some(wrong)
    and headword(typed) returns spelled
    and after.entries.get(id) == Entry { ..wrong, spelling: spelled }
    and (if spelled == wrong.spelling {
      identical(after, before)
    } else {
      is_sent_back(id, before, after)
    })
    and every key, was in before.sentences {
      after.sentences.get(key) is some(now) and differs_only_at(id, was, now)
    }
}

// Only the letters of words that are linked to this entry may differ. A sentence that has none of
// those keeps its approval too.
pub spec fn differs_only_at(id: EntryId, was: Sentence, now: Sentence) -> Bool {
  (was.uses(id) or now == was)
    and now == Sentence { ..was, words: now.words, review: now.review }
    and now.words.size == was.words.size
    and every at, word in was.words {
      now.words[at]
        == if word.entry == id { Word { ..word, text: now.words[at].text } } else { word }
    }
}

fn correct(edit sentence: Sentence, was: Entry, now: Entry) {
  claim differs_only_at(was.id, old sentence, sentence)
  claim every word in sentence.words {
    word.entry != was.id or spelling.same(now.spelling, word.text)
  }

  claim if (old sentence).uses(was.id) { sentence != old sentence and not sentence.is_approved() }
  claim if sentence.awaits_only_words() {
    (old sentence).is_approved() or (old sentence).awaits_only_words()
  }

  claim sentence.request()
    == if sentence.words == old sentence.words { (old sentence).request() } else { none }

  if not sentence.uses(was.id) { return }
  words = respelled(sentence.words, was.id, Correction { was: was.spelling, now: now.spelling })
  if words == sentence.words {
    sentence.send_back(:recapitalized(was.spelling, now.spelling))
  } else {
    sentence.words = words
    sentence.send_back(:respelled(was.spelling, now.spelling))
  }
}

proof fn links_stay_true(
  id: EntryId,
  was: Sentence,
  now: Sentence,
  before: WordList,
  after: WordList,
) {
  require matching.are_links_true(was.words, before) and differs_only_at(id, was, now)
  require every other, each in before { other == id or after.get(other) == each }
  require every word in now.words { word.entry != id or entry.is_spelled(after, id, word.text) }
  claim matching.are_links_true(now.words, after)
}

fn respelled(words: [Word], id: EntryId, correction: Correction) -> List<Word> {
  claim result.size == words.size
  claim every at, word in words {
    if word.entry == id {
      result[at] == Word { ..word, text: result[at].text }
        and spelling.same(correction.now, result[at].text)
    } else {
      result[at] == word
    }
  }

  words.map(word => if word.entry == id { word.corrected(correction) } else { word })
}

// Has an entry taught in another lesson, or in none. The sentences stay in their lessons.
pub fn Book.move_entry(edit self, id: EntryId, lesson: LessonId?) {
  claim succeeds
    == ((old @entries).has(id)
      and (lesson is none or any each in old @lessons { lesson == each.id }))
  claim if succeeds { is_moved(id, lesson, old self, self) } else { identical(self, old self) }

  @check_lesson(lesson)
  moved = @entries.get(id) else fail Refusal.gone
  if moved.lesson == lesson { return }
  reason = Reason.moved(moved.spelling, @lesson(lesson)?.title)

  @entries[id].lesson = lesson
  for _, edit sentence in @sentences {
    if sentence.uses(id) { sentence.send_back(reason) }
  }
}

pub spec fn is_moved(id: EntryId, lesson: LessonId?, before: Book, after: Book) -> Bool {
  only_entry_differs(id, before, after)
    and after.pairs == before.pairs
    and before.entries.get(id) is some(moved)
    and after.entries.get(id) == Entry { ..moved, lesson }
    and (if moved.lesson == lesson {
      identical(after, before)
    } else {
      is_sent_back(id, before, after)
    })
    and every key, was in before.sentences {
      after.sentences.get(key) is some(now)
        and now == Sentence { ..was, review: now.review }
        and (was.uses(id) or now == was)
    }
}

// Each sentence that uses this entry has changed, which puts it in the preview, and isn't approved.
pub spec fn is_sent_back(id: EntryId, before: Book, after: Book) -> Bool {
  every key, was in before.sentences {
    if was.uses(id) {
      after.sentences.get(key) is some(now) and now != was and not now.is_approved()
    }
  }
}
