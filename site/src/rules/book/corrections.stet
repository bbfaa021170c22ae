part of book

// Corrects an entry's spelling, in the word list and wherever a sentence is linked to it.
pub fn Book.respell(edit self, id: EntryId, typed: Str) {
  claim if fails { identical(self, old self) }
  claim if succeeds {
    @entries.get(id) == Entry { ..(old @entries)[id], spelling: headword(typed) }
  }

  // No other entry changes, even one that now has the same spelling.
  claim every other, was in old @entries { other == id or @entries.get(other) == was }
  claim every key, was in old @sentences {
    @sentences.get(key) is some(now) and differs_only_at(id, was, now)
  }

  claim if succeeds and @entries[id] != (old @entries)[id] { is_sent_back(id, old self, self) }

  was = copy (@entries.get(id) else fail Refusal.gone)
  now = Entry { ..copy was, spelling: headword(typed) }
  check_is_distinct(now, @entries)
  if now == was { return }

  @entries[id] = now
  for _, edit sentence in @sentences {
    invariant @sentences.keys() == (old @sentences).keys()
    invariant every key, before in old @sentences {
      @sentences.get(key) is some(after)
        and if _rest.has(key) {
          after == before
        } else {
          differs_only_at(id, before, after)
            and matching.are_links_true(after.words, @entries)
            and if before.uses(id) { after != before and not after.is_approved() }
        }
    }

    if sentence.uses(id) {
      words = respelled(sentence.words, id, was.spelling, now.spelling)
      if words == sentence.words {
        sentence.send_back(:recapitalized(was.spelling, now.spelling))
      } else {
        sentence.words = words
        sentence.send_back(:respelled(was.spelling, now.spelling))
      }
    }

    // Without this step, the proof is several times slower.
    prove every each in sentence.words { matching.is_link_true(each, @entries) }
  }

  // The approvals that are left have nothing to do with this entry.
  prove every key, after in @sentences {
    if after.is_approved() { (old @sentences).get(key) == after and not after.uses(id) }
  }
}

// Only the letters of words that are linked to this entry may differ. A sentence that has none of
// those keeps its approval too.
pub spec fn differs_only_at(id: EntryId, was: Sentence, now: Sentence) -> Bool {
  (was.uses(id) or now == was)
    and now == Sentence { ..was, words: now.words, review: now.review }
    and now.words.size == was.words.size
    and every at, word in was.words {
      now.words[at]
        == if word.entry == id { Word { ..word, text: now.words[at].text } } else { word }
    }
}

fn respelled(words: [Word], id: EntryId, wrong: Str, correct: Str) -> List<Word> {
  claim result.size == words.size
  claim every at, word in words {
    if word.entry == id {
      result[at] == Word { ..word, text: result[at].text }
        and spelling.same(correct, result[at].text)
    } else {
      result[at] == word
    }
  }

  words.map(word => {
    if word.entry != id { return word }
    Word { ..word, text: spelling.corrected(word.text, was: wrong, now: correct) }
  })
}

// Has an entry taught in another lesson, or in none. The sentences stay in their lessons.
pub fn Book.move_entry(edit self, id: EntryId, lesson: LessonId?) {
  claim if fails { identical(self, old self) }
  claim if succeeds { @entries.get(id) == Entry { ..(old @entries)[id], lesson } }
  claim every other, was in old @entries { other == id or @entries.get(other) == was }
  claim every key, was in old @sentences {
    @sentences.get(key) is some(now)
      and now == Sentence { ..was, review: now.review }
      and (was.uses(id) or now == was)
  }

  claim if succeeds and (old @entries)[id].lesson != lesson { is_sent_back(id, old self, self) }

  @check_lesson(lesson)
  moved = @entries.get(id) else fail Refusal.gone
  if moved.lesson == lesson { return }
  reason = Reason.moved(moved.spelling, @lesson(lesson)?.title)

  @entries[id].lesson = lesson
  for _, edit sentence in @sentences {
    if sentence.uses(id) { sentence.send_back(reason) }
  }
}

// Each sentence that uses this entry has changed, which puts it in the preview, and isn't approved.
pub spec fn is_sent_back(id: EntryId, before: Book, after: Book) -> Bool {
  every key, was in before.sentences {
    if was.uses(id) {
      after.sentences.get(key) is some(now) and now != was and not now.is_approved()
    }
  }
}
