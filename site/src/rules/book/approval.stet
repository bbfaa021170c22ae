part of book

// Whether every sentence that's approved `after` a change was approved `before` it, with the same
// words and translation, and with each of its words spelled and taught as it was.
pub spec fn keeps_approvals_honest(before: Book, after: Book) -> Bool {
  every id, now in after.sentences {
    if now.is_approved() {
      before.sentences.get(id) is some(was)
        and was == Sentence { ..now, lesson: was.lesson }
        and every word in now.words { stands_still(word.entry, before.entries, after.entries) }
    }
  }
}

pub spec fn stands_still(id: EntryId?, before: WordList, after: WordList) -> Bool {
  id is some(linked)
    and before.get(linked) is some(was)
    and after.get(linked) is some(now)
    and was.spelling == now.spelling
    and was.lesson == now.lesson
}

// Whether a change ends the requests on just those sentences whose text, links or translation it
// changes, and makes none.
pub spec fn keeps_requests(before: Book, after: Book) -> Bool {
  every id, was in before.sentences {
    if after.sentences.get(id) is some(now) {
      if now.words == was.words and now.translation == was.translation {
        now.request() == was.request()
      } else {
        now.request() is none
      }
    }
  }
}

// Whether each sentence that awaits only its words `after` a change was approved `before` it, or
// was waiting like that already, and has the same translation, links and punctuation.
pub spec fn keeps_batches_honest(before: Book, after: Book) -> Bool {
  every id, now in after.sentences {
    if now.awaits_only_words() {
      before.sentences.get(id) is some(was) and is_only_respelled(was, now)
    }
  }
}

spec fn is_only_respelled(was: Sentence, now: Sentence) -> Bool {
  (was.is_approved() or was.awaits_only_words())
    and now.translation == was.translation
    and now.words.size == was.words.size
    and every at, word in was.words { now.words[at] == Word { ..word, text: now.words[at].text } }
}

// Takes the whole sentence that the speaker saw, so that they never approve one that has changed.
pub fn Book.approve(edit self, seen: Sentence, speaker: Str) {
  claim succeeds
    == ((old @sentences).get(seen.id) == seen
      and seen.is_all_linked()
      and not unicode.trim(speaker).is_empty())
  claim if succeeds {
    is_approved_by(speaker, seen, old self, self)
  } else {
    identical(self, old self)
  }

  name = required(speaker, :no_speaker)
  edit sentence = @sentences.get(seen.id) else fail Refusal.gone
  if sentence != seen { fail Refusal.changed_meanwhile }
  if not sentence.is_all_linked() { fail Refusal.not_all_linked }
  sentence.review = :approved(name)
}

pub spec fn is_approved_by(speaker: Str, seen: Sentence, before: Book, after: Book) -> Bool {
  only_sentence_differs(seen.id, before, after)
    and before.sentences.get(seen.id) == seen
    and after.sentences.get(seen.id)
      == Sentence { ..seen, review: :approved(unicode.trim(speaker)) }
}

// Approves all the sentences that the speaker was shown under one correction or move, or else none.
pub fn Book.approve_batch(edit self, seen: [Sentence], speaker: Str) {
  claim succeeds
    == (not unicode.trim(speaker).is_empty() and every each in seen {
      (old @sentences).get(each.id) == each and each.is_all_linked() and each.awaits_only_words()
    })

  claim if succeeds {
    is_batch_approved_by(speaker, seen, old self, self)
  } else {
    identical(self, old self)
  }

  name = required(speaker, :no_speaker)
  for each in seen {
    if @sentences.get(each.id) != each { fail Refusal.changed_meanwhile }
    if not each.is_all_linked() { fail Refusal.not_all_linked }
    if not each.awaits_only_words() { fail Refusal.changed_meanwhile }
  }

  for at, approved in seen {
    invariant @sentences.keys() == (old @sentences).keys()
    invariant every id, was in old @sentences {
      @sentences.get(id)
        == if seen[..at].any(each => each.id == id) {
          Sentence { ..was, review: :approved(name) }
        } else {
          was
        }
    }

    invariant if seen.all_distinct(each => each.id) {
      @sentences.count((_, each) => each.is_approved()) == approvals(old self) + at
    }

    prove if seen.all_distinct(each => each.id) { @sentences.get(approved.id) == approved }
    @sentences[approved.id].review = :approved(name)
  }
}

// Just these sentences go from waiting to approved, and nothing else in the book changes.
pub spec fn is_batch_approved_by(
  speaker: Str,
  seen: [Sentence],
  before: Book,
  after: Book,
) -> Bool {
  (after.lessons, after.pairs, after.next_id) == (before.lessons, before.pairs, before.next_id)
    and identical(after.entries, before.entries)
    and identical(after.past, before.past)
    and after.sentences.keys() == before.sentences.keys()
    and (if seen.all_distinct(each => each.id) {
      approvals(after) == approvals(before) + seen.size
    })
    and (every each in seen {
      before.sentences.get(each.id) == each and not each.is_approved()
    })
    and every id, was in before.sentences {
      after.sentences.get(id)
        == if seen.any(each => each.id == id) {
          Sentence { ..was, review: :approved(unicode.trim(speaker)) }
        } else {
          was
        }
    }
}

pub spec fn approvals(book: Book) -> Int { book.sentences.count((_, each) => each.is_approved()) }

pub fn Book.ask_for_change(edit self, id: SentenceId, speaker: Str, comment: Str) {
  claim if succeeds {
    is_asked_for(id, speaker, comment, old self, self)
  } else {
    identical(self, old self)
  }

  reason = Reason.comment(required(speaker, :no_speaker), required(comment, :no_comment))
  edit sentence = @sentences.get(id) else fail Refusal.gone
  sentence.send_back(reason)
}

pub spec fn is_asked_for(
  id: SentenceId,
  speaker: Str,
  comment: Str,
  before: Book,
  after: Book,
) -> Bool {
  only_sentence_differs(id, before, after)
    and before.sentences.get(id) is some(was)
    and after.sentences.get(id) is some(now)
    and now == Sentence { ..was, review: now.review }
    and now.request() == Request { speaker: unicode.trim(speaker), text: unicode.trim(comment) }
}
