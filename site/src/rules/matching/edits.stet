part of matching

// Matches a sentence that has been retyped. The words before the first change and after the last
// one keep their meanings, and stay in a phrase or apart, unless the edit makes a new phrase of
// them.
pub fn rematch_text(earlier: [Word], text: Str, entries: WordList) -> List<Word> {
  claim are_links_true(result, entries)
  claim if earlier.is_empty() {
    every word in result { is_matched(word, entries) }
  }

  claim in_full(result) == text or (result.is_empty() and word.split(text).is_empty())
  claim if earlier.is_empty() {
    prefers_phrases(result, word.split(text), spellings(entries))
  } else if in_full(earlier) == text and are_links_true(earlier, entries) {
    result == earlier
  } else {
    any retyping: Retyping {
      retyping.is_between(earlier, word.split(text))
        and keeps_readings(result, word.split(text), retyping, spellings(entries), entries)
    }
  }

  if earlier.is_empty() { return match_text(text, entries) }
  if word.written(earlier) == text and are_links_true(earlier, entries) { return earlier.list() }
  (singles, known) = (word.split(text), spellings(entries))
  retyping = Retyping(earlier, singles, known)
  var words = List<Word>(), start = 0
  spec var runs = List<Run>()
  while start < singles.size {
    invariant is_laid_out(words, singles, runs, start)
      and in_full(words) == in_full(singles[..start])
    invariant every at, run in runs { is_reread(words[at], run, singles, retyping, known, entries) }

    (found, end) = reread(start, singles, retyping, known, entries)
    proof word.joining_keeps_text(found, singles[start..end])
    spec runs = runs + [Run { start, end }]
    words.push(found)
    start = end
  }

  words
}

pub spec fn keeps_readings(
  found: [Word],
  singles: [Word],
  retyping: Retyping,
  known: Set<Key>,
  entries: WordList,
) -> Bool {
  any layout: Layout {
    is_laid_out(found, singles, layout.runs, singles.size) and every at, run in layout.runs {
      is_reread(found[at], run, singles, retyping, known, entries)
    }
  }
}

// How one word or phrase of an edited sentence has to be read.
spec fn is_reread(
  found: Word,
  run: Run,
  singles: [Word],
  retyping: Retyping,
  known: Set<Key>,
  entries: WordList,
) -> Bool {
  opaque

  is_new_phrase_here = any end in run.start + 2..=singles.size {
    is_longest(Run { ..run, end }, singles, known)
      and not retyping.is_left_alone(Run { ..run, end })
  }

  if is_new_phrase_here {
    return is_longest(run, singles, known) and is_matched(found, entries)
  }

  // Nothing but a new phrase takes in a word that's to be kept.
  if any at in run.start + 1..run.end { retyping.reading_at(at) is not none } { return false }
  match retyping.reading_at(run.start) {
    some(kept) => run.end == run.start + kept.size
      and if is_link_true(Word { ..found, entry: kept.entry }, entries) {
        found.entry == kept.entry
      } else {
        is_matched(found, entries)
      }
    none => is_matched(found, entries)
      and (run.end == run.start + 1 or is_known(singles[run.start..run.end], known))
  }
}

// The word or phrase that begins at `start` in an edited sentence, and where it ends.
fn reread(
  start: Int,
  singles: [Word],
  retyping: Retyping,
  known: Set<Key>,
  entries: WordList,
) -> (Word, Int) {
  proved require 0 <= start < singles.size and retyping.now == singles
  claim start < result.1 <= singles.size and word.is_joined(result.0, singles[start..result.1])
  claim is_link_true(result.0, entries)
  claim is_reread(result.0, Run { start, end: result.1 }, singles, retyping, known, entries)

  longest = end_of_longest_phrase(singles, start, known)
  is_new = retyping.origin(start, longest) is none
  if not is_new and retyping.kept(start) is some(reading) {
    end = start + reading.size
    kept = Word { ..word.joined(singles[start..end]), entry: reading.entry }

    // The word list may have changed while the sentence was being typed.
    return (if is_link_true(kept, entries) { kept } else { linked(kept, entries) }, end)
  }

  // What's left of a phrase that the edit broke can't take in a word that's kept.
  end = if is_new {
    longest
  } else {
    end_of_longest_phrase(singles[..retyping.next_kept(start)], start, known)
  }

  (linked(word.joined(singles[start..end]), entries), end)
}

// Brings a draft that was read by the word list `was` up to date. As in a saved sentence, a first
// meaning is linked, a second makes its words ask, and a word whose entry has gone asks too.
pub fn catch_up(draft: [Word], was: WordList, now: WordList) -> List<Word> {
  claim are_links_true(result, now) and in_full(result) == in_full(draft)

  claim if has_no_new_spelling(was, now) { asks_at_most(draft, result, was, now) }

  var words =
    draft.map(each => if is_link_true(each, now) { each } else { Word { ..each, entry: none } })
  proof word.links_keep_text(words, draft)
  for id, each in now {
    invariant are_links_true(words, now) and in_full(words) == in_full(draft)
    invariant if has_no_new_spelling(was, now) { asks_at_most(draft, words, was, now) }

    if is_spelled(was, id, each.spelling) { continue }
    match meanings(was, each.spelling).size {
      0 => words = find_spelling(words, each.spelling, now)
      1 => words = ask_again(words, each.spelling, now)
      else => {}
    }
  }

  words
}

spec fn has_no_new_spelling(was: WordList, now: WordList) -> Bool {
  every _, each in now {
    any id, _ in was { is_spelled(was, id, each.spelling) }
  }
}

// No words are joined. One only gets another link if its entry has gone, or it has a new meaning.
spec fn asks_at_most(draft: [Word], words: [Word], was: WordList, now: WordList) -> Bool {
  words.size == draft.size and every at, each in draft {
    words[at] == Word { ..each, entry: words[at].entry }
      and (words[at] == each or not is_link_true(each, now) or has_new_meaning(each, was, now))
  }
}

spec fn has_new_meaning(word: Word, was: WordList, now: WordList) -> Bool {
  any id, each in now {
    is_written(word, each.spelling) and not is_spelled(was, id, each.spelling)
  }
}
