// Matches a sentence against the word list.
import ./entry { EntryId, WordList, is_spelled, meanings }
import ./layout { Layout, Run, is_known, is_laid_out, is_longest }
import ./retyping { Retyping }
import ./spelling { Key, uncapitalized }
import ./word { Word, in_full }

part matching/edits

// Whether each word that has a link is spelled just as its entry is.
pub fn are_links_true(words: [Word], entries: WordList) -> Bool {
  words.all(word => is_link_true(word, entries))
}

pub fn is_link_true(word: Word, entries: WordList) -> Bool {
  if word.entry is some(id) { is_spelled(entries, id, word.text) } else { true }
}

// Reads a text from left to right, taking the longest phrase that fits at each place.
pub fn match_text(text: Str, entries: WordList) -> List<Word> {
  claim every word in result { is_matched(word, entries) }
  claim prefers_phrases(result, word.split(text), spellings(entries))
  claim result.is_empty() == word.split(text).is_empty()
  claim result.is_empty() or in_full(result) == text

  (singles, known) = (word.split(text), spellings(entries))
  joined = join_phrases(singles, known)
  words = joined.map(found => linked(found, entries))

  proof word.links_keep_text(words, joined)
  words
}

// Each word or phrase begins where the last one ended, and is the longest that's known there.
pub spec fn prefers_phrases(found: [Word], singles: [Word], known: Set<Key>) -> Bool {
  any layout: Layout {
    is_laid_out(found, singles, layout.runs, singles.size)
      and every run in layout.runs { is_longest(run, singles, known) }
  }
}

pub fn spellings(entries: WordList) -> Set<Key> {
  claim every key: Key {
    result.has(key) == any _, entry in entries { spelling.key(entry.spelling) == key }
  }

  Set.of(entries.map((_, entry) => spelling.key(entry.spelling)))
}

// A word is linked if, and only if, just one entry is spelled that way. So the page never guesses.
pub spec fn is_matched(word: Word, entries: WordList) -> Bool {
  every id: EntryId {
    (word.entry == id)
      == (is_spelled(entries, id, word.text)
        and every other, _ in entries { other == id or not is_spelled(entries, other, word.text) })
  }
}

// Links a word to its entry, unless that leaves a choice for a person to make.
pub fn linked(word: Word, entries: WordList) -> Word {
  claim is_matched(result, entries) and is_link_true(result, entries)
  claim result == Word { ..word, entry: result.entry }

  found = meanings(entries, word.text)
  first = found.first() else return Word { ..word, entry: none }
  Word { ..word, entry: if found.all(id => id == first) { first } else { none } }
}

// Makes one word, with no link, of each run of words that spells one of the `known` phrases.
pub fn join_phrases(words: [Word], known: Set<Key>) -> List<Word> {
  claim every found in result { found.entry is none or words.has(found) }
  claim in_full(result) == in_full(words)
  claim any layout: Layout { is_joined_at(layout.runs, result, words, known) }

  var joined = List<Word>(), start = 0
  spec var runs = List<Run>()
  while start < words.size {
    invariant in_full(joined) == in_full(words[..start])
    invariant is_laid_out(joined, words, runs, start)
    invariant every at, run in runs { is_taken(joined[at], words, run, known) }

    end = end_of_longest_phrase(words, start, known)
    joined.push(if end == start + 1 { words[start] } else { word.joined(words[start..end]) })
    spec runs = runs + [Run { start, end }]
    start = end
  }

  joined
}

spec fn is_joined_at(runs: [Run], found: [Word], words: [Word], known: Set<Key>) -> Bool {
  is_laid_out(found, words, runs, words.size)
    and every at, run in runs { is_taken(found[at], words, run, known) }
}

spec fn is_taken(found: Word, words: [Word], run: Run, known: Set<Key>) -> Bool {
  is_longest(run, words, known)
    and if run.end == run.start + 1 { found == words[run.start] } else { found.entry is none }
}

// Where no phrase begins at `start`, the word there stands alone.
pub fn end_of_longest_phrase(words: [Word], start: Int, known: Set<Key>) -> Int {
  require 0 <= start < words.size
  claim start < result <= words.size
  claim is_longest(Run { start, end: result }, words, known)

  for end in reverse start + 2..words.size + 1 {
    if spells_one_of(words[start..end], known) { return end }
  }

  start + 1
}

fn spells_one_of(words: [Word], known: Set<Key>) -> Bool {
  claim result == is_known(words, known)

  words.size > 0 and known.has(spelling.key(word.joined(words).text))
}

// Finds one spelling among words that are matched already, and leaves the others alone. A word that
// has that spelling and a link keeps it.
pub fn find_spelling(words: [Word], wanted: Str, entries: WordList) -> List<Word> {
  proved require are_links_true(words, entries)
  claim are_links_true(result, entries)
  claim in_full(result) == in_full(words)
  claim finds_only(wanted, words, result)
  claim keeps_answers(words, result, entries)
  claim every found in result {
    if is_written(found, wanted) {
      is_matched(found, entries) or (found.entry is not none and words.has(found))
    }
  }

  key = spelling.key(wanted)
  known = Set.of([key])
  joined = join_phrases(words, known)
  matched = joined.map(found => {
    if found.entry is none and spelling.key(found.text) == key {
      linked(found, entries)
    } else {
      found
    }
  })

  proof word.links_keep_text(matched, joined)
  prove every from in 0..words.size {
    every to in from + 1..=words.size {
      is_known(words[from..to], known)
        == (uncapitalized(word.inner_text(words[from..to])) == uncapitalized(wanted))
    }
  }

  prove every at, found in matched {
    found == Word { ..joined[at], entry: found.entry }
      and (is_written(found, wanted) or found == joined[at])
  }

  prove every layout: Layout {
    if is_joined_at(layout.runs, joined, words, known) {
      is_found_at(layout.runs, wanted, words, matched)
        and keeps_answers_at(layout.runs, words, matched, entries)
    }
  }

  matched
}

// Matches afresh the words that are read as this spelling. It joins none, since someone may have
// chosen to read them word by word.
pub fn ask_again(words: [Word], wanted: Str, entries: WordList) -> List<Word> {
  proved require are_links_true(words, entries)
  claim are_links_true(result, entries)
  claim in_full(result) == in_full(words)
  claim result.size == words.size and every at, each in words {
    result[at] == Word { ..each, entry: result[at].entry }
      and if is_written(each, wanted) {
        is_matched(result[at], entries)
      } else {
        result[at] == each
      }
  }

  asked =
    words.map(each => if spelling.same(each.text, wanted) { linked(each, entries) } else { each })
  proof word.links_keep_text(asked, words)
  asked
}

pub spec fn is_written(word: Word, spelled: Str) -> Bool {
  uncapitalized(word.text) == uncapitalized(spelled)
}

// Whether the words that spell `wanted` are now read as one, from left to right, and every other
// word is just as it was, with its link.
pub spec fn finds_only(wanted: Str, was: [Word], now: [Word]) -> Bool {
  opaque

  any layout: Layout { is_found_at(layout.runs, wanted, was, now) }
}

spec fn is_found_at(runs: [Run], wanted: Str, was: [Word], now: [Word]) -> Bool {
  is_laid_out(now, was, runs, was.size) and every at, run in runs {
    (is_written(now[at], wanted) or (run.end == run.start + 1 and now[at] == was[run.start]))
      and every end in run.end + 1..=was.size {
        uncapitalized(word.inner_text(was[run.start..end])) != uncapitalized(wanted)
      }
  }
}

// Whether each word that still stands alone has the link that it had, if it had one, and no new
// link is a guess.
pub spec fn keeps_answers(was: [Word], now: [Word], entries: WordList) -> Bool {
  opaque

  any layout: Layout { keeps_answers_at(layout.runs, was, now, entries) }
}

spec fn keeps_answers_at(runs: [Run], was: [Word], now: [Word], entries: WordList) -> Bool {
  is_laid_out(now, was, runs, was.size) and every at, run in runs {
    if run.end == run.start + 1 and was[run.start].entry is not none {
      now[at] == was[run.start]
    } else {
      now[at].entry is none or is_matched(now[at], entries)
    }
  }
}
