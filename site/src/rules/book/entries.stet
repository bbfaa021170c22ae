part of book

// What a volunteer types to add an entry.
pub data NewEntry {
  spelling: Text,
  meaning: Text,
  register: Register = :everyday,
  note: Text = "",
  lesson: LessonId? = none,
}

// Adds an entry, and finds it in the sentences. If it's a second meaning for a spelling, nobody has
// chosen between the two yet, so those sentences ask, unless `keeps_links` answers for them all.
pub fn Book.add_entry(edit self, new: NewEntry, keeps_links: Bool = false) -> EntryId {
  // An entry is never merged with another, however alike they are.
  claim every id, entry in old @entries { @entries.get(id) == entry }
  claim if succeeds { is_added(result, new, old self, self) }
  claim if succeeds { is_found(@entries[result], keeps_links, old self, self) }
  claim if fails { identical(self, old self) }
  claim if fails :already_listed(_, _) { is_listed(new.spelling, old @entries) }

  id = EntryId(@unused_id())
  added = Entry {
    id,
    spelling: headword(new.spelling),
    meaning: required(new.meaning, :no_meaning),
    register: new.register,
    note: unicode.trim(new.note),
    lesson: new.lesson,
  }

  @check_lesson(added.lesson)
  check_is_distinct(added, @entries)
  namesakes = entry.meanings(@entries, added.spelling).size
  asks_again = not keeps_links and namesakes == 1

  @next_id += 1
  @entries[id] = added

  // These sentences have their answers, and reading a phrase word by word is one too.
  if namesakes > 0 and not asks_again { return id }

  spec link = if asks_again { none } else { some(id) }
  for _, edit sentence in @sentences {
    invariant @sentences.keys() == (old @sentences).keys()
    invariant every key, before in old @sentences {
      @sentences.get(key) is some(after)
        and if _rest.has(key) {
          after == before
        } else {
          (if asks_again {
            asks_only_about(added.spelling, before, after)
          } else {
            is_read_as(added.spelling, id, before, after)
          })
            and matching.are_links_true(after.words, @entries)
            and (after == before
              or (after.words != before.words
                and not after.is_approved()
                and after.request() is none))
        }
    }

    words = if asks_again {
      matching.ask_again(sentence.words, added.spelling, @entries)
    } else {
      matching.find_spelling(sentence.words, added.spelling, @entries)
    }

    prove every each in words {
      if matching.is_written(each, added.spelling) { each.entry == link }
    } by {
      has_one_meaning_more(each, added, old @entries, @entries)
    }

    sentence.relink(words, added.spelling)
  }

  // The approvals that are left are of sentences that haven't changed.
  prove every key, after in @sentences {
    if after.is_approved() {
      (old @sentences).get(key) == after
        and every each in after.words { each.entry is some(linked) and (old @entries).has(linked) }
    }
  }

  id
}

// The word list has one more entry, which is the one that was typed.
pub spec fn is_added(id: EntryId, new: NewEntry, before: Book, after: Book) -> Bool {
  not before.entries.has(id)
    and after.entries.get(id) is some(added)
    and headword(new.spelling) returns spelled
    and added.spelling == spelled
    and added.meaning == unicode.trim(new.meaning)
    and added.note == unicode.trim(new.note)
    and (added.register, added.lesson) == (new.register, new.lesson)
    and only_entry_differs(id, before, after)
}

pub spec fn only_entry_differs(id: EntryId, before: Book, after: Book) -> Bool {
  after.lessons == before.lessons and every other: EntryId {
    other == id or after.entries.get(other) == before.entries.get(other)
  }
}

// A first meaning is linked wherever it's written. A second only makes the words that are read as
// that spelling ask. If that's answered for them, or it's a later meaning, no sentence changes.
pub spec fn is_found(added: Entry, keeps_links: Bool, before: Book, after: Book) -> Bool {
  namesakes =
    before.entries.count((_, each) => uncapitalized(each.spelling) == uncapitalized(added.spelling))
  every id, was in before.sentences {
    after.sentences.get(id) is some(now) and match namesakes {
      0 => is_read_as(added.spelling, added.id, was, now)
      1 if not keeps_links => asks_only_about(added.spelling, was, now)
      else => now == was
    }
  }
}

// The words with this spelling have this link, and the sentence's other words are left alone.
spec fn is_read_as(spelled: Str, link: EntryId, was: Sentence, now: Sentence) -> Bool {
  is_relinked(was, now)
    and matching.finds_only(spelled, was.words, now.words)
    and every word in now.words {
      if matching.is_written(word, spelled) { word.entry == link }
    }
}

// No words are joined or parted, and only those with this spelling lose their links.
spec fn asks_only_about(spelled: Str, was: Sentence, now: Sentence) -> Bool {
  is_relinked(was, now) and now.words.size == was.words.size and every at, word in was.words {
    now.words[at]
      == if matching.is_written(word, spelled) { Word { ..word, entry: none } } else { word }
  }
}

proof fn has_one_meaning_more(word: Word, added: Entry, before: WordList, after: WordList) {
  require matching.is_written(word, added.spelling)
  require not before.has(added.id) and after.get(added.id) == added
  require every other: EntryId { other == added.id or after.get(other) == before.get(other) }

  spec is_first =
    before.count((_, each) => uncapitalized(each.spelling) == uncapitalized(added.spelling)) == 0
  claim if matching.is_matched(word, after) {
    word.entry == if is_first { some(added.id) } else { none }
  }

  claim if is_first and matching.is_link_true(word, before) { word.entry is none }

  prove is_first == every id, _ in before { not entry.is_spelled(after, id, word.text) }
}

// The spelling that's kept for what someone typed. It leaves out a phrase's final punctuation.
pub fn headword(typed: Str) -> Text {
  claim (fails :loose_bar) == spelling.has_loose_bar(typed)
  claim if succeeds {
    tidied = spelling.tidy(typed).bytes
    result.bytes.is_prefix_of(tidied)
      and every sign in tidied[result.size..] { sign is '.' | ',' | '!' | '?' | ' ' }
  }

  check_typed(typed)
  words = word.split(spelling.tidy(typed))

  // A glottal stop counts as a letter, but isn't a word by itself.
  if words.is_empty() or word.split(spelling.loose(typed)).is_empty() { fail Refusal.no_spelling }
  whole = word.joined(words)

  // Anything else, such as an apostrophe, may have been meant as part of the word.
  if whole.before != "" or not whole.after.bytes.all(sign => sign is '.' | ',' | '!' | '?' | ' ') {
    fail Refusal.stray_sign
  }

  whole.text
}

// Whether an entry has just this spelling. A look-alike doesn't count.
spec fn is_listed(typed: Str, entries: WordList) -> Bool {
  headword(typed) returns spelled
    and any id, _ in entries { entry.is_spelled(entries, id, spelled) }
}

// An entry is only refused if another has both its exact spelling and its meaning.
fn check_is_distinct(entry: Entry, entries: WordList) {
  claim fails == any id, other in entries { id != entry.id and is_repeat(other, entry) }

  for id, other in entries {
    if id != entry.id and is_repeat(other, entry) {
      fail Refusal.already_listed(other.spelling, other.meaning)
    }
  }
}

fn is_repeat(a: Entry, b: Entry) -> Bool {
  spelling.same(a.spelling, b.spelling) and unicode.equals_no_case(a.meaning, b.meaning)
}

// Two entries have the same key if one repeats the other.
pub fn repeat_key(entry: Entry) -> (spelling.Key, Text) {
  (spelling.key(entry.spelling), unicode.fold_simple(entry.meaning))
}

// Rewords what's said about an entry. No sentence changes, so none goes back to a speaker.
pub fn Book.describe_entry(edit self, id: EntryId, meaning: Str, register: Register, note: Str) {
  claim if succeeds { is_described(id, meaning, register, note, old self, self) }

  was = @entries.get(id) else fail Refusal.gone
  now = Entry {
    ..copy was,
    meaning: required(meaning, :no_meaning),
    register,
    note: unicode.trim(note),
  }

  check_is_distinct(now, @entries)
  if register != was.register and @pairs.any(pair => pair.has(id)) { fail Refusal.still_paired }
  @entries[id] = now
}

pub spec fn is_described(
  id: EntryId,
  meaning: Str,
  register: Register,
  note: Str,
  before: Book,
  after: Book,
) -> Bool {
  only_entry_differs(id, before, after)
    and identical(after.sentences, before.sentences)
    and before.entries.get(id) is some(was)
    and after.entries.get(id) is some(now)
    and now == Entry { ..was, meaning: now.meaning, register, note: now.note }
    and now.meaning == unicode.trim(meaning)
    and now.note == unicode.trim(note)
}

// The sentences keep their text. Where they used the entry, they're left asking what was meant.
pub fn Book.remove_entry(edit self, id: EntryId) {
  claim succeeds == (old @entries).has(id)
  claim if succeeds { is_removed(id, old self, self) } else { identical(self, old self) }

  removed = @entries.swap_remove(id) else fail Refusal.gone
  @pairs.retain(pair => not pair.has(id))
  for _, edit sentence in @sentences {
    words =
      sentence.words.map(each => if each.entry == id { Word { ..each, entry: none } } else { each })
    proof word.links_keep_text(words, sentence.words)
    sentence.relink(words, removed.spelling)
  }
}

// The words that were linked to it have no link, and every other word is just as it was.
pub spec fn is_removed(id: EntryId, before: Book, after: Book) -> Bool {
  not after.entries.has(id)
    and (every pair in before.pairs { pair.has(id) or after.pairs.has(pair) })
    and only_entry_differs(id, before, after)
    and every key, was in before.sentences {
      after.sentences.get(key) is some(now)
        and is_relinked(was, now)
        and now.words.size == was.words.size
        and every at, word in was.words {
          now.words[at] == if word.entry == id { Word { ..word, entry: none } } else { word }
        }
    }
}
