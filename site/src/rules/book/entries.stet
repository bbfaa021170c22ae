part of book

// What a volunteer types to add an entry.
pub data NewEntry {
  spelling: Text,
  meaning: Text,
  register: Register = :everyday,
  note: Text = "",
  lesson: LessonId? = none,
}

// Adds an entry, and finds it in the sentences. If it's a second meaning for a spelling, nobody has
// chosen between the two yet, so those sentences ask, unless `keeps_links` answers for them all.
pub fn Book.add_entry(edit self, new: NewEntry, keeps_links: Bool = false) -> EntryId {
  // An entry is never merged with another, however alike they are.
  claim every id, entry in old @entries { @entries.get(id) == entry }
  claim if succeeds { @entries.has(result) and not (old @entries).has(result) }

  id = EntryId(@next_id)
  added = Entry {
    id,
    spelling: headword(new.spelling),
    meaning: required(new.meaning, :no_meaning),
    register: new.register,
    note: unicode.trim(new.note),
    lesson: new.lesson,
  }

  @check_lesson(added.lesson)
  check_is_distinct(added, @entries)
  namesakes = entry.meanings(@entries, added.spelling).size
  asks_again = not keeps_links and namesakes == 1

  @next_id += 1
  @entries[id] = added

  // These sentences have their answers, and reading a phrase word by word is one too.
  if namesakes > 0 and not asks_again { return id }

  for _, edit sentence in @sentences {
    words = matching.find_spelling(sentence.words, added.spelling, @entries, asks_again)
    sentence.relink(words, added.spelling)
  }

  id
}

// The spelling that's kept for what someone typed. It leaves out a phrase's final punctuation.
pub fn headword(typed: Str) -> Text {
  if typed.char_count() > longest_sentence { fail Refusal.too_long }
  words = word.split(spelling.tidy(typed))
  if words.is_empty() { fail Refusal.no_spelling }
  whole = word.joined(words)

  // Anything else, such as an apostrophe, may have been meant as part of the word.
  if whole.before != "" or not whole.after.bytes.all(sign => sign is '.' | ',' | '!' | '?' | ' ') {
    fail Refusal.stray_sign
  }

  whole.text
}

// An entry is only refused if another has both its exact spelling and its meaning.
fn check_is_distinct(entry: Entry, entries: WordList) {
  claim fails == any id, other in entries { id != entry.id and is_repeat(other, entry) }

  for id, other in entries {
    if id != entry.id and is_repeat(other, entry) {
      fail Refusal.already_listed(other.spelling, other.meaning)
    }
  }
}

fn is_repeat(a: Entry, b: Entry) -> Bool {
  spelling.same(a.spelling, b.spelling) and unicode.equals_no_case(a.meaning, b.meaning)
}

// Rewords what's said about an entry. No sentence changes, so none goes back to a speaker.
pub fn Book.describe_entry(edit self, id: EntryId, meaning: Str, register: Register, note: Str) {
  was = @entries.get(id) else fail Refusal.gone
  now = Entry {
    ..copy was,
    meaning: required(meaning, :no_meaning),
    register,
    note: unicode.trim(note),
  }

  check_is_distinct(now, @entries)
  if register != was.register and @pairs.any(pair => pair.has(id)) { fail Refusal.still_paired }
  @entries[id] = now
}

// The sentences keep their text. Where they used the entry, they're left asking what was meant.
pub fn Book.remove_entry(edit self, id: EntryId) {
  removed = @entries.swap_remove(id) else fail Refusal.gone
  @pairs.retain(pair => not pair.has(id))
  for _, edit sentence in @sentences {
    words =
      sentence.words.map(each => if each.entry == id { Word { ..each, entry: none } } else { each })
    sentence.relink(words, removed.spelling)
  }
}
