// The entries of the word list, and the lessons that teach them.
import ./spelling { uncapitalized }

pub type EntryId = distinct Int
pub type LessonId = distinct Int

pub data Lesson { key id: LessonId, title: Text }

pub table Register | label: Str {
  everyday         | "Everyday"
  respectful       | "Respectful"
}

// One meaning of a word or a phrase. A spelling that has two meanings has two entries.
pub data Entry {
  key id: EntryId,
  spelling: Text,
  meaning: Text,
  register: Register = :everyday,
  note: Text = "",
  lesson: LessonId? = none,
}

pub type WordList = Map<EntryId, Entry>

pub fn is_spelled(entries: WordList, id: EntryId, text: Str) -> Bool {
  entries.get(id) is some(entry) and spelling.same(entry.spelling, text)
}

// The entries that `text` could stand for.
pub fn meanings(entries: WordList, text: Str) -> List<EntryId> {
  claim result.size
    == entries.count((_, each) => uncapitalized(each.spelling) == uncapitalized(text))
  claim every id in result { is_spelled(entries, id, text) }
  claim every id, _ in entries {
    if is_spelled(entries, id, text) { result.has(id) }
  }

  wanted = spelling.key(text)
  var found = List<EntryId>()
  for id, entry in entries {
    if spelling.key(entry.spelling) == wanted { found.push(id) }
  }

  found
}
