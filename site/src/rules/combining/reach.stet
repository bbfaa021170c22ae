// Brings one side's sentences into line with the combined word list.
import ../book { repeat_key }
import ../entry { EntryId, WordList }
import ../matching
import ../spelling { Key }
import ../word { Correction, Word }
import ./side { Side }

// How a side's word list differs from the combined one. It's worked out once for all its sentences.
pub type Reach {
  corrections: Map<EntryId, Correction> = Map(),
  // The entries that go. The words of one are handed to an entry that it would have repeated.
  removals: Map<EntryId, EntryId?> = Map(),
  // The spellings that are new to this side, each with its meaning if there's just one.
  spellings: Map<Key, EntryId?> = Map(),
  // The phrases among those, without their capitals, in the order that they were added.
  phrases: Set<Text> = Set(),
}

pub fn Reach.new(side: Side, combined: WordList) -> Reach {
  var reach = Reach {}, known = Set<Key>()
  by_key = Map.of(combined.values(), entry => (repeat_key(entry), entry.id))
  for id, was in side.entries {
    now = combined.get(id) else {
      reach.removals[id] = by_key.get(repeat_key(was))
      continue
    }

    known.add(spelling.key(now.spelling))
    if now.spelling != was.spelling {
      reach.corrections[id] = Correction { was: was.spelling, now: now.spelling }
    }
  }

  for id in combined.keys().filter(id => not side.entries.has(id)).sorted() {
    key = spelling.key(combined[id].spelling)
    if known.has(key) { continue }
    reach.spellings[key] = if reach.spellings.has(key) { none } else { id }

    // A phrase that's only coming back mustn't join words that someone had parted.
    if word.is_several_words(combined[id].spelling) and not side.past.trails.has(:word(id)) {
      reach.phrases.add(Text.from_chars(key))
    }
  }

  reach
}

pub fn Reach.apply(self, words: [Word]) -> List<Word> {
  var reached = words.map(each => @followed(each))
  if not @phrases.is_empty() {
    text = Text.from_chars(spelling.key(word.written(reached)))
    for phrase in @phrases {
      if text.contains(phrase) {
        reached = matching.join_phrases(reached, Set.of([spelling.key(phrase)]))
      }
    }
  }

  for edit each in reached {
    if each.entry is none and @spellings.get(spelling.key(each.text)) is some(meaning) {
      each.entry = meaning
    }
  }

  reached
}

fn Reach.followed(self, linked: Word) -> Word {
  id = linked.entry else return linked
  if @removals.get(id) is some(successor) { return Word { ..linked, entry: successor } }
  linked.corrected(@corrections.get(id) else return linked)
}
