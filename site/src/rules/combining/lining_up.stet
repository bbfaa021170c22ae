// Finds which of a copy's lessons, words and sentences are which of this book's.
import ../book { Book, largest_next_id, repeat_key }
import ../past { Item, Trail, Version }
import ../refusal { Refusal }
import ./side { Ids }

// Each of the copy's items has an id of its own. Those that are new to this book get the ids from
// its `next_id` up to this one.
pub data LineUp { ids: Ids, next_id: Int }

pub fn line_up(mine: Book, theirs: Book) -> LineUp {
  var matches = Matches {}

  // Two words that became one in one book may be two in the other. They go by their first names.
  matches.add_named(mine, theirs, limit: 1)
  matches.add_named(mine, theirs, limit: Int.max_value())
  matches.add_twin_words(mine, theirs)

  var lined_up = LineUp { ids: matches.ids, next_id: mine.next_id }
  for item in theirs.past.trails.keys().sorted_by(item => item.id()) {
    if lined_up.ids.has(item) { continue }
    if lined_up.next_id == largest_next_id { fail Refusal.full }
    lined_up.ids[item] = lined_up.next_id
    lined_up.next_id += 1
  }

  lined_up
}

data Matches { ids: Ids = Map.of_pairs([(:course, 0)]), taken: Set<Item> = Set() }

fn Matches.add(edit self, mine: Item, theirs: Item) {
  if not @ids.has(theirs) and @taken.add(mine) { @ids[theirs] = mine.id() }
}

// Matches the items that share one of their first `limit` names.
fn Matches.add_named(edit self, mine: Book, theirs: Book, limit: Int) {
  var owners = Map<(Version, Item), Item>()
  for item, trail in mine.past.trails {
    if @taken.has(item) { continue }
    for name in names(item, trail, limit) { owners[name] = item }
  }

  for item, trail in theirs.past.trails {
    if @ids.has(item) { continue }
    for name in names(item, trail, limit) {
      if owners.get(name) is some(owner) { @add(owner, item) }
    }
  }
}

// A file that was written by hand may give a lesson and a word the same id.
fn names(item: Item, trail: Trail, limit: Int) -> List<(Version, Item)> {
  trail.names[..min(limit, trail.names.size)].map(((version, id)) => (version, item.with_id(id)))
}

fn Matches.add_twin_words(edit self, mine: Book, theirs: Book) {
  added = mine.entries.values().filter(entry => not @taken.has(:word(entry.id)))
  twins = Map.of(added, entry => (repeat_key(entry), entry.id))
  for id, entry in theirs.entries {
    if not @ids.has(:word(id)) and twins.get(repeat_key(entry)) is some(twin) {
      @add(:word(twin), :word(id))
    }
  }
}
