// Combines two sides' word lists, and leaves out what this book would refuse.
import ../book { repeat_key }
import ../entry { Entry, EntryId, WordList }
import ../past { Detail, Item }
import ../refusal { Refusal }
import ../spelling
import ./notes { LeftOut, Notes }
import ./side { Link, Side }
import ./sides { Clash, Party, Sides }

// Gives `combined`, which has its lessons, its entries and their counterpart links.
pub fn combine_words(sides: Sides, edit combined: Side, edit notes: Notes) {
  for id in Set.of(sides.mine.entries.keys() + sides.theirs.entries.keys()) {
    if sides.keeps(:word(id), edit notes.clashes) {
      combined.entries[id] = combined_entry(sides, id, combined, edit notes.clashes)
    }
  }

  leave_out_repeats(sides.mine.entries, edit combined.entries, edit notes.left_out)
  combined.links = sides.mine.links.union(sides.theirs.links).filter(link => {
    has_ends(combined, link) and is_linked(sides, link, edit notes.clashes)
  })

  leave_out_mismatches(sides.mine, edit combined, edit notes.left_out)
}

fn combined_entry(sides: Sides, id: EntryId, combined: Side, edit clashes: Set<Clash>) -> Entry {
  mine = sides.mine.entries.get(id) else sides.theirs.entries[id]
  theirs = sides.theirs.entries.get(id) else mine
  item = Item.word(id)
  Entry {
    id,
    spelling: sides.merged(item, :spelling, mine.spelling, theirs.spelling, edit clashes),
    meaning: sides.merged(item, :meaning, mine.meaning, theirs.meaning, edit clashes),
    register: sides.merged(item, :register, mine.register, theirs.register, edit clashes),
    note: sides.merged(item, :note, mine.note, theirs.note, edit clashes),
    lesson: sides.lesson_for(item, mine.lesson, theirs.lesson, combined, edit clashes),
  }
}

fn has_ends(side: Side, link: Link) -> Bool {
  side.entries.has(link.0) and side.entries.has(link.1)
}

// For a link that at least one side has. If the other only lost it by removing one of the words, it
// comes back with that word.
fn is_linked(sides: Sides, link: Link, edit clashes: Set<Clash>) -> Bool {
  (item, detail) = (Item.word(link.0), Detail.counterpart(link.1))
  (mine, theirs) = (sides.mine.links.has(link), sides.theirs.links.has(link))
  not has_ends(sides.mine, link)
    or not has_ends(sides.theirs, link)
    or sides.is_untouched(item, detail)
    or sides.merged(item, detail, mine, theirs, edit clashes)
}

// Putting one entry back as it was here can make it repeat another, so this goes on until none
// does.
fn leave_out_repeats(mine: WordList, edit entries: WordList, edit left_out: List<LeftOut>) {
  loop {
    repeats = find_repeats(mine, entries)
    if repeats.is_empty() { return }
    for (id, refusal) in repeats {
      detail = take_back(mine.get(id), id, edit entries)
      left_out.push(LeftOut { item: :word(id), detail, refusal })
    }
  }
}

// The entries that repeat another because of what the copy did to them.
fn find_repeats(mine: WordList, entries: WordList) -> List<(EntryId, Refusal)> {
  var owners = Map<(spelling.Key, Text), EntryId>(), changed = List<EntryId>()
  for id, entry in entries {
    key = repeat_key(entry)
    if mine.get(id) is some(own) and (own == entry or repeat_key(own) == key) {
      owners[key] = id
    } else {
      changed.push(id)
    }
  }

  changed.filter_map(id => {
    owner = entries[owners.get_or_insert(repeat_key(entries[id]), id)]
    if owner.id == id { return none }
    (id, Refusal.already_listed(owner.spelling, owner.meaning))
  })
}

fn take_back(mine: Entry?, id: EntryId, edit entries: WordList) -> Detail {
  own = mine else {
    entries.retain((other, _) => other != id)
    return :presence
  }

  edit entry = entries[id]
  if spelling.same(entry.spelling, own.spelling) {
    entry.meaning = own.meaning
    :meaning
  } else {
    entry.spelling = own.spelling
    :spelling
  }
}

// A link of mine holds its words' uses, as it does in a form. A link of theirs has to fit them.
fn leave_out_mismatches(mine: Side, edit combined: Side, edit left_out: List<LeftOut>) {
  loop {
    broken = combined.links.keys()
      .first_where(link => { mine.links.has(link) and not fits(link, combined.entries) })

    (one, other) = broken else break
    id = if combined.entries[one].register != mine.entries[one].register { one } else { other }
    combined.entries[id].register = mine.entries[id].register
    left_out.push(LeftOut { item: :word(id), detail: :register, refusal: :still_paired })
  }

  for link in combined.links.keys() {
    if fits(link, combined.entries) { continue }
    combined.links.swap_remove(link)
    (item, detail) = (Item.word(link.0), Detail.counterpart(link.1))
    left_out.push(LeftOut { item, detail, refusal: :not_counterparts })
  }
}

fn fits(link: Link, entries: WordList) -> Bool {
  entries[link.0].register != entries[link.1].register
}
