import ../book { Book }
import ../helpers { entry_id }
import ./lessons { combine_lessons }
import ./work { add_word, correct, describe, lined_up, link_words, make, move_word }
import ./work { remove_word, reword, two_copies }

data Outcome { side: Side = Side {}, notes: Notes = Notes {} }

fn outcome(mine: Book, theirs: Book, picks: Set<Clash> = Set()) -> Outcome {
  sides = lined_up(mine, theirs, picks)
  var it = Outcome {}
  combine_lessons(sides, edit it.side, edit it.notes)
  combine_words(sides, edit it.side, edit it.notes)
  it
}

fn Outcome.clashing(self) -> List<Detail> { @notes.clashes.map(each => each.detail) }

fn Outcome.refused(self) -> List<Detail> { @notes.left_out.map(each => each.detail) }

test "a word's details are combined one by one" {
  var (mine, theirs) = two_copies()
  drink = entry_id(mine, "inu")
  reword(edit mine, "inu", "sip")
  describe(edit mine, "inu", :everyday, "A verb.")
  describe(edit theirs, "inu", :respectful)
  move_word(edit theirs, "inu", 4)
  correct(edit theirs, "inu", "īnu")
  both = Entry {
    id: drink,
    spelling: "īnu",
    meaning: "sip",
    register: :respectful,
    note: "A verb.",
    lesson: mine.lessons[3].id,
  }

  for found in [outcome(mine, theirs), outcome(theirs, mine)] {
    expect found.side.entries[drink] == both and found.notes.clashes.is_empty()
  }
}

test "words that become one clash in each detail that differs" {
  var (mine, theirs) = two_copies()
  add_word(edit mine, "pusi", "cat", 3)
  add_word(edit theirs, "Pusi", "cat")
  found = outcome(mine, theirs)
  expect found.side.entries.size == 40 and found.clashing() == [:spelling, :lesson]
}

test "a removed word that's kept gets its links back, and a removed lesson its words" {
  var (mine, theirs) = two_copies()
  (polite, house) = (entry_id(mine, "maota"), entry_id(mine, "fale"))
  remove_word(edit mine, "maota")
  make(edit mine, :remove_lesson(mine.lessons[2].id))
  expect outcome(mine, theirs).notes.clashes.is_empty()
    and outcome(theirs, mine).side.links.size == 4

  reword(edit theirs, "maota", "residence")
  make(edit theirs, :rename_lesson(theirs.lessons[2].id, "Indoors"))
  removed = outcome(mine, theirs)
  expect removed.clashing() == [:presence, :presence] and removed.side.entries[house].lesson is none
  kept = outcome(mine, theirs, removed.notes.clashes).side
  expect kept.entries == theirs.entries and kept.counterparts(polite) == [house]
}

test "linking a word is beginning to use it, and a word that's moved to a removed lesson stays" {
  var (mine, theirs) = two_copies()
  remove_word(edit mine, "inu")
  make(edit mine, :remove_lesson(mine.lessons[2].id))
  link_words(edit theirs, "inu", "taumafa")
  move_word(edit theirs, "vai", 3)
  found = outcome(mine, theirs)
  expect found.clashing() == [:presence, :presence] and found.side.entries == mine.entries
}

test "whatever of theirs would repeat an entry is left out" {
  var (mine, theirs) = two_copies()
  correct(edit mine, "tina", "tinā")
  add_word(edit mine, "inu", "sip")
  add_word(edit mine, "īʻa", "fish")
  add_word(edit theirs, "tinā", "Mother")
  reword(edit theirs, "inu", "sip")
  correct(edit theirs, "iʻa", "īʻa")
  found = outcome(mine, theirs)
  expect found.refused() == [:spelling, :meaning, :presence] and found.side.entries == mine.entries
}

test "two entries can trade spellings, and one that's put back can leave out another" {
  var (mine, theirs) = two_copies()
  add_word(edit mine, "tinā", "mother")
  correct(edit theirs, "tina", "tinā")
  add_word(edit theirs, "tina", "mother")
  expect outcome(mine, theirs).refused() == [:spelling, :presence]

  (mine, theirs) = two_copies()
  for (was, now) in [("fale", "x"), ("maota", "fale"), ("x", "maota")] {
    correct(edit theirs, was, now)
  }

  expect outcome(mine, theirs).side.entries == theirs.entries
}

test "a link and a change of use that don't fit leave out whichever is theirs" {
  var (linked, changed) = two_copies()
  link_words(edit linked, "inu", "taumafa")
  describe(edit changed, "inu", :respectful)
  (one, other) = (outcome(linked, changed), outcome(changed, linked))
  expect one.refused() == [:register] and one.side.links.size == 6
  expect other.refused() is [:counterpart(_)] and other.side.links.size == 5
  expect one.side.entries == linked.entries and other.side.entries == changed.entries
}
