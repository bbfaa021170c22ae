import ../book { Book }
import ./sides { Party }
import ./work { add_word, lined_up, make, move_word, put_in_order, two_copies }

// The lessons' first letters, and how many clashes there were.
fn outcome(mine: Book, theirs: Book, picks: Party = :mine) -> (Text, Int) {
  var sides = lined_up(mine, theirs), combined = Side {}, notes = Notes {}
  combine_lessons(sides, edit combined, edit notes)
  if picks == :theirs { sides.picks = copy notes.clashes }
  combine_lessons(sides, edit combined, edit notes)
  (combined.lessons.map(each => "{each.title[..2]}").join(" "), notes.clashes.size)
}

test "a title, the order and each side's new lessons are combined, with theirs last" {
  var (mine, theirs) = two_copies()
  make(edit mine, :rename_lesson(mine.lessons[0].id, "Hello"))
  make(edit mine, :add_lesson("Animals"))
  put_in_order(edit theirs, [1, 3, 2, 4])
  make(edit theirs, :add_lesson("Travel"))
  expect outcome(mine, theirs) == ("He At Fa Fo An Tr", 0)
  expect outcome(theirs, mine) == ("He At Fa Fo Tr An", 0)
}

test "two titles clash, and so do two orders, unless they're the same" {
  var (mine, theirs) = two_copies()
  make(edit mine, :rename_lesson(mine.lessons[0].id, "Hello"))
  put_in_order(edit mine, [1, 2, 4, 3])
  expect outcome(mine, mine) == ("He Fa Fo At", 0)

  make(edit theirs, :rename_lesson(mine.lessons[0].id, "Welcome"))
  put_in_order(edit theirs, [2, 1, 3, 4])
  expect outcome(mine, theirs) == ("He Fa Fo At", 2)
  expect outcome(mine, theirs, picks: :theirs) == ("Fa We At Fo", 2)
}

test "a new lesson stays where it was moved to, unless the other side's order is picked" {
  var (mine, theirs) = two_copies()
  make(edit mine, :add_lesson("Animals"))
  make(edit theirs, :add_lesson("Travel"))
  put_in_order(edit theirs, [1, 5, 2, 3, 4])
  expect outcome(mine, theirs) == ("Gr Tr Fa At Fo An", 0)

  put_in_order(edit mine, [4, 3, 2, 1, 5])
  expect outcome(mine, theirs) == ("Fo At Fa Gr An Tr", 1)
}

test "a lesson's removal is taken, unless the other side renamed it or began to use it" {
  var (mine, theirs) = two_copies()
  make(edit mine, :remove_lesson(mine.lessons[2].id))
  move_word(edit theirs, "moe", 1)
  expect outcome(mine, theirs) == ("Gr Fa Fo", 0) and outcome(theirs, mine) == ("Gr Fa Fo", 0)

  match each(0..4) {
    0 => make(edit theirs, :rename_lesson(theirs.lessons[2].id, "At the house"))
    1 => move_word(edit theirs, "inu", 3)
    2 => add_word(edit theirs, "pusi", "cat", 3)
    else => make(edit theirs, :add_sentence("Moe.", [], "Sleep.", theirs.lessons[2].id))
  }

  expect outcome(mine, theirs) == ("Gr Fa Fo", 1) and outcome(theirs, mine) == ("Gr Fa At Fo", 1)
  expect outcome(mine, theirs, picks: :theirs) == ("Gr Fa At Fo", 1)
}
