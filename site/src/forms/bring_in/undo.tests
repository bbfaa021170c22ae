// Undoing work that has already gone out to a copy.
import test_tabs { open_tab }
import ../../page_helpers { add_lesson, correct_word, press_in_turn, saved_book, work_in }
import ../../rules/combining/work { add_word }
import ../../rules/helpers { titles }
import ./browsers { clashes, counts, course, download, exchange, new_words, nothing_new, notice }
import ./browsers { offer, opened, opening, saved_sentence, two_browsers }

with test_tabs

test "what's undone after a download stays undone when the copy comes back" {
  set_time_limit(120s)
  mine = open_tab("/")
  add_lesson(mine, "Travel")
  theirs = opening(download(mine), "copy")
  mine.click("Undo")
  add_lesson(mine, "Animals")
  add_lesson(theirs, "Church")

  offer(mine, download(theirs))
  expect clashes(mine).is_empty()
  mine.click("Bring it in")
  expect titles(saved_book(mine))[4..] == ["Animals", "Church"]

  press_in_turn(mine, ["Undo", "Undo", "Redo", "Redo"])
  expect titles(saved_book(mine))[4..] == ["Animals", "Church"]
  offer(mine, download(theirs))
  expect notice(mine) == nothing_new
}

test "a correction that's undone reaches the copy, though Undo goes on past bringing that in" {
  set_time_limit(180s)
  (mine, theirs) = two_browsers()
  work_in(theirs, (edit book) => add_word(edit book, "moa", "chicken"))
  exchange(theirs, mine)
  correct_word(mine, "Sina", "Sīna")
  exchange(mine, theirs)
  press_in_turn(mine, ["Undo", "Undo"])
  if each(false, true) { press_in_turn(mine, ["Redo", "Redo", "Undo", "Undo"]) }
  expect new_words(mine).is_empty() and saved_sentence(mine, "ʻO Sina lou tina.").is_approved()

  offer(theirs, download(mine))
  expect clashes(theirs).is_empty() and counts(theirs) == "(0)(4)(0)(3)(0)(0)"
  expect opened(theirs, "Changed (4)")[0] == "Sīna (a woman’s name) · spelling: Sīna → Sina"
  theirs.click("Bring it in")

  work_in(theirs, (edit book) => add_word(edit book, "lima", "hand"))
  offer(mine, download(theirs))
  expect clashes(mine).is_empty() and counts(mine) == "(2)(0)(0)(0)(0)(0)"
  mine.click("Bring it in")
  expect new_words(mine) == ["lima", "moa"] and course(mine)[1] == "Ready"
  expect saved_sentence(mine, "ʻO Sina lou tina.").is_approved()
}
