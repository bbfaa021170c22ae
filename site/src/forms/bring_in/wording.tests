// How the preview words what a copy has done.
import test_tabs { css }
import ../../page_helpers { work_in }
import ../../rules/combining/work { add_word, choose, correct, delete, describe, link_words }
import ../../rules/combining/work { remove_word, rewrite }
import ./browsers { download, enough, goodbye, notice, offer, opened, two_browsers }

with test_tabs

test "changed Samoan is shown once as it was and once as it is, with only the new meanings" {
  set_time_limit(120s)
  (mine, theirs) = two_browsers()
  work_in(theirs, (edit book) => {
    correct(edit book, "tina", "tinā")
    choose(edit book, enough, 1, "enough")
  })

  offer(mine, download(theirs))
  expect opened(mine, "Changed (4)") == [
    "tina (mother) · spelling: tina → tinā",
    "ʻO Sina lou tina. → ʻO Sina lou tinā.",
    "ʻO loʻu tina lenei. → ʻO loʻu tinā lenei.",
    "{enough} · lava now means enough",
  ]
  mine.click(css("summary", text: "Changed (4)"))
  expect mine.texts(css("details[open] mark")) == ["tina", "tinā", "tina", "tinā", "lava"]
}

test "a link that's replaced or lost is told, and a sentence's other changes follow its Samoan" {
  set_time_limit(120s)
  (mine, theirs) = two_browsers()
  work_in(theirs, (edit book) => {
    choose(edit book, "Tālofa lava, Sina!", 1, "enough")
    rewrite(edit book, "ʻO ā mai ʻoe?", "ʻO ā mai ʻoe?", "How do you do?")
    rewrite(edit book, goodbye, "Tōfā soifua, Sina ma Pele.", "Goodbye, both.")
    remove_word(edit book, "igoa")
  })

  offer(mine, download(theirs))
  expect opened(mine, "Changed (4)") == [
    "Tālofa lava, Sina! · lava now means enough, in place of very",
    "ʻO ā mai ʻoe? · English: How are you? → How do you do?",
    "{goodbye} → Tōfā soifua, Sina ma Pele. · Sina now means a woman’s name · ma has no meaning yet"
      + " · Pele has no meaning yet · English: Goodbye. → Goodbye, both.",
    "ʻO Sina loʻu igoa. · igoa no longer means name",
  ]
}

test "a deletion that both sides made is nothing new, and can still be brought in" {
  set_time_limit(120s)
  (mine, theirs) = two_browsers()
  for tab in [mine, theirs] {
    work_in(tab, (edit book) => delete(edit book, "ʻO loʻo moe le pusi."))
  }

  offer(mine, download(theirs))
  expect notice(mine) == "It has nothing new for this book." and mine.is_visible("Bring it in")
  expect opened(mine, "Done on both sides (1)") == ["A sentence that was deleted"]
}

test "a new link between counterparts is named, whether it's added or left out" {
  set_time_limit(120s)
  (mine, theirs) = two_browsers()
  work_in(theirs, (edit book) => {
    add_word(edit book, "faletua", "lady")
    describe(edit book, "faletua", :respectful)
    link_words(edit book, "faletua", "tina")
  })

  (file, lady) = (download(theirs), "faletua (lady) · Respectful · Not in a lesson")
  offer(mine, file)
  expect opened(mine, "Added (2)") == [lady, "The link between tina (mother) and faletua (lady)"]
  mine.click("Cancel")

  work_in(mine, (edit book) => describe(edit book, "tina", :respectful))
  offer(mine, file)
  expect opened(mine, "Added (1)") == [lady]
  expect mine.texts(css(".left-out :is(h3, li)")) == [
    "Left out (1)",
    "Their link between tina (mother) and faletua (lady) is left out. "
      + "A link joins an everyday word to a respectful one.",
  ]
}
