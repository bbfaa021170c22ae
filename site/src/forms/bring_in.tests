// Bringing in a copy, on the page. Each side works on its book in storage, and the rest is pressed.
// The tests of reviews, lines, Undo and the preview's wording are in bring_in/.
import test_tabs { css, open_tab, wait }
import ../page_helpers { saved_book, store_book, work_in }
import ../rules/book { NewEntry }
import ../rules/combining/work { add_sentence, add_word, approve, choose, correct, delete, make }
import ../rules/combining/work { move_word, place, remove_word, reword, rewrite }
import ../rules/export
import ../rules/helpers { entry_id, gloss, sentence_id, titles }
import ./bring_in/browsers { clashes, counts, course, download, eating, enough, give, new_words }
import ./bring_in/browsers { nothing_new, notice, offer, opened, opening, saved_sentence }
import ./bring_in/browsers { two_browsers }

with test_tabs

test "both sides' work is kept, one Undo takes it back, and it can be brought in just once" {
  set_time_limit(120s)
  (mine, theirs) = two_browsers()
  work_in(theirs, (edit book) => {
    choose(edit book, enough, 1, "enough")
    for text in [enough, eating] { approve(edit book, text) }
  })

  work_in(mine, (edit book) => {
    place(edit book, "ʻO loʻo ʻai le teine.", 4)
    add_word(edit book, "pusi", "cat", 3)
  })

  (file, before) = (download(theirs), saved_book(mine))
  for round in 0..2 {
    offer(mine, file)
    expect clashes(mine).is_empty() and counts(mine) == "(0)(1)(0)(2)(0)(0)"
    expect mine.texts(css("dialog .alert")) == ["“Food and drink” will be ready."]
    expect opened(mine, "Approved (2)")
      == ["{eating} · Mele’s approval", "{enough} · Mele’s approval"]
    expect round == 1 or saved_book(mine) == before
    mine.click("Bring it in")
    expect course(mine)
      == ["3 of 4 lessons ready · 40 words · 17 sentences", "Ready", "Not ready", "Ready", "Ready"]
    expect [enough, eating].all(text => saved_sentence(mine, text).review == :approved("Mele"))
    if round == 1 { break }

    mine.click("Undo")
    expect course(mine) == [
      "2 of 4 lessons ready · 40 words · 17 sentences",
      "Ready",
      "Not ready",
      "Ready",
      "Not ready",
    ]
  }

  after = saved_book(mine)
  offer(mine, file)
  expect notice(mine) == nothing_new and saved_book(mine) == after
}

test "a correction reaches new and edited sentences, and leaves another meaning alone" {
  set_time_limit(120s)
  (mine, theirs) = two_browsers()
  work_in(theirs, (edit book) => {
    correct(edit book, "tina", "tinā")
    for text in ["ʻO loʻu tinā lenei.", "ʻO Sina lou tinā."] { approve(edit book, text) }
  })

  wedge = "ʻO le tina lenei."
  work_in(mine, (edit book) => {
    add_sentence(edit book, "ʻO ai lou tina?")
    approve(edit book, "ʻO ai lou tina?", "Sione")
    rewrite(edit book, "ʻO Sina lou tina.", "ʻO Sina loʻu tina.", "Sina is my mother.")
    make(edit book, :add_entry(NewEntry { spelling: "tina", meaning: "wedge" }, keeps_links: true))
    add_sentence(edit book, wedge)
    choose(edit book, wedge, 2, "wedge")
    approve(edit book, wedge, "Sione")
  })

  was = saved_sentence(mine, wedge)
  offer(mine, download(theirs))
  expect clashes(mine).is_empty() and counts(mine) == "(0)(4)(0)(1)(0)(2)"
  expect opened(mine, "Changed (4)")[0] == "tina (mother) · spelling: tina → tinā"
  mine.click("Bring it in")
  expect saved_sentence(mine, "ʻO loʻu tinā lenei.").is_approved()
  expect saved_sentence(mine, "ʻO ai lou tinā?").reasons()
    == [:lapsed("Sione"), :respelled("tina", "tinā")]
  expect saved_sentence(mine, "ʻO Sina loʻu tinā.").verdict() is none
  expect saved_sentence(mine, wedge) == was and was.is_approved()
}

test "both sides' additions are kept, and only the same word becomes one" {
  set_time_limit(120s)
  (mine, theirs) = two_browsers()
  work_in(mine, (edit book) => {
    make(edit book, :add_lesson("Animals"))
    for (spelling, meaning) in [("pusi", "cat"), ("ava", "reef passage"), ("lau", "your")] {
      add_word(edit book, spelling, meaning)
    }
  })

  work_in(theirs, (edit book) => {
    make(edit book, :add_lesson("Travel"))
    for (spelling, meaning) in [("pusi", "cat"), ("ʻava", "kava"), ("lau", "leaf")] {
      add_word(edit book, spelling, meaning)
    }

    add_sentence(edit book, "ʻO le lau lenei.", "This is the leaf.")
  })

  offer(mine, download(theirs))
  expect clashes(mine).is_empty() and opened(mine, "Done on both sides (1)") == ["pusi (cat)"]
  expect opened(mine, "Added (4)") == [
    "The lesson Travel · lesson 6",
    "ʻava (kava) · Everyday · Not in a lesson",
    "lau (leaf) · Everyday · Not in a lesson",
    "ʻO le lau lenei. · This is the leaf. · Not in a lesson",
  ]
  mine.click("Bring it in")
  book = saved_book(mine)
  expect titles(book)[4..] == ["Animals", "Travel"]
  expect book.entries.size == 44 and entry_id(book, "ava") != entry_id(book, "ʻava")
  expect saved_sentence(mine, "ʻO loʻo moe le pusi.").uses(entry_id(book, "pusi"))
  expect gloss(book, sentence_id(book, "ʻO le lau lenei.")) == "noun marker | the | leaf | this"
}

test "each clash shows both versions, the preview follows the picks, and it's asked just once" {
  set_time_limit(120s)
  (mine, theirs) = two_browsers()
  (water, fish) = ("E lē lelei le vai.", "E lelei le iʻa.")
  work_in(mine, (edit book) => {
    reword(edit book, "inu", "to drink")
    delete(edit book, water)
    remove_word(edit book, "iʻa")
  })

  work_in(theirs, (edit book) => {
    reword(edit book, "inu", "sip")
    move_word(edit book, "inu", 4)
    rewrite(edit book, water, water, "The water is bad.")
    add_sentence(edit book, fish)
  })

  offer(mine, download(theirs))
  expect clashes(mine) == [
    "inu (to drink) · meaning",
    "iʻa (fish) · removed on one side",
    "{water} · removed on one side",
  ]
  expect mine.texts(css(".clash label")) == [
    "Mine: to drink",
    "Theirs: sip",
    "Mine: Removed",
    "Theirs: Kept: iʻa (fish) · Everyday · Not in a lesson · now used by {fish}",
    "Mine: Removed",
    "Theirs: Kept: {water} · The water is bad. · Not in a lesson",
  ]
  expect mine.count(css("input[value=mine]:checked")) == 3 and counts(mine) == "(1)(1)(0)(0)(0)(0)"

  is_theirs = each(false, true)
  if is_theirs {
    for at in 1..=3 { mine.click(css(".clash:nth-of-type({at}) [value=theirs]")) }
    expect counts(mine) == "(3)(1)(0)(0)(0)(0)"
  }

  mine.click("Bring it in")
  book = saved_book(mine)
  drink = book.entries[entry_id(book, "inu")]
  expect drink.lesson == book.lessons[3].id
  if is_theirs {
    expect drink.meaning == "sip" and gloss(book, sentence_id(book, fish)).ends_with("the | fish")
    expect saved_sentence(mine, water).translation == "The water is bad."
    expect saved_sentence(mine, water).verdict() is none
  } else {
    expect drink.meaning == "to drink" and gloss(book, sentence_id(book, fish)).ends_with("the | ?")
    expect (book.entries.size, book.sentences.size) == (38, 17)
  }

  work_in(theirs, (edit later) => add_word(edit later, "moa", "chicken"))
  offer(mine, download(theirs))
  expect clashes(mine).is_empty() and counts(mine) == "(1)(0)(0)(0)(0)(0)"
}

test "several copies come back in any order, and only new work counts" {
  set_time_limit(120s)
  mine = open_tab("/backup")
  first = download(mine)
  theirs = opening(first, "copy")
  work_in(theirs, (edit book) => add_word(edit book, "maile", "dog"))
  offer(mine, download(theirs))
  mine.click("Bring it in")
  work_in(mine, (edit book) => remove_word(edit book, "maile"))

  work_in(theirs, (edit book) => add_word(edit book, "moa", "chicken"))
  offer(mine, download(theirs))
  expect opened(mine, "Added (1)") == ["moa (chicken) · Everyday · Not in a lesson"]
  mine.click("Bring it in")

  third = opening(first, "third")
  work_in(third, (edit book) => add_word(edit book, "pusi", "cat"))
  offer(mine, download(third))
  mine.click("Bring it in")

  offer(theirs, download(mine))
  expect clashes(theirs).is_empty() and opened(theirs, "Removed (1)") == ["maile (dog)"]
  theirs.click("Bring it in")
  for tab in [mine, theirs] {
    expect saved_book(tab).entries.size == 41 and new_words(tab) == ["moa", "pusi"]
  }

  offer(mine, first)
  expect notice(mine) == nothing_new
  offer(mine, download(theirs))
  expect notice(mine) == "It has nothing new for this book." and not mine.is_visible("Bring it in")
}

test "a correction that repeats an entry is left out, and another tab's work is seen and kept" {
  set_time_limit(120s)
  (mine, theirs) = two_browsers()
  work_in(mine, (edit book) => add_word(edit book, "tinā", "mother"))
  work_in(theirs, (edit book) => correct(edit book, "tina", "tinā"))
  offer(mine, download(theirs))
  expect mine.texts(css(".left-out li")) == [
    "Their correction of tina (mother) to tinā is left out, since it repeats an entry. "
      + "tinā meaning mother is already in the word list.",
  ]
  expect mine.count(css("dialog [role=alert]")) == 0

  // A tab that's frozen doesn't hear of the change until it tries to save.
  is_heard = each(true, false)
  var book = saved_book(mine)
  add_word(edit book, "moa", "chicken")
  store_book(mine, book, is_heard: is_heard)
  if not is_heard { mine.click("Bring it in") }
  expect saved_book(mine) == book and mine.has_text(css("dialog [role=alert]"), "a new preview")

  wait(1s)
  mine.click("Bring it in")
  expect mine.count(css("dialog")) == 0 and new_words(mine) == ["moa", "tinā"]
  expect saved_book(mine).entries.size == 41
    and saved_sentence(mine, "ʻO Sina lou tina.").is_approved()
}

// A file from a version of the page that couldn't yet combine copies.
const saved_with_no_past =
  `{"lessons":[{"id":1,"title":"One"}],"entries":[],"sentences":[],"pairs":[],"next_id":2}`

test "a file with no shared past is refused with the reason, and can still be opened" {
  set_time_limit(120s)
  mine = open_tab("/backup")
  _ = download(mine)
  before = saved_book(mine)
  stranger = download(open_tab("/backup", browser: "stranger"))
  for (file, reason) in [
    (stranger[..], "don’t go back to the same download"),
    (saved_with_no_past, "saved before copies could be combined"),
    ("Tālofa", "isn’t a word book"),
  ] {
    offer(mine, file)
    expect notice(mine).contains(reason) and saved_book(mine) == before and mine.is_disabled("Undo")
  }

  for file in [stranger[..], saved_with_no_past] {
    give(mine, "Open a file", file)
    mine.click("Replace it")
    expect saved_book(mine) == export.from_file(file)
  }

  // It can be shared from its next download.
  theirs = opening(download(mine), "copy")
  work_in(theirs, (edit book) => add_word(edit book, "moa", "chicken"))
  offer(mine, download(theirs))
  expect counts(mine) == "(1)(0)(0)(0)(0)(0)"
}
