// The ticket's cases. Each side works on its book in storage, and the rest is done on the page.
import test_tabs { BrowserTab, css, open_tab, wait }
import ../page_helpers { add_lesson, correct_word, press_in_turn, saved_book, store_book, work_in }
import ../rules/combining/work { add_sentence, add_word, approve, ask, choose, correct, delete }
import ../rules/combining/work { describe, make, move_word, place, remove_word, reword, rewrite }
import ../rules/book { NewEntry }
import ../rules/export
import ../rules/helpers { entry_id, gloss, sentence_id, titles }
import ../rules/sentence { Sentence }

with test_tabs

fn download(tab: BrowserTab) -> Text {
  tab.click("Backup")
  tab.click("Download the book")
  tab.downloads().last()?.text() else panic("nothing was downloaded")
}

fn give(tab: BrowserTab, button: Str, file: Str) {
  tab.click("Backup")
  tab.add_file("copy.json", "application/json", file.bytes)
  tab.drop_files(button, ["copy.json"])
}

fn offer(tab: BrowserTab, file: Str) { give(tab, "Bring in a copy", file) }

fn opening(file: Str, browser: Str) -> BrowserTab {
  tab = open_tab("/backup", browser: browser)
  give(tab, "Open a file", file)
  tab.click("Replace it")
  tab
}

fn two_browsers() -> (BrowserTab, BrowserTab) {
  mine = open_tab("/backup")
  (mine, opening(download(mine), "copy"))
}

// How many are added, changed, removed, approved, asked for, and won't hold.
fn counts(tab: BrowserTab) -> Text {
  tab.texts(css(".count")).map(each => "{each.cut_last(' ').1 else ""}").join("")
}

fn opened(tab: BrowserTab, count: Str) -> List<Text> {
  tab.click(css("summary", text: count))
  lines = tab.texts(css("details[open] li"))
  tab.click(css("summary", text: count))
  lines
}

fn clashes(tab: BrowserTab) -> List<Text> { tab.texts(css(".clash legend")) }

fn notice(tab: BrowserTab) -> Text {
  tab.texts(css(".card [role=alert], dialog [role=status]")).join("")
}

const nothing_new = "“copy.json” wasn’t brought in. It has nothing new for this book."

fn sentence(tab: BrowserTab, text: Str) -> Sentence {
  book = saved_book(tab)
  book.sentences[sentence_id(book, text)]
}

fn course(tab: BrowserTab) -> List<Text> {
  tab.click("Course")
  tab.texts(css("#summary, .lesson-heading .badge"))
}

const eating = "ʻO loʻo taumafa le aliʻi."
const enough = "ʻUa lava le vai."

test "1: both sides' work is kept, one Undo takes it back, and it can be brought in just once" {
  set_time_limit(120s)
  (mine, theirs) = two_browsers()
  work_in(theirs, (edit book) => {
    choose(edit book, enough, 1, "enough")
    for text in [enough, eating] { approve(edit book, text) }
  })

  work_in(mine, (edit book) => {
    place(edit book, "ʻO loʻo ʻai le teine.", 4)
    add_word(edit book, "pusi", "cat", 3)
  })

  (file, before) = (download(theirs), saved_book(mine))
  for round in 0..2 {
    offer(mine, file)
    expect clashes(mine).is_empty() and counts(mine) == "(0)(1)(0)(2)(0)(0)"
    expect mine.texts(css("dialog .alert")) == ["“Food and drink” will be ready."]
    expect opened(mine, "Approved (2)")
      == ["{eating} · Mele’s approval", "{enough} · Mele’s approval"]
    expect round == 1 or saved_book(mine) == before
    mine.click("Bring it in")
    expect course(mine)
      == ["3 of 4 lessons ready · 40 words · 17 sentences", "Ready", "Not ready", "Ready", "Ready"]
    expect [enough, eating].all(text => sentence(mine, text).review == :approved("Mele"))
    if round == 1 { break }

    mine.click("Undo")
    expect course(mine) == [
      "2 of 4 lessons ready · 40 words · 17 sentences",
      "Ready",
      "Not ready",
      "Ready",
      "Not ready",
    ]
  }

  after = saved_book(mine)
  offer(mine, file)
  expect notice(mine) == nothing_new and saved_book(mine) == after
}

const goodbye = "Tōfā soifua."

type Meanwhile = english | move | note | unplace | request

test "2: an approval holds if its speaker saw the sentence as it ends up, and a request arrives" {
  set_time_limit(180s)
  (mine, theirs) = two_browsers()
  work_in(theirs, (edit book) => {
    approve(edit book, eating)
    ask(edit book, goodbye, "Too formal.")
  })

  done = each(Meanwhile.all)
  work_in(mine, (edit book) => {
    move_word(edit book, "soifua", 2)
    match done {
      :english => rewrite(edit book, eating, eating, "The chief dines.")
      :move => move_word(edit book, "taumafa", 3)
      :note => describe(edit book, "taumafa", :respectful, "Of a chief.")
      :unplace => place(edit book, eating, 0)
      :request => ask(edit book, eating, "Too short.", "Sione")
    }
  })

  offer(mine, download(theirs))
  holds = done is :note | :unplace
  expect counts(mine) == if holds { "(0)(0)(0)(1)(1)(0)" } else { "(0)(0)(0)(0)(1)(1)" }
  expect opened(mine, "Changes asked for (1)") == ["{goodbye} · Mele’s request: Too formal."]
  expect holds
    or opened(mine, "Approvals and requests that won’t hold (1)")
      == ["{eating} in the copy · Mele’s approval"]
  mine.click("Bring it in")
  expect sentence(mine, eating).is_approved() == holds
  expect sentence(mine, eating).request()?.speaker
    == if done == :request { some("Sione") } else { none }

  mine.visit("/review")
  expect mine.texts(css("#returned .comment")).has("Mele: Too formal.")
  why = mine.texts(css("#waiting [aria-label='{eating}'] .reasons li"))
  lapsed = "Mele approved it without seeing what was changed in another copy."
  expected: List<Text> = match done {
    :english => ["New sentence.", "Edited. It was {eating} (The chief is eating.)", lapsed]
    :move => ["taumafa moved to the lesson At home.", lapsed]
    else => []
  }

  expect why == expected
}

test "3: a correction reaches new and edited sentences, and leaves another meaning alone" {
  set_time_limit(120s)
  (mine, theirs) = two_browsers()
  work_in(theirs, (edit book) => {
    correct(edit book, "tina", "tinā")
    for text in ["ʻO loʻu tinā lenei.", "ʻO Sina lou tinā."] { approve(edit book, text) }
  })

  wedge = "ʻO le tina lenei."
  work_in(mine, (edit book) => {
    add_sentence(edit book, "ʻO ai lou tina?")
    approve(edit book, "ʻO ai lou tina?", "Sione")
    rewrite(edit book, "ʻO Sina lou tina.", "ʻO Sina loʻu tina.", "Sina is my mother.")
    make(edit book, :add_entry(NewEntry { spelling: "tina", meaning: "wedge" }, keeps_links: true))
    add_sentence(edit book, wedge)
    choose(edit book, wedge, 2, "wedge")
    approve(edit book, wedge, "Sione")
  })

  was = sentence(mine, wedge)
  offer(mine, download(theirs))
  expect clashes(mine).is_empty() and counts(mine) == "(0)(4)(0)(1)(0)(2)"
  expect opened(mine, "Changed (4)")[0] == "tina (mother) · spelling: tina → tinā"
  mine.click("Bring it in")
  expect sentence(mine, "ʻO loʻu tinā lenei.").is_approved()
  expect sentence(mine, "ʻO ai lou tinā?").reasons()
    == [:lapsed("Sione"), :respelled("tina", "tinā")]
  expect sentence(mine, "ʻO Sina loʻu tinā.").verdict() is none
  expect sentence(mine, wedge) == was and was.is_approved()
}

test "4: both sides' additions are kept, and only the same word becomes one" {
  set_time_limit(120s)
  (mine, theirs) = two_browsers()
  work_in(mine, (edit book) => {
    make(edit book, :add_lesson("Animals"))
    for (spelling, meaning) in [("pusi", "cat"), ("ava", "reef passage"), ("lau", "your")] {
      add_word(edit book, spelling, meaning)
    }
  })

  work_in(theirs, (edit book) => {
    make(edit book, :add_lesson("Travel"))
    for (spelling, meaning) in [("pusi", "cat"), ("ʻava", "kava"), ("lau", "leaf")] {
      add_word(edit book, spelling, meaning)
    }

    add_sentence(edit book, "ʻO le lau lenei.", "This is the leaf.")
  })

  offer(mine, download(theirs))
  expect clashes(mine).is_empty() and opened(mine, "Done on both sides (1)") == ["pusi (cat)"]
  expect opened(mine, "Added (4)") == [
    "The lesson Travel · lesson 6",
    "ʻava (kava) · Everyday · Not in a lesson",
    "lau (leaf) · Everyday · Not in a lesson",
    "ʻO le lau lenei. · This is the leaf. · Not in a lesson",
  ]
  mine.click("Bring it in")
  book = saved_book(mine)
  expect titles(book)[4..] == ["Animals", "Travel"]
  expect book.entries.size == 44 and entry_id(book, "ava") != entry_id(book, "ʻava")
  expect sentence(mine, "ʻO loʻo moe le pusi.").uses(entry_id(book, "pusi"))
  expect gloss(book, sentence_id(book, "ʻO le lau lenei.")) == "noun marker | the | leaf | this"
}

test "5: each clash shows both versions, the preview follows the picks, and it's asked just once" {
  set_time_limit(120s)
  (mine, theirs) = two_browsers()
  (water, fish) = ("E lē lelei le vai.", "E lelei le iʻa.")
  work_in(mine, (edit book) => {
    reword(edit book, "inu", "to drink")
    delete(edit book, water)
    remove_word(edit book, "iʻa")
  })

  work_in(theirs, (edit book) => {
    reword(edit book, "inu", "sip")
    move_word(edit book, "inu", 4)
    rewrite(edit book, water, water, "The water is bad.")
    add_sentence(edit book, fish)
  })

  offer(mine, download(theirs))
  expect clashes(mine) == [
    "inu (to drink) · meaning",
    "iʻa (fish) · removed on one side",
    "{water} · removed on one side",
  ]
  expect mine.texts(css(".clash label")) == [
    "Mine: to drink",
    "Theirs: sip",
    "Mine: Removed",
    "Theirs: Kept: iʻa (fish) · Everyday · Not in a lesson · now used by {fish}",
    "Mine: Removed",
    "Theirs: Kept: {water} · The water is bad. · Not in a lesson",
  ]
  expect mine.count(css("input[value=mine]:checked")) == 3 and counts(mine) == "(1)(1)(0)(0)(0)(0)"

  is_theirs = each(false, true)
  if is_theirs {
    for at in 1..=3 { mine.click(css(".clash:nth-of-type({at}) [value=theirs]")) }
    expect counts(mine) == "(3)(1)(0)(0)(0)(0)"
  }

  mine.click("Bring it in")
  book = saved_book(mine)
  drink = book.entries[entry_id(book, "inu")]
  expect drink.lesson == book.lessons[3].id
  if is_theirs {
    expect drink.meaning == "sip" and gloss(book, sentence_id(book, fish)).ends_with("the | fish")
    expect sentence(mine, water).translation == "The water is bad."
    expect sentence(mine, water).verdict() is none
  } else {
    expect drink.meaning == "to drink" and gloss(book, sentence_id(book, fish)).ends_with("the | ?")
    expect (book.entries.size, book.sentences.size) == (38, 17)
  }

  work_in(theirs, (edit later) => add_word(edit later, "moa", "chicken"))
  offer(mine, download(theirs))
  expect clashes(mine).is_empty() and counts(mine) == "(1)(0)(0)(0)(0)(0)"
}

fn new_words(tab: BrowserTab) -> List<Text> {
  saved_book(tab).entries
    .values()
    .filter(each => Int(each.id) > 60)
    .map(each => each.spelling)
    .sorted()
}

test "6: several copies come back in any order, and only new work counts" {
  set_time_limit(120s)
  mine = open_tab("/backup")
  first = download(mine)
  theirs = opening(first, "copy")
  work_in(theirs, (edit book) => add_word(edit book, "maile", "dog"))
  offer(mine, download(theirs))
  mine.click("Bring it in")
  work_in(mine, (edit book) => remove_word(edit book, "maile"))

  work_in(theirs, (edit book) => add_word(edit book, "moa", "chicken"))
  offer(mine, download(theirs))
  expect opened(mine, "Added (1)") == ["moa (chicken) · Everyday · Not in a lesson"]
  mine.click("Bring it in")

  third = opening(first, "third")
  work_in(third, (edit book) => add_word(edit book, "pusi", "cat"))
  offer(mine, download(third))
  mine.click("Bring it in")

  offer(theirs, download(mine))
  expect clashes(theirs).is_empty() and opened(theirs, "Removed (1)") == ["maile (dog)"]
  theirs.click("Bring it in")
  for tab in [mine, theirs] {
    expect saved_book(tab).entries.size == 41 and new_words(tab) == ["moa", "pusi"]
  }

  offer(mine, first)
  expect notice(mine) == nothing_new
  offer(mine, download(theirs))
  expect notice(mine) == "It has nothing new for this book." and not mine.is_visible("Bring it in")
}

test "7: a correction that repeats an entry is left out, and another tab's work is seen and kept" {
  set_time_limit(120s)
  (mine, theirs) = two_browsers()
  work_in(mine, (edit book) => add_word(edit book, "tinā", "mother"))
  work_in(theirs, (edit book) => correct(edit book, "tina", "tinā"))
  offer(mine, download(theirs))
  expect mine.texts(css(".left-out li")) == [
    "Their correction of tina (mother) to tinā is left out, since it repeats an entry. "
      + "tinā meaning mother is already in the word list.",
  ]
  expect mine.count(css("dialog [role=alert]")) == 0

  // A tab that's frozen doesn't hear of the change until it tries to save.
  is_heard = each(true, false)
  var book = saved_book(mine)
  add_word(edit book, "moa", "chicken")
  store_book(mine, book, is_heard: is_heard)
  if not is_heard { mine.click("Bring it in") }
  expect saved_book(mine) == book and mine.has_text(css("dialog [role=alert]"), "a new preview")

  wait(1s)
  mine.click("Bring it in")
  expect mine.count(css("dialog")) == 0 and new_words(mine) == ["moa", "tinā"]
  expect saved_book(mine).entries.size == 41 and sentence(mine, "ʻO Sina lou tina.").is_approved()
}

const from_todays_page =
  `{"lessons":[{"id":1,"title":"One"}],"entries":[],"sentences":[],"pairs":[],"next_id":2}`

test "8: a file with no shared past is refused with the reason, and can still be opened" {
  set_time_limit(120s)
  mine = open_tab("/backup")
  _ = download(mine)
  before = saved_book(mine)
  stranger = download(open_tab("/backup", browser: "stranger"))
  for (file, reason) in [
    (stranger[..], "don’t go back to the same download"),
    (from_todays_page, "saved before copies could be combined"),
    ("Tālofa", "isn’t a word book"),
  ] {
    offer(mine, file)
    expect notice(mine).contains(reason) and saved_book(mine) == before and mine.is_disabled("Undo")
  }

  for file in [stranger[..], from_todays_page] {
    give(mine, "Open a file", file)
    mine.click("Replace it")
    expect saved_book(mine) == export.from_file(file)
  }

  // It can be shared from its next download.
  theirs = opening(download(mine), "copy")
  work_in(theirs, (edit book) => add_word(edit book, "moa", "chicken"))
  offer(mine, download(theirs))
  expect counts(mine) == "(1)(0)(0)(0)(0)(0)"
}

test "a second approval gives way to mine, and is named" {
  set_time_limit(120s)
  (mine, theirs) = two_browsers()
  work_in(mine, (edit book) => approve(edit book, eating, "Sione"))
  work_in(theirs, (edit book) => approve(edit book, eating))
  offer(mine, download(theirs))
  expect opened(mine, "Done on both sides (1)") == ["{eating} · approved in the copy by Mele"]
  mine.click("Bring it in")
  expect sentence(mine, eating).review == :approved("Sione")
}

test "what's undone after a download stays undone when the copy comes back" {
  set_time_limit(120s)
  mine = open_tab("/")
  add_lesson(mine, "Travel")
  theirs = opening(download(mine), "copy")
  mine.click("Undo")
  add_lesson(mine, "Animals")
  add_lesson(theirs, "Church")

  offer(mine, download(theirs))
  expect clashes(mine).is_empty()
  mine.click("Bring it in")
  expect titles(saved_book(mine))[4..] == ["Animals", "Church"]

  press_in_turn(mine, ["Undo", "Undo", "Redo", "Redo"])
  expect titles(saved_book(mine))[4..] == ["Animals", "Church"]
  offer(mine, download(theirs))
  expect notice(mine) == nothing_new
}

// Case 6 of the ticket for approving in one press.
test "a correction's line reaches a speaker in a file, and their press comes back as approvals" {
  set_time_limit(120s)
  (mine, theirs) = two_browsers()
  work_in(mine, (edit book) => correct(edit book, "Sina", "Sīna"))
  (button, confirm) = each(("Open a file", "Replace it"), ("Bring in a copy", "Bring it in"))
  give(theirs, button, download(mine))
  theirs.click(confirm)
  for tab in [mine, theirs] {
    tab.visit("/review")
    expect tab.texts(css(".batch summary")) == ["Sīna a woman’s name · corrected from Sina to Sīna"]
  }

  theirs.visit("/review")
  theirs.type("Your name", "Mele")
  theirs.click("Approve 3 sentences")
  offer(mine, download(theirs))
  expect clashes(mine).is_empty() and counts(mine) == "(0)(0)(0)(3)(0)(0)"
  mine.click("Bring it in")
  expect course(mine)[1] == "Ready"
  mine.visit("/review")
  expect mine.texts(css("h2")) == ["Waiting for a speaker (3)", "Waiting for a change (1)"]
}

// Case 7 of that ticket.
test "changed Samoan is shown once as it was and once as it is, with only the new meanings" {
  set_time_limit(120s)
  (mine, theirs) = two_browsers()
  work_in(theirs, (edit book) => {
    correct(edit book, "tina", "tinā")
    choose(edit book, enough, 1, "enough")
  })

  offer(mine, download(theirs))
  expect opened(mine, "Changed (4)") == [
    "tina (mother) · spelling: tina → tinā",
    "ʻO Sina lou tina. → ʻO Sina lou tinā.",
    "ʻO loʻu tina lenei. → ʻO loʻu tinā lenei.",
    "{enough} · lava now means enough",
  ]
  mine.click(css("summary", text: "Changed (4)"))
  expect mine.texts(css("details[open] mark")) == ["tina", "tinā", "tina", "tinā", "lava"]
}

test "a link that's replaced or lost is told, and a sentence's other changes follow its Samoan" {
  set_time_limit(120s)
  (mine, theirs) = two_browsers()
  work_in(theirs, (edit book) => {
    choose(edit book, "Tālofa lava, Sina!", 1, "enough")
    rewrite(edit book, "ʻO ā mai ʻoe?", "ʻO ā mai ʻoe?", "How do you do?")
    rewrite(edit book, goodbye, "Tōfā soifua, Sina ma Pele.", "Goodbye, both.")
    remove_word(edit book, "igoa")
  })

  offer(mine, download(theirs))
  expect opened(mine, "Changed (4)") == [
    "Tālofa lava, Sina! · lava now means enough, in place of very",
    "ʻO ā mai ʻoe? · English: How are you? → How do you do?",
    "{goodbye} → Tōfā soifua, Sina ma Pele. · Sina now means a woman’s name · ma has no meaning yet"
      + " · Pele has no meaning yet · English: Goodbye. → Goodbye, both.",
    "ʻO Sina loʻu igoa. · igoa no longer means name",
  ]
}

// The cases of the ticket about work that's lost to copies and Undo.

fn exchange(from: BrowserTab, to: BrowserTab) {
  offer(to, download(from))
  to.click("Bring it in")
}

fn reasons(tab: BrowserTab, text: Str) -> List<Text> {
  tab.visit("/review")
  tab.texts(css("#waiting [aria-label='{text}'] .reasons li"))
}

// Each of Review's lines, with its button and its sentences.
fn lines(tab: BrowserTab) -> List<Text> {
  tab.visit("/review")
  if tab.is_visible(css(".batch summary")) { tab.click(css(".batch summary")) }
  tab.texts(css(".batch :is(summary, button, li [lang=sm])"))
}

test "a comment is kept, and keeps its sentence out of a line, though the copy's correction isn't" {
  set_time_limit(120s)
  mine = open_tab("/backup")
  _ = download(mine)
  work_in(mine, (edit book) => correct(edit book, "Sina", "Sīna"))
  theirs = opening(download(mine), "copy")
  work_in(theirs, (edit book) => {
    ask(edit book, "ʻO Sīna lou tina.", "This says wedge")
    correct(edit book, "Sīna", "Sinā")
  })

  work_in(mine, (edit book) => correct(edit book, "Sīna", "Siina"))
  exchange(theirs, mine)
  exchange(mine, theirs)
  for tab in [mine, theirs] {
    expect reasons(tab, "ʻO Siina lou tina.").has("Mele said: This says wedge")
    expect lines(tab) == [
      "Siina a woman’s name · corrected from Sina to Siina",
      "Tālofa lava, Siina!",
      "ʻO Siina loʻu igoa.",
      "Approve 2 sentences",
    ]
  }
}

test "a comment is kept, and named in the preview, though the copy's edit isn't" {
  set_time_limit(120s)
  (mine, theirs) = two_browsers()
  work_in(theirs, (edit book) => {
    ask(edit book, eating, "Name the chief")
    rewrite(edit book, eating, "ʻO loʻo taumafa le aliʻi lenei.")
  })

  work_in(mine, (edit book) => rewrite(edit book, eating, "ʻO loʻo taumafa le tamā."))
  offer(mine, download(theirs))
  expect counts(mine) == "(0)(0)(0)(0)(0)(1)"
  expect opened(mine, "Approvals and requests that won’t hold (1)")
    == ["ʻO loʻo taumafa le aliʻi lenei. in the copy · Mele’s request: Name the chief"]
  mine.click("Bring it in")
  expect reasons(mine, "ʻO loʻo taumafa le tamā.").has("Mele said: Name the chief")
}

// Each brings in the download that the other made before hearing from them.
fn cross(one: BrowserTab, other: BrowserTab) {
  files = (download(one), download(other))
  for (tab, file) in [(one, files.1), (other, files.0)] {
    offer(tab, file)
    tab.click("Bring it in")
  }
}

type Crossing = correction | move | correction_and_english

test "approvals that cross with a correction or a move have its line, in both books" {
  set_time_limit(180s)
  (sleeping, this) = ("ʻO loʻo moe le teine.", "ʻO le teine lenei.")
  mine = open_tab("/backup")
  _ = download(mine)
  work_in(mine, (edit book) => {
    add_sentence(edit book, sleeping, "The girl is sleeping.", 3)
    add_sentence(edit book, this, "This is the girl.", 2)
  })

  theirs = opening(download(mine), "copy")
  work_in(theirs, (edit book) => {
    for text in [sleeping, this] { approve(edit book, text) }
  })

  done = each(Crossing.all)
  work_in(mine, (edit book) => {
    if done == :move {
      move_word(edit book, "teine", 1)
    } else {
      correct(edit book, "teine", "tēine")
    }

    if done == :correction_and_english {
      rewrite(edit book, "ʻO le tēine lenei.", "ʻO le tēine lenei.", "Here is the girl.")
    }
  })

  cross(mine, theirs)
  corrected = "tēine girl · corrected from teine to tēine"
  (eats, sleeps) = ("ʻO loʻo ʻai le tēine.", "ʻO loʻo moe le tēine.")
  expected: List<Text> = match done {
    :correction => [corrected, eats, sleeps, "ʻO le tēine lenei.", "Approve 3 sentences"]
    :correction_and_english => [corrected, eats, sleeps, "Approve 2 sentences"]
    :move => [
      "teine girl · moved to lesson 1. Greetings",
      "ʻO loʻo ʻai le teine.",
      sleeping,
      this,
      "Approve 3 sentences",
    ]
  }

  for tab in [mine, theirs] {
    expect lines(tab).sorted() == expected.sorted()
    expect saved_book(tab).sentences.count((_, each) => not each.is_approved()) == 7
  }
}

test "a press that crosses with another word's correction leaves just that word to judge" {
  set_time_limit(120s)
  mine = open_tab("/backup")
  _ = download(mine)
  work_in(mine, (edit book) => correct(edit book, "Sina", "Sīna"))
  theirs = opening(download(mine), "copy")
  theirs.visit("/review")
  theirs.type("Your name", "Mele")
  theirs.click("Approve 3 sentences")
  work_in(mine, (edit book) => correct(edit book, "ʻo", "o"))
  cross(mine, theirs)
  for tab in [mine, theirs] {
    expect lines(tab) == [
      "o noun marker · corrected from ʻo to o",
      "O ai lou suafa?",
      "O Sīna loʻu igoa.",
      "O loʻu tamā lenei.",
      "O Sīna lou tina.",
      "Approve 4 sentences",
    ]
  }
}

test "a correction that's undone reaches the copy, though Undo goes on past bringing that in" {
  set_time_limit(180s)
  (mine, theirs) = two_browsers()
  work_in(theirs, (edit book) => add_word(edit book, "moa", "chicken"))
  exchange(theirs, mine)
  correct_word(mine, "Sina", "Sīna")
  exchange(mine, theirs)
  press_in_turn(mine, ["Undo", "Undo"])
  if each(false, true) { press_in_turn(mine, ["Redo", "Redo", "Undo", "Undo"]) }
  expect new_words(mine).is_empty() and sentence(mine, "ʻO Sina lou tina.").is_approved()

  offer(theirs, download(mine))
  expect clashes(theirs).is_empty() and counts(theirs) == "(0)(4)(0)(3)(0)(0)"
  expect opened(theirs, "Changed (4)")[0] == "Sīna (a woman’s name) · spelling: Sīna → Sina"
  theirs.click("Bring it in")

  work_in(theirs, (edit book) => add_word(edit book, "lima", "hand"))
  offer(mine, download(theirs))
  expect clashes(mine).is_empty() and counts(mine) == "(2)(0)(0)(0)(0)(0)"
  mine.click("Bring it in")
  expect new_words(mine) == ["lima", "moa"] and course(mine)[1] == "Ready"
  expect sentence(mine, "ʻO Sina lou tina.").is_approved()
}
