// Review's lines, when corrections and approvals travel in files.
import test_tabs { css, open_tab }
import ../../page_helpers { saved_book, work_in }
import ../../rules/combining/work { add_sentence, approve, correct, move_word, rewrite }
import ./browsers { clashes, counts, course, cross, download, give, lines, offer, opening }
import ./browsers { two_browsers }

with test_tabs

test "a correction's line reaches a speaker in a file, and their press comes back as approvals" {
  set_time_limit(120s)
  (mine, theirs) = two_browsers()
  work_in(mine, (edit book) => correct(edit book, "Sina", "Sīna"))
  (button, confirm) = each(("Open a file", "Replace it"), ("Bring in a copy", "Bring it in"))
  give(theirs, button, download(mine))
  theirs.click(confirm)
  for tab in [mine, theirs] {
    tab.visit("/review")
    expect tab.texts(css(".batch summary")) == ["Sīna a woman’s name · corrected from Sina to Sīna"]
  }

  theirs.visit("/review")
  theirs.type("Your name", "Mele")
  theirs.click("Approve 3 sentences")
  offer(mine, download(theirs))
  expect clashes(mine).is_empty() and counts(mine) == "(0)(0)(0)(3)(0)(0)"
  mine.click("Bring it in")
  expect course(mine)[1] == "Ready"
  mine.visit("/review")
  expect mine.texts(css("h2")) == ["Waiting for a speaker (3)", "Waiting for a change (1)"]
}

type Crossing = correction | move | correction_and_english

test "approvals that cross with a correction or a move have its line, in both books" {
  set_time_limit(180s)
  (sleeping, this) = ("ʻO loʻo moe le teine.", "ʻO le teine lenei.")
  mine = open_tab("/backup")
  _ = download(mine)
  work_in(mine, (edit book) => {
    add_sentence(edit book, sleeping, "The girl is sleeping.", 3)
    add_sentence(edit book, this, "This is the girl.", 2)
  })

  theirs = opening(download(mine), "copy")
  work_in(theirs, (edit book) => {
    for text in [sleeping, this] { approve(edit book, text) }
  })

  done = each(Crossing.all)
  work_in(mine, (edit book) => {
    if done == :move {
      move_word(edit book, "teine", 1)
    } else {
      correct(edit book, "teine", "tēine")
    }

    if done == :correction_and_english {
      rewrite(edit book, "ʻO le tēine lenei.", "ʻO le tēine lenei.", "Here is the girl.")
    }
  })

  cross(mine, theirs)
  corrected = "tēine girl · corrected from teine to tēine"
  (eats, sleeps) = ("ʻO loʻo ʻai le tēine.", "ʻO loʻo moe le tēine.")
  expected: List<Text> = match done {
    :correction => [corrected, eats, sleeps, "ʻO le tēine lenei.", "Approve 3 sentences"]
    :correction_and_english => [corrected, eats, sleeps, "Approve 2 sentences"]
    :move => [
      "teine girl · moved to lesson 1. Greetings",
      "ʻO loʻo ʻai le teine.",
      sleeping,
      this,
      "Approve 3 sentences",
    ]
  }

  for tab in [mine, theirs] {
    expect lines(tab).sorted() == expected.sorted()
    expect saved_book(tab).sentences.count((_, each) => not each.is_approved()) == 7
  }
}

test "a press that crosses with another word's correction leaves just that word to judge" {
  set_time_limit(120s)
  mine = open_tab("/backup")
  _ = download(mine)
  work_in(mine, (edit book) => correct(edit book, "Sina", "Sīna"))
  theirs = opening(download(mine), "copy")
  theirs.visit("/review")
  theirs.type("Your name", "Mele")
  theirs.click("Approve 3 sentences")
  work_in(mine, (edit book) => correct(edit book, "ʻo", "o"))
  cross(mine, theirs)
  for tab in [mine, theirs] {
    expect lines(tab) == [
      "o noun marker · corrected from ʻo to o",
      "O ai lou suafa?",
      "O Sīna loʻu igoa.",
      "O loʻu tamā lenei.",
      "O Sīna lou tina.",
      "Approve 4 sentences",
    ]
  }
}
