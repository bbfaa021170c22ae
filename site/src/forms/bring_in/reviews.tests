// What becomes of speakers' approvals, requests and comments when a copy is brought in.
import test_tabs { css, open_tab }
import ../../page_helpers { work_in }
import ../../rules/combining/work { approve, ask, correct, describe, move_word, place, rewrite }
import ./browsers { counts, download, eating, exchange, goodbye, lines, offer, opened, opening }
import ./browsers { reasons, saved_sentence, two_browsers }

with test_tabs

type Meanwhile = english | move | note | unplace | request

test "an approval holds if its speaker saw the sentence as it ends up, and a request arrives" {
  set_time_limit(180s)
  (mine, theirs) = two_browsers()
  work_in(theirs, (edit book) => {
    approve(edit book, eating)
    ask(edit book, goodbye, "Too formal.")
  })

  done = each(Meanwhile.all)
  work_in(mine, (edit book) => {
    move_word(edit book, "soifua", 2)
    match done {
      :english => rewrite(edit book, eating, eating, "The chief dines.")
      :move => move_word(edit book, "taumafa", 3)
      :note => describe(edit book, "taumafa", :respectful, "Of a chief.")
      :unplace => place(edit book, eating, 0)
      :request => ask(edit book, eating, "Too short.", "Sione")
    }
  })

  offer(mine, download(theirs))
  holds = done is :note | :unplace
  expect counts(mine) == if holds { "(0)(0)(0)(1)(1)(0)" } else { "(0)(0)(0)(0)(1)(1)" }
  expect opened(mine, "Changes asked for (1)") == ["{goodbye} · Mele’s request: Too formal."]
  expect holds
    or opened(mine, "Approvals and requests that won’t hold (1)")
      == ["{eating} in the copy · Mele’s approval"]
  mine.click("Bring it in")
  expect saved_sentence(mine, eating).is_approved() == holds
  expect saved_sentence(mine, eating).request()?.speaker
    == if done == :request { some("Sione") } else { none }

  mine.visit("/review")
  expect mine.texts(css("#returned .comment")).has("Mele: Too formal.")
  why = mine.texts(css("#waiting [aria-label='{eating}'] .reasons li"))
  lapsed = "Mele approved it without seeing what was changed in another copy."
  expected: List<Text> = match done {
    :english => ["New sentence.", "Edited. It was {eating} (The chief is eating.)", lapsed]
    :move => ["taumafa moved to the lesson At home.", lapsed]
    else => []
  }

  expect why == expected
}

test "a second approval gives way to mine, and is named" {
  set_time_limit(120s)
  (mine, theirs) = two_browsers()
  work_in(mine, (edit book) => approve(edit book, eating, "Sione"))
  work_in(theirs, (edit book) => approve(edit book, eating))
  offer(mine, download(theirs))
  expect opened(mine, "Done on both sides (1)") == ["{eating} · approved in the copy by Mele"]
  mine.click("Bring it in")
  expect saved_sentence(mine, eating).review == :approved("Sione")
}

test "a comment is kept, and keeps its sentence out of a line, though the copy's correction isn't" {
  set_time_limit(120s)
  mine = open_tab("/backup")
  _ = download(mine)
  work_in(mine, (edit book) => correct(edit book, "Sina", "Sīna"))
  theirs = opening(download(mine), "copy")
  work_in(theirs, (edit book) => {
    ask(edit book, "ʻO Sīna lou tina.", "This says wedge")
    correct(edit book, "Sīna", "Sinā")
  })

  work_in(mine, (edit book) => correct(edit book, "Sīna", "Siina"))
  exchange(theirs, mine)
  exchange(mine, theirs)
  for tab in [mine, theirs] {
    expect reasons(tab, "ʻO Siina lou tina.").has("Mele said: This says wedge")
    expect lines(tab) == [
      "Siina a woman’s name · corrected from Sina to Siina",
      "Tālofa lava, Siina!",
      "ʻO Siina loʻu igoa.",
      "Approve 2 sentences",
    ]
  }
}

test "a comment is kept, and named in the preview, though the copy's edit isn't" {
  set_time_limit(120s)
  (mine, theirs) = two_browsers()
  work_in(theirs, (edit book) => {
    ask(edit book, eating, "Name the chief")
    rewrite(edit book, eating, "ʻO loʻo taumafa le aliʻi lenei.")
  })

  work_in(mine, (edit book) => rewrite(edit book, eating, "ʻO loʻo taumafa le tamā."))
  offer(mine, download(theirs))
  expect counts(mine) == "(0)(0)(0)(0)(0)(1)"
  expect opened(mine, "Approvals and requests that won’t hold (1)")
    == ["ʻO loʻo taumafa le aliʻi lenei. in the copy · Mele’s request: Name the chief"]
  mine.click("Bring it in")
  expect reasons(mine, "ʻO loʻo taumafa le tamā.").has("Mele said: Name the chief")
}
