import ../book { Book }
import ../sentence { Request }
import ./lessons { combine_lessons }
import ./sides { Party }
import ./words { combine_words }
import ./work { add_sentence, add_word, approve, ask, choose, correct, delete, lined_up, move_word }
import ./work { place, remove_word, rewrite, two_copies }

data Outcome { side: Side = Side {}, notes: Notes = Notes {} }

fn outcome(mine: Book, theirs: Book, picks: Set<Clash> = Set()) -> Outcome {
  var it = Outcome {}, sides = lined_up(mine, theirs, picks)
  combine_lessons(sides, edit it.side, edit it.notes)
  combine_words(sides, edit it.side, edit it.notes)
  combine_sentences(edit sides, edit it.side, edit it.notes)
  it
}

fn Outcome.sentence(self, text: Str) -> Sentence {
  [only] = @side.sentences.values().filter(each => each.text() == text) else panic("not just one")
  only
}

fn Outcome.losers(self) -> List<Party> { @notes.losses.map(each => each.party) }

const eating = "ʻO loʻo taumafa le aliʻi."
const goodbye = "Tōfā soifua."
const mother = "ʻO loʻu tina lenei."

test "a sentence's Samoan, English and lesson are combined one by one" {
  var (mine, theirs) = two_copies()
  place(edit mine, goodbye, 2)
  rewrite(edit mine, goodbye, goodbye, "Farewell.")
  rewrite(edit theirs, goodbye, "Tōfā soifua!")
  found = outcome(mine, theirs)
  now = found.sentence("Tōfā soifua!")
  expect (now.translation, now.lesson) == ("Farewell.", mine.lessons[1].id)
  expect found.notes == Notes {} and now.reasons() == [:edited(goodbye, "Goodbye.")]
}

test "sentences that both added are one, once corrected, and clash if their links differ" {
  var (mine, theirs) = two_copies()
  correct(edit theirs, "tina", "tinā")
  add_sentence(edit mine, "Lava tina.")
  add_sentence(edit theirs, "Lava tinā.")
  add_sentence(edit theirs, "Lava tinā!")
  expect outcome(mine, theirs).side.sentences.size == 19
  expect outcome(mine, theirs).notes.clashes.is_empty()

  choose(edit mine, "Lava tina.", 0, "very")
  expect outcome(mine, theirs).notes.clashes.map(each => each.detail) == [:samoan]
}

test "a new sentence that its lesson already has here is left out" {
  var (mine, theirs) = two_copies()
  place(edit mine, goodbye, 2)
  add_sentence(edit theirs, goodbye, "Goodbye.", 2)
  found = outcome(mine, theirs)
  expect found.side.sentences == mine.sentences
  expect found.notes.left_out.map(each => each.refusal) == [:already_written]
}

test "reviewing a sentence doesn't clash with deleting it, and is told of" {
  var (mine, theirs) = two_copies()
  delete(edit mine, eating)
  if each(false, true) { approve(edit theirs, eating) } else { ask(edit theirs, eating, "No.") }
  found = outcome(mine, theirs)
  expect found.side.sentences.size == 16 and found.notes.clashes.is_empty()
  expect found.losers() == [:theirs] and outcome(theirs, mine).losers() == [:mine]
}

test "of two new approvals mine stays, a new request beats either, and two requests clash" {
  var (mine, theirs) = two_copies()
  approve(edit mine, eating, "Sione")
  approve(edit theirs, eating)
  expect outcome(mine, theirs).sentence(eating).review == :approved("Sione")

  ask(edit theirs, eating, "Too formal.")
  hers = Request { speaker: "Mele", text: "Too formal." }
  expect outcome(mine, theirs).sentence(eating).request() == hers
  expect outcome(theirs, mine).sentence(eating).request() == hers
  expect outcome(mine, theirs).losers() == [:mine]

  ask(edit mine, eating, "Too short.", "Sione")
  found = outcome(mine, theirs)
  expect found.notes.clashes.size == 1 and found.sentence(eating).request()?.speaker == "Sione"
  expect outcome(mine, theirs, found.notes.clashes).sentence(eating).request() == hers
}

test "a request ends if the other side changed the text, links or English, and is kept as history" {
  var (mine, theirs) = two_copies()
  ask(edit theirs, goodbye, "Too formal.")
  match each(0..3) {
    0 => rewrite(edit mine, goodbye, goodbye, "Farewell.")
    1 => remove_word(edit mine, "soifua")
    else => correct(edit mine, "soifua", "sōifua")
  }

  for found in [outcome(mine, theirs), outcome(theirs, mine)] {
    now = found.side.sentences.values().first_where(each => each.text().starts_with("Tōfā"))
    expect now?.verdict() is none and found.losers().size == 1
    expect now is some(it) and it.reasons().has(:comment("Mele", "Too formal."))
  }
}

test "an approval ends an old request, even if a move means that it doesn't hold" {
  var (mine, theirs) = two_copies()
  approve(edit theirs, mother)
  expect outcome(theirs, mine).sentence(mother).is_approved()

  move_word(edit mine, "tina", 1)
  now = outcome(mine, theirs).sentence(mother)
  expect now.verdict() is none and now.reasons().has(:lapsed("Mele"))
}

test "an approval that I ended isn't brought back by a copy that still has it" {
  var (mine, theirs) = two_copies()
  move_word(edit mine, "soifua", 2)
  move_word(edit mine, "soifua", 1)
  expect outcome(mine, theirs).side.sentences == mine.sentences
}

test "what a correction ended in the copy stands here, if the correction is left out" {
  var (mine, theirs) = two_copies()
  add_word(edit mine, "tinā", "mother")
  correct(edit theirs, "tina", "tinā")
  expect outcome(mine, theirs).side.sentences == mine.sentences
}

const sinas_mother = "ʻO Sina lou tina."

test "a comment ends an old approval, even if the correction that followed it is left out" {
  var (mine, theirs) = two_copies()
  add_word(edit mine, "tinā", "mother")
  ask(edit theirs, sinas_mother, "This says wedge")
  correct(edit theirs, "tina", "tinā")
  now = outcome(mine, theirs).sentence(sinas_mother)
  expect now.verdict() is none and now.comments().map(each => each.text) == ["This says wedge"]
}

test "a comment that has ended is named if its sentence is deleted, or approved without seeing it" {
  var (mine, theirs) = two_copies()
  ask(edit theirs, sinas_mother, "This says wedge")
  correct(edit theirs, "tina", "tinā")
  correct(edit mine, "tina", "tinā")
  if each(false, true) {
    delete(edit mine, "ʻO Sina lou tinā.")
  } else {
    approve(edit mine, "ʻO Sina lou tinā.", "Sione")
  }

  for found in [outcome(mine, theirs), outcome(theirs, mine)] {
    expect found.notes.losses.map(each => each.verdict)
      == [:request(Request { speaker: "Mele", text: "This says wedge" })]
  }
}

test "a comment that a speaker saw before approving is answered, and isn't named" {
  var (mine, theirs) = two_copies()
  correct(edit mine, "tina", "tinā")
  correct(edit theirs, "tina", "tinā")
  approve(edit theirs, "ʻO loʻu tinā lenei.")
  found = outcome(mine, theirs)
  expect found.sentence("ʻO loʻu tinā lenei.").is_approved() and found.notes == Notes {}
}

test "a comment outlasts an approved edit that only changed a capital" {
  var (mine, theirs) = two_copies()
  rewrite(edit mine, goodbye, "Tōfā Soifua.")
  approve(edit mine, "Tōfā Soifua.", "Sione")
  move_word(edit mine, "soifua", 2)
  ask(edit theirs, goodbye, "Too formal.")
  expect outcome(mine, theirs).sentence("Tōfā Soifua.").comments().size == 1
}

test "a comment in a file from an earlier page is kept too" {
  var (mine, theirs) = two_copies()
  ask(edit theirs, eating, "Name the chief")
  rewrite(edit theirs, eating, "ʻO loʻo taumafa le aliʻi lenei.")
  rewrite(edit mine, eating, "ʻO loʻo taumafa le tamā.")
  var past = copy theirs.past
  past.changed.retain((key, _) => key.1 is not :comment(_))
  theirs.remember(past)
  expect outcome(mine, theirs).sentence("ʻO loʻo taumafa le tamā.").comments().size == 1
}
