// Copies that go back and forth. The same is tried on the page in forms/bring_in.tests.
import ./combining/sides { Party }
import ./combining/work { add_sentence, add_word, approve, bring_in, correct, delete, download }
import ./combining/work { make, move_word, preview, put_in_order, remove_word, reword, rewrite }
import ./combining/work { ask, describe, new_version, two_copies, undone }
import ./helpers { entry_id, sentence_id, titles }
import ./sample

fn meaning(book: Book, spelling: Str) -> Text { book.entries[entry_id(book, spelling)].meaning }

test "a file needs a shared past, and work that this book hasn't had" {
  var (mine, theirs) = two_copies()
  expect preview(mine, sample.course()) fails :no_past
  expect preview(mine, two_copies().0) fails :no_shared_past
  expect preview(sample.course(), mine) fails :no_shared_past
  expect preview(mine, theirs) fails :nothing_new

  add_word(edit theirs, "moa", "chicken")
  expect preview(mine, theirs) fails :not_a_download
  file = download(edit theirs)
  mine = preview(mine, file).after
  remove_word(edit mine, "moa")
  expect preview(mine, file) fails :nothing_new
}

test "a settled clash isn't asked again on either side, and both end with the pick" {
  var (mine, theirs) = two_copies()
  reword(edit mine, "inu", "to drink")
  remove_word(edit mine, "iʻa")
  rewrite(edit mine, "Tōfā soifua.", "Tōfā!")
  put_in_order(edit mine, [2, 1, 3, 4])
  reword(edit theirs, "inu", "sip")
  add_sentence(edit theirs, "E lelei le iʻa.")
  rewrite(edit theirs, "Tōfā soifua.", "Soifua!")
  put_in_order(edit theirs, [1, 2, 4, 3])
  picks = each(Party.all)
  expect bring_in(edit mine, edit theirs, picks) == 4

  add_word(edit theirs, "moa", "chicken")
  expect bring_in(edit mine, edit theirs) == 0 and bring_in(edit theirs, edit mine) == 0
  for book in [mine, theirs] {
    expect meaning(book, "inu") == if picks == :mine { "to drink" } else { "sip" }
    expect book.entries.size == if picks == :mine { 39 } else { 40 }
    expect book.sentences.any((_, each) => each.text() == "Tōfā!") == (picks == :mine)
    expect titles(book)[0] == if picks == :mine { "Family" } else { "Greetings" }
  }
}

test "two sides that settle a clash in opposite ways are asked once more, and then agree" {
  var (mine, theirs) = two_copies()
  reword(edit mine, "inu", "to drink")
  reword(edit theirs, "inu", "sip")
  var sent = download(edit mine)
  expect bring_in(edit mine, edit theirs) == 1 and bring_in(edit theirs, edit sent) == 1
  expect bring_in(edit mine, edit theirs) == 1 and bring_in(edit theirs, edit mine) == 0
  expect meaning(theirs, "inu") == "to drink"
}

test "words that became one stay one, and either side's next change is taken" {
  var (mine, theirs) = two_copies()
  add_word(edit mine, "moa", "chicken")
  add_word(edit theirs, "moa", "chicken")
  add_sentence(edit mine, "Le moa.")
  add_sentence(edit theirs, "Le moa.")
  var third = download(edit mine)
  expect preview(mine, download(edit theirs)).agreed.size == 2
  _ = bring_in(edit mine, edit theirs)

  reword(edit theirs, "moa", "hen")
  rewrite(edit theirs, "Le moa.", "Le moa!")
  move_word(edit third, "moa", 4)
  expect bring_in(edit mine, edit theirs) + bring_in(edit mine, edit third) == 0
  expect mine.entries.size == 40 and mine.sentences.size == 18 and meaning(mine, "moa") == "hen"
  expect mine.entries[entry_id(mine, "moa")].lesson == mine.lessons[3].id
}

test "words that became one in one book and stayed two in another are both kept" {
  var (mine, theirs) = two_copies()
  add_word(edit mine, "moa", "chicken")
  add_word(edit theirs, "moa", "chicken")
  var sent = download(edit mine)
  _ = bring_in(edit mine, edit theirs)
  reword(edit theirs, "moa", "middle")
  _ = bring_in(edit theirs, edit sent)
  _ = (bring_in(edit mine, edit theirs), bring_in(edit theirs, edit mine))
  for book in [mine, theirs] {
    expect book.entries.values()[39..].map(each => each.meaning).sorted() == ["chicken", "middle"]
  }
}

test "new lessons end in one order on both sides, and a later order is taken with no clash" {
  var (mine, theirs) = two_copies()
  make(edit mine, :add_lesson("Animals"))
  make(edit theirs, :add_lesson("Travel"))
  _ = bring_in(edit mine, edit theirs)
  if each(false, true) {
    expect bring_in(edit theirs, edit mine) == 0 and titles(theirs) == titles(mine)
  } else {
    put_in_order(edit theirs, [2, 1, 3, 4, 5])
    expect bring_in(edit mine, edit theirs) == 0 and titles(mine)[0] == "Family"
  }

  expect titles(mine)[4..] == ["Animals", "Travel"]
}

test "what's left out isn't offered again, and the copy gives way" {
  var (mine, theirs) = two_copies()
  add_word(edit mine, "tinā", "mother")
  correct(edit theirs, "tina", "tinā")
  _ = bring_in(edit mine, edit theirs)
  add_word(edit theirs, "moa", "chicken")
  expect preview(mine, download(edit theirs)).notes == Notes {}
  expect bring_in(edit theirs, edit mine) == 0 and meaning(theirs, "tina") == "mother"
}

test "editing a sentence that already used a word isn't beginning to use it" {
  var (mine, theirs) = two_copies()
  remove_word(edit mine, "soifua")
  rewrite(edit theirs, "Tōfā soifua.", "Tōfā soifua!")
  expect bring_in(edit mine, edit theirs) == 0 and mine.entries.size == 38
}

test "work reaches a book through a third, and then isn't new when it comes itself" {
  var (mine, theirs) = two_copies()
  var third = copy mine
  delete(edit third, "Tōfā soifua.")
  approve(edit third, "ʻO loʻo taumafa le aliʻi.")
  _ = (bring_in(edit theirs, edit third), bring_in(edit mine, edit theirs))
  expect mine.sentences == third.sentences
  expect bring_in(edit mine, edit third) fails :nothing_new
}

test "a link that's left out when its word comes back isn't asked about later" {
  var (mine, theirs) = two_copies()
  remove_word(edit mine, "maota")
  describe(edit mine, "fale", :respectful)
  reword(edit theirs, "maota", "residence")
  expect bring_in(edit mine, edit theirs, picks: :theirs) == 1 and mine.pairs.size == 4
  add_word(edit theirs, "moa", "chicken")
  expect bring_in(edit mine, edit theirs) == 0 and mine.pairs.size == 4
}

test "a link whose words were each removed in one book, and kept, comes back from a third" {
  var (mine, theirs) = two_copies()
  var third = copy mine
  remove_word(edit mine, "maota")
  reword(edit mine, "fale", "home")
  remove_word(edit theirs, "fale")
  reword(edit theirs, "maota", "residence")
  file = download(edit theirs)
  picks = Set.of([Clash { item: :word(entry_id(theirs, "maota")), detail: :presence }])
  mine = combined(mine, Incoming { file, versions: (new_version(), new_version()), picks }).after
  expect mine.entries.size == 39 and mine.pairs.size == 4

  add_word(edit third, "moa", "chicken")
  expect bring_in(edit mine, edit third) == 0 and mine.pairs.size == 5
}

test "a word's lesson stays settled, even if removals and Undo hid that it was moved" {
  var (mine, theirs) = two_copies()
  make(edit theirs, :remove_lesson(theirs.lessons[2].id))
  move_word(edit theirs, "moe", 3)
  earlier = copy theirs
  make(edit theirs, :remove_lesson(theirs.lessons[2].id))
  theirs = undone(download(edit theirs), earlier)
  move_word(edit mine, "inu", 3)
  _ = bring_in(edit mine, edit theirs)
  expect bring_in(edit theirs, edit mine) == 0 and theirs.entries == mine.entries
}

test "a phrase from the copy is among the reasons of a sentence that a correction had sent back" {
  var (mine, theirs) = two_copies()
  add_sentence(edit mine, "Tālofa, Sina le teine.")
  approve(edit mine, "Tālofa, Sina le teine.")
  correct(edit mine, "Sina", "Sīna")
  add_word(edit theirs, "le teine", "Miss")
  _ = bring_in(edit mine, edit theirs)
  expect mine.sentences[sentence_id(mine, "Tālofa, Sīna le teine.")].reasons()
    == [:respelled("Sina", "Sīna"), :relinked("le teine")]
}

test "two edits that were approved apart are among the reasons, though a move came after them" {
  var (mine, theirs) = two_copies()
  rewrite(edit mine, "Tōfā soifua.", "Tōfā soifua.", "Farewell.")
  approve(edit mine, "Tōfā soifua.")
  move_word(edit mine, "soifua", 2)
  rewrite(edit theirs, "Tōfā soifua.", "Tōfā soifua!")
  approve(edit theirs, "Tōfā soifua!")
  move_word(edit theirs, "soifua", 2)
  _ = bring_in(edit mine, edit theirs)
  expect mine.sentences[sentence_id(mine, "Tōfā soifua!")].reasons() == [
    :moved("soifua", "Family"),
    :edited("Tōfā soifua.", "Farewell."),
    :edited("Tōfā soifua!", "Goodbye."),
  ]
}

test "a phrase that the copy spelled by a correction joins no words, and doesn't clash" {
  var (mine, theirs) = two_copies()
  add_word(edit theirs, "tofa soifua", "farewell", 1)
  correct(edit theirs, "tofa soifua", "tōfā soifua")
  expect bring_in(edit mine, edit theirs) == 0 and mine.sentences == theirs.sentences
}

test "a comment that gave way in a clash still keeps its sentence from a line, if nobody answered it" {
  var (mine, theirs) = two_copies()
  var third = copy mine
  ask(edit theirs, "Tōfā soifua.", "Too formal.")
  _ = bring_in(edit mine, edit theirs)
  ask(edit third, "Tōfā soifua.", "Too short.", "Sione")
  expect bring_in(edit mine, edit third) == 1

  approve(edit theirs, "Tōfā soifua.")
  move_word(edit theirs, "soifua", 2)
  _ = bring_in(edit mine, edit theirs)
  expect mine.sentences[sentence_id(mine, "Tōfā soifua.")].comments().map(each => each.text)
    == ["Too short."]
}

test "a comment that both sides have stays, though the side that ended its request loses a clash" {
  var (mine, theirs) = two_copies()
  ask(edit theirs, "Tōfā soifua.", "Too formal.")
  _ = bring_in(edit mine, edit theirs)
  for english in ["Bye.", "Goodbye."] {
    rewrite(edit theirs, "Tōfā soifua.", "Tōfā soifua.", english)
  }

  move_word(edit theirs, "soifua", 3)
  move_word(edit mine, "soifua", 2)
  expect bring_in(edit mine, edit theirs) == 1
  expect mine.sentences[sentence_id(mine, "Tōfā soifua.")].comments().size == 1
}
