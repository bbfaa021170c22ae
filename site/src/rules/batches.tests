import ./combining/work { add_sentence, add_word, approve, ask, bring_in, choose, correct, lesson }
import ./combining/work { download, make, move_word, remove_word, rewrite, two_copies }
import ./helpers { approve_all, entry_id, sentence_id, teach, write }
import ./sample

fn lines(book: Book) -> List<Text> {
  batches(book).map(batch => {
    Cause { word, was, is_moved } = batch.cause
    name = "{book.entries[word].spelling} ({book.entries[word].meaning})"
    from = was.map(it => " from {it}") else ""
    "{name}{from}{if is_moved { " moved" } else { "" }}: {batch.sentences.size}"
  })
}

const greeting = "Tālofa lava, Sīna!"

test "the largest comes first, and ties are in the word list's order, which overlooks marks" {
  var book = Book()
  ids = ["vai", "ʻele", "fale", "āi", "tasi"].map(each => teach(edit book, each, "a word"))
  for text in [
    "Tasi.", "Vai.", "Vai!", "Vai vai?", "Fale.", "Fale!", "ʻEle.", "ʻEle!", "Āi.", "Āi!",
  ] {
    _ = write(edit book, text)
  }

  approve_all(edit book)
  expect lines(book).is_empty() and lines(Book()).is_empty()
  first = book.add_lesson("One")
  for id in ids { book.move_entry(id, first) }
  expect lines(book) == [
    "vai (a word) moved: 3",
    "āi (a word) moved: 2",
    "ʻele (a word) moved: 2",
    "fale (a word) moved: 2",
  ]
}

type Trouble = english | samoan | meaning | removal | phrase | request | other_word

test "a sentence that has anything else to judge is left out, whichever came first" {
  var book = sample.course()
  (trouble, is_earlier) = (each(Trouble.all), each(false, true))
  if not is_earlier { correct(edit book, "Sina", "Sīna") }
  text = if is_earlier { "Tālofa lava, Sina!" } else { greeting }
  match trouble {
    :english => rewrite(edit book, text, text, "Hi, Sina!")
    :samoan => rewrite(edit book, text, text.replace("!", "."))
    :meaning => choose(edit book, text, 1, "enough")
    :removal => remove_word(edit book, "tālofa")
    :phrase => add_word(edit book, "tālofa lava", "greetings")
    :request => ask(edit book, text, "Too short.")
    :other_word => move_word(edit book, "tālofa", 2)
  }

  if is_earlier { correct(edit book, "Sina", "Sīna") }
  expect lines(book) == ["Sīna (a woman’s name) from Sina: 2"]
  expect batches(book)[0].sentences.map(each => each.text())
    == ["ʻO Sīna loʻu igoa.", "ʻO Sīna lou tina."]
}

test "a sentence that was never approved is left out" {
  var book = sample.course()
  add_sentence(edit book, "Tālofa, Sina.")
  correct(edit book, "Sina", "Sīna")
  expect lines(book) == ["Sīna (a woman’s name) from Sina: 3"]
}

test "a word that's changed again has one line, from the spelling that was approved" {
  var book = sample.course()
  correct(edit book, "Sina", "Siina")
  move_word(edit book, "Siina", 2)
  correct(edit book, "Siina", "Sīna")
  move_word(edit book, "Sīna", 3)
  expect lines(book) == ["Sīna (a woman’s name) from Sina moved: 3"]

  approve(edit book, greeting)
  correct(edit book, "Sīna", "Sinā")
  expect lines(book) == ["Sinā (a woman’s name) from Sina moved: 2"]
}

test "a correction that's put back by hand still has a line" {
  var book = sample.course()
  correct(edit book, "Sina", "Sīna")
  correct(edit book, "Sīna", "Sina")
  expect lines(book) == ["Sina (a woman’s name) from Sīna: 3"]
}

test "a new capital has one line, whether or not it changes a sentence's text" {
  var book = Book()
  name = teach(edit book, "sina", "a name")
  _ = (write(edit book, "Sina."), write(edit book, "sina."))
  approve_all(edit book)
  book.respell(name, "Sina")
  expect lines(book) == ["Sina (a name) from sina: 2"]
}

test "a line outlasts its lesson's title and its word's meaning, and a removed lesson has lines" {
  var book = sample.course()
  move_word(edit book, "i", 2)
  make(edit book, :rename_lesson(book.lessons[1].id, "Kin"))
  make(edit book, :describe_entry(entry_id(book, "i"), "at", :everyday, ""))
  expect lines(book) == ["i (at) moved: 2"]

  book = sample.course()
  make(edit book, :add_lesson("Names"))
  move_word(edit book, "Sina", 5)
  make(edit book, :remove_lesson(book.lessons[4].id))
  expect lines(book) == ["Sina (a woman’s name) moved: 3"]
}

// Each of its two meanings has two sentences of its own, and a fifth has both.
fn two_meanings(spelled: Str) -> (Book, EntryId, EntryId) {
  var book = Book()
  (boy, father) = (teach(edit book, "tama", "boy"), teach(edit book, spelled, "father"))
  for at, meanings in [[boy].list(), [boy], [father], [father], [boy, father]] {
    id = write(edit book, "{meanings.map(it => book.entries[it].spelling).join(" ")} {at}.")
    for place, meaning in meanings { book.choose_meaning(id, place, meaning) }
  }

  approve_all(edit book)
  (book, boy, father)
}

test "each meaning of a spelling has its own line" {
  var (book, boy, father) = two_meanings("tama")
  family = book.add_lesson("Family")
  is_moved = each(false, true)
  if is_moved { book.move_entry(father, family) } else { book.respell(father, "tamā") }
  expect lines(book)
    == [if is_moved { "tama (father) moved: 3" } else { "tamā (father) from tama: 3" }]

  book.move_entry(boy, family)
  expect lines(book) == [
    "tama (boy) moved: 2",
    if is_moved { "tama (father) moved: 2" } else { "tamā (father) from tama: 2" },
  ]
}

test "a sentence is left out if its reasons could be about either of two meanings" {
  var (book, _, father) = two_meanings("tamā")
  book.respell(father, "tama")
  expect lines(book) == ["tama (father) from tamā: 2"]
}

test "a correction that a speaker's approvals didn't see has a line once they come back" {
  var (mine, theirs) = two_copies()
  correct(edit mine, "Sina", "Siina")
  _ = bring_in(edit theirs, edit mine)
  make(edit theirs, :approve_batch(batches(theirs)[0].sentences, "Mele"))
  correct(edit mine, "Siina", "Sīna")
  _ = bring_in(edit mine, edit theirs)
  expect lines(mine) == ["Sīna (a woman’s name) from Siina: 3"]
}

// Both copies have two new sentences with "teine", and the copy's speaker has approved them.
fn out_for_review() -> (Book, Book) {
  var mine = sample.course()
  for text in ["Le teine.", "Le teine!"] { add_sentence(edit mine, text) }
  var theirs = download(edit mine)
  for text in ["Le teine.", "Le teine!"] { approve(edit theirs, text) }
  (mine, theirs)
}

type Aside = comment | english | other_word | capital

test "an approval that crosses with a correction doesn't answer what its speaker never saw" {
  var (mine, theirs) = out_for_review()
  aside = each(Aside.all)
  if aside == :comment { ask(edit mine, "Le teine!", "Too loud.", "Sione") }
  if aside == :capital { rewrite(edit mine, "Le teine!", "Le Teine!") }
  correct(edit mine, "teine", "tēine")
  if aside == :english {
    for english in ["Girl!", "English."] { rewrite(edit mine, "Le tēine!", "Le tēine!", english) }
  }

  if aside == :other_word {
    for number in [1, 2] { move_word(edit mine, "le", number) }
  }

  _ = bring_in(edit mine, edit theirs)
  expect sole_cause(
    mine,
    mine.sentences[sentence_id(mine, if aside == :capital { "Le Tēine!" } else { "Le tēine!" })],
  ) is none
  expect aside == :other_word or lines(mine) == ["tēine (girl) from teine: 2"]
}

test "crossing approvals still have their line if the word changes again on either side" {
  var (mine, theirs) = out_for_review()
  correct(edit mine, "teine", "tēine")
  if each(false, true) { _ = bring_in(edit theirs, edit mine) }
  if each(false, true) {
    move_word(edit mine, "tēine", 1)
  } else {
    make(edit theirs, :move_entry(entry_id(mine, "tēine"), lesson(theirs, 1)))
  }

  _ = (bring_in(edit mine, edit theirs), bring_in(edit theirs, edit mine))
  for book in [mine, theirs] { expect lines(book) == ["tēine (girl) from teine moved: 3"] }
}

test "a speaker's own correction and press leave just the word that was changed meanwhile" {
  var (mine, theirs) = two_copies()
  correct(edit theirs, "Sina", "Sīna")
  make(edit theirs, :approve_batch(batches(theirs)[0].sentences, "Mele"))
  correct(edit mine, "ʻo", "o")
  _ = bring_in(edit mine, edit theirs)
  expect lines(mine) == ["o (noun marker) from ʻo: 4"]
}

test "a request that a crossing approval has answered keeps no sentence out of the line" {
  var (mine, theirs) = two_copies()
  approve(edit theirs, "ʻO loʻu tina lenei.")
  correct(edit mine, "tina", "tinā")
  _ = bring_in(edit mine, edit theirs)
  expect lines(mine) == ["tinā (mother) from tina: 2"]
}

test "a word that one side moved and the other corrected has one line in both books" {
  var (mine, theirs) = two_copies()
  move_word(edit mine, "Sina", 2)
  correct(edit theirs, "Sina", "Sīna")
  _ = (bring_in(edit mine, edit theirs), bring_in(edit theirs, edit mine))
  for book in [mine, theirs] {
    expect lines(book) == ["Sīna (a woman’s name) from Sina moved: 3"]
  }
}

test "a batch is approved under a name, and nothing else changes" {
  var book = sample.course()
  move_word(edit book, "i", 2)
  correct(edit book, "Sina", "Sīna")
  (seen, before) = (batches(book)[0].sentences, copy book)
  expect book.approve_batch(seen, " ") fails :no_speaker
  book.approve_batch(seen, " Mele ")
  expect lines(book) == ["i (in) moved: 2"]

  var singly = before
  for sentence in seen { singly.approve(sentence, "Mele") }
  expect seen.size == 3 and book == singly
}

test "none of a batch is approved if its last sentence is no longer as it was seen" {
  var book = sample.course()
  correct(edit book, "Sina", "Sīna")
  (seen, last) = (batches(book)[0].sentences, "ʻO Sīna lou tina.")
  match each(0..4) {
    0 => approve(edit book, last, "Sione")
    1 => ask(edit book, last, "It’s tinā.")
    2 => move_word(edit book, "lou", 1)
    else => book.remove_sentence(seen[2].id)
  }

  before = copy book
  expect book.approve_batch(seen, "Mele") fails :changed_meanwhile
  expect book == before
}

type Pick = Int where 0 <= it <= 2

type Step =
  | correct(word: Pick, letter: Pick)
  | move(word: Pick, lesson: Pick)
  | approve(sentence: Pick, which: Bool)
  | translate(sentence: Pick, which: Bool)
  | press(line: Pick)

// What has happened to a sentence since it was approved, noted as it happens.
data Since { is_edited: Bool = false, words: Set<EntryId> = Set() }

test "a sentence is in a line just when one word's changes are all since it was approved" (
  steps: [Step; 12],
) {
  var book = Book()
  lessons = ["A", "B"].map(title => book.add_lesson(title))
  stems = ["fa", "le", "mo"]
  words = stems.map(stem => teach(edit book, stem, "a word"))
  ids = ["Fa.", "Fa fa.", "Fa le.", "Le.", "Le mo.", "Mo le fa."].map(
    text => write(edit book, text)
  )
  approve_all(edit book)
  var model = Map.of(ids, id => (id, Since {}))
  for step in steps {
    before = copy book
    match step {
      :correct(at, letter) => book.respell(words[at], stems[at] + ["", "a", "ā"][letter])
      :move(at, to) => book.move_entry(words[at], lessons.get(to))
      :approve(at, which) => book.approve(before.sentences[ids[at * 2 + Int(which)]], "Mele")
      :translate(at, which) => {
        was = before.sentences[ids[at * 2 + Int(which)]]
        book.edit_sentence(was.id, was.text(), "{was.translation}!")
        model[was.id].is_edited = true
      }
      :press(at) => if batches(before).get(at) is some(batch) {
        book.approve_batch(batch.sentences, "Mele")
        expect lists.unapproved(before).size - lists.unapproved(book).size == batch.sentences.size
      }
    }

    for id, now in book.sentences {
      if now.is_approved() { model[id] = Since {} }
      for word in words {
        if now.uses(word) and book.entries[word] != before.entries[word] {
          model[id].words.add(word)
        }
      }

      since = model[id]
      expect sole_cause(book, now)?.word
        == if since.words.size == 1 and not since.is_edited { since.words.keys()[0] } else { none }
    }
  }
}

test "an earlier correction of that spelling, which the speaker saw, isn't taken for the one she missed" {
  var mine = sample.course()
  correct(edit mine, "Sina", "Sīna")
  rewrite(edit mine, greeting, greeting, "Hi, Sina!")
  correct(edit mine, "Sīna", "Sina")
  var theirs = download(edit mine)
  for each in theirs.sentences.values() {
    if each.uses(entry_id(mine, "Sina")) { approve(edit theirs, each.text()) }
  }

  correct(edit mine, "Sina", "Siina")
  _ = bring_in(edit mine, edit theirs)
  expect lines(mine) == ["Siina (a woman’s name) from Sina: 3"]
}
