import ../book { Book }
import ../helpers { sentence_id }
import ../sample
import ./lessons { combine_lessons }
import ./notes { Notes }
import ./reach { Reach }
import ./side { Side }
import ./words { combine_words }
import ./work {
  add_word, choose, correct, lined_up, make, remove_word, reword, rewrite, two_copies,
}

// What becomes of the sample's sentence, its words' meanings, and whether its Samoan clashes.
fn outcome(mine: Book, theirs: Book, text: Str) -> (Text, Text, Bool) {
  (sides, id) = (lined_up(mine, theirs), sentence_id(sample.course(), text))
  var combined = Side {}, notes = Notes {}
  combine_lessons(sides, edit combined, edit notes)
  combine_words(sides, edit combined, edit notes)
  own = Reach(sides.mine, combined.entries).apply(sides.mine.sentences[id].words)
  other = Reach(sides.theirs, combined.entries).apply(sides.theirs.sentences[id].words)
  words = combined_samoan(sides, :sentence(id), own, other, combined.entries, edit notes.clashes)
  meanings = words.map(each => each.entry.map(it => combined.entries[it].meaning) else "?")
  (word.written(words), meanings.join(" | "), notes.clashes.any(each => each.detail == :samoan))
}

fn expect_both_ways(one: Book, other: Book, text: Str, now: Str, meanings: Str) {
  expect outcome(one, other, text) == (now, meanings, false)
  expect outcome(other, one, text) == (now, meanings, false)
}

const cat = "ʻO loʻo moe le pusi."
const food = "E lelei le meaʻai."

test "a correction, a new word and a removal each reach a sentence that the other side edited" {
  var (mine, theirs) = two_copies()
  correct(edit mine, "ʻo loʻo", "o loʻo")
  add_word(edit mine, "pusi", "cat")
  remove_word(edit mine, "le")
  rewrite(edit theirs, cat, "ʻO loʻo ʻai le pusi.")
  expect_both_ways(mine, theirs, cat, "O loʻo ʻai le pusi.", "is …-ing | eat | ? | cat")
}

test "a new phrase is joined in the other side's edit, and a word with two new meanings asks" {
  var (mine, theirs) = two_copies()
  add_word(edit mine, "le vai", "the water")
  add_word(edit mine, "lau", "leaf")
  add_word(edit mine, "lau", "your")
  rewrite(edit theirs, food, "Lau, LE VAI.")
  expect_both_ways(mine, theirs, food, "Lau, LE VAI.", "? | the water")
}

test "a second meaning asks only where its own side made it ask, and the other hasn't answered" {
  var (mine, theirs) = two_copies()
  add_word(edit mine, "le", "an")
  add_word(edit theirs, "pusi", "cat")
  expect_both_ways(mine, theirs, cat, cat, "is …-ing | sleep | ? | cat")

  rewrite(edit theirs, cat, "ʻO loʻo moe le pusi!")
  expect_both_ways(mine, theirs, cat, "ʻO loʻo moe le pusi!", "is …-ing | sleep | the | cat")
}

test "two edits clash, and so do two meanings for one word, however they were given" {
  var (mine, theirs) = two_copies()
  rewrite(edit mine, food, "E lelei le vai.")
  rewrite(edit theirs, food, "E lelei le fale.")
  add_word(edit mine, "pusi", "cat")
  add_word(edit theirs, "pusi", "box")
  choose(edit mine, "ʻUa lava le vai.", 1, "very")
  choose(edit theirs, "ʻUa lava le vai.", 1, "enough")
  expect outcome(mine, theirs, each(food, cat, "ʻUa lava le vai.")).2
}

test "a removed word that's kept has its places back, even if its spelling has two meanings" {
  var (mine, theirs) = two_copies()
  make(edit mine, :describe_entry(helpers.entry_id(mine, "lava", "very"), "truly", :everyday, ""))
  remove_word(edit theirs, "lava", "very")
  expect outcome(mine, theirs, "Tālofa lava, Sina!").1 == "hello | truly | a woman’s name"
}

test "a correction that's left out leaves no capital behind" {
  var (mine, theirs) = two_copies()
  add_word(edit mine, "Tinā", "mother")
  correct(edit theirs, "tina", "Tinā")
  expect outcome(mine, theirs, "ʻO Sina lou tina.").0 == "ʻO Sina lou tina."
}

test "a word that was added and then corrected brings its correction along" {
  var (mine, theirs) = two_copies()
  add_word(edit theirs, "pusi", "cat")
  correct(edit theirs, "pusi", "pusī")
  correct(edit mine, "moe", "mōe")
  expect_both_ways(mine, theirs, cat, "ʻO loʻo mōe le pusī.", "is …-ing | sleep | the | cat")
}

test "a correction doesn't reach a word that the other side has made ask, and doesn't clash" {
  var (mine, theirs) = two_copies()
  add_word(edit mine, "meaʻai", "meal")
  correct(edit theirs, "meaʻai", "mea ʻai")
  expect_both_ways(mine, theirs, food, food, "present tense | good | the | ?")
}

test "two new phrases that overlap in a sentence clash" {
  var (mine, theirs) = two_copies()
  add_word(edit mine, "lelei le", "good is the")
  add_word(edit theirs, "le meaʻai", "the food")
  expect outcome(mine, theirs, food) == (food, "present tense | good is the | food", true)
}
