// A sentence is kept as a list of the words in it, so that each can be linked to its own entry.
import unicode
import ./entry { EntryId }
import ./letters
import ./spelling

// One occurrence of a word or a phrase, with the punctuation and spaces around it. It has no entry
// while it's missing from the word list, or while nobody has said which meaning it has.
pub data Word { before: Text = "", text: Text, after: Text = "", entry: EntryId? = none }

// Every letter and sign of these words, in order.
pub spec fn in_full(words: [Word]) -> [u8] {
  words.flat_map(word => "{word.before}{word.text}{word.after}")
}

// The text that these words were cut from.
pub fn written(words: [Word]) -> Text {
  claim result == in_full(words)

  var text = ""
  for word in words { text.add("{word.before}{word.text}{word.after}") }

  text
}

pub proof fn links_keep_text(a: [Word], b: [Word]) {
  require a.size == b.size and every at, word in a { word == Word { ..b[at], entry: word.entry } }
  claim in_full(a) == in_full(b)
}

// Cuts a text into single words, with no links. Numerals and hyphens count as punctuation.
pub fn split(text: Str) -> List<Word> {
  claim result.is_empty() or in_full(result) == text
  claim result.is_empty() == not text.char_list().any(is_letter)
  claim every word in result { word.entry is none }
  claim are_runs(result, text.char_list().chunks_by(is_letter))

  var words = List<Word>(), gap = ""
  runs = text.char_list().chunks_by(is_letter)
  proof letters.encodes(text, text.char_list())
  for at, run in runs {
    spec done = runs[..at].flat_map(each => each)

    invariant in_full(words) + gap == letters.encoded(done)
    invariant words.is_empty() == not done.any(is_letter)
    invariant every word in words { word.entry is none }

    piece = Text.from_chars(run)
    proof letters.encodes(piece, run)
    if is_letter(run[0]) {
      (closing, opening) = if words.is_empty() { ("", gap) } else { divide_gap(gap) }
      close_last(edit words, closing)
      words.push(Word { before: opening, text: piece })
      gap = ""
    } else {
      gap.add(piece)
    }
  }

  close_last(edit words, gap)
  words
}

// Each word is one whole run of letters, and each such run is a word.
spec fn are_runs(words: [Word], runs: [[Char]]) -> Bool {
  spelled = runs.filter(run => run.size > 0 and is_letter(run[0]))
  words.size == spelled.size
    and every at, word in words { word.text == letters.encoded(spelled[at]) }
}

fn close_last(edit words: List<Word>, signs: Str) {
  claim words.size == old words.size
  claim every at, word in words { word == Word { ..(old words)[at], after: word.after } }
  claim in_full(words) == if words.is_empty() { "" } else { in_full(old words) + signs }

  if edit words.last() is some(last) { last.after.add(signs) }
}

fn is_letter(letter: Char) -> Bool {
  unicode.is_word_char(letter) and not unicode.is_digit(letter)
}

const are_marks_letters = "āēīōūĀĒĪŌŪʻ".char_list().all(is_letter)

// So a word is never cut at a long vowel, or parted from its glottal stop.
pub proof fn marks_are_letters() { claim are_marks_letters }

// What follows a gap's last space, such as an opening quotation mark, belongs to the next word.
fn divide_gap(gap: Str) -> (Text, Text) {
  claim "{result.0}{result.1}" == gap

  (closing, some(opening)) = gap.cut_last(' ') else return (gap, "")
  ("{closing} ", opening)
}

// Several words as one, with no link. The punctuation between them becomes part of its text.
pub fn joined(words: [Word]) -> Word {
  require words.size > 0
  claim result.entry is none
  claim is_joined(result, words) and in_full([result]) == in_full(words)
  claim if words.size == 1 { result.text == words[0].text }

  var whole = Word { ..words[0], entry: none }
  for at, word in words[1..] {
    invariant whole.entry is none and is_joined(whole, words[..at + 1])

    whole.text.add("{whole.after}{word.before}{word.text}")
    whole.after = word.after
  }

  whole
}

pub spec fn is_joined(whole: Word, words: [Word]) -> Bool {
  words.size > 0
    and whole.before == words[0].before
    and whole.text == inner_text(words)
    and whole.after == words[words.size - 1].after
}

// The text of these words, from the first letter to the last.
pub spec fn inner_text(words: [Word]) -> [u8] {
  last = words.last() else return ""
  if words.size == 1 { return last.text }
  inner_text(words[..words.size - 1]) + "{words[words.size - 2].after}{last.before}{last.text}"
}

pub proof fn joining_keeps_text(whole: Word, words: [Word]) {
  require is_joined(whole, words)
  claim in_full([whole]) == in_full(words)

  around_inner_text(words)
}

proof fn around_inner_text(words: [Word]) {
  require words.size > 0
  claim in_full(words) == words[0].before + inner_text(words) + words[words.size - 1].after

  if words.size > 1 { around_inner_text(words[..words.size - 1]) }
}

// The single words of a phrase, with no links.
pub fn Word.parts(self) -> List<Word> {
  claim if @is_phrase() { in_full(result) == in_full([self]) }

  split("{@before}{@text}{@after}")
}

// An entry's spelling, before and after it was corrected.
pub data Correction { was: Text, now: Text }

// This word, which is linked to the entry that was corrected, as it's now written.
pub fn Word.corrected(self, correction: Correction) -> Word {
  Word { ..self, text: spelling.corrected(@text, was: correction.was, now: correction.now) }
}

pub fn Word.is_phrase(self) -> Bool { is_several_words(@text) }

pub fn is_several_words(text: Str) -> Bool { split(text).size > 1 }

// Whether `part` is in `text` as whole words, capitals aside. It may be all of it.
pub fn has_words(text: Str, part: Str) -> Bool {
  claim result == stands_in(part, text)

  (all, wanted) = (spelling.key(text), spelling.key(part))
  for start in 0..=all.size - wanted.size {
    end = start + wanted.size
    is_cut = (start > 0 and is_letter(all[start - 1])) or (end < all.size and is_letter(all[end]))
    if not is_cut and all[start..end] == wanted {
      prove stands_between(all[..start], wanted, all[end..], all)
      return true
    }
  }

  false
}

// Whether `text` is `part` with anything around it, so long as no letter touches it.
pub spec fn stands_in(part: Str, text: Str) -> Bool {
  any before: List<Char> {
    any after: List<Char> {
      stands_between(before, spelling.key(part), after, spelling.key(text))
    }
  }
}

spec fn stands_between(before: [Char], part: [Char], after: [Char], whole: [Char]) -> Bool {
  whole == before + part + after
    and not (before.last() is some(last) and is_letter(last))
    and not (after.first() is some(first) and is_letter(first))
}

test "punctuation stays with the word that it touches" {
  expect split("“Tālofa,” ʻo le 2 (fale)!") == [
    Word { before: "“", text: "Tālofa", after: ",” " },
    Word { text: "ʻo", after: " " },
    Word { text: "le", after: " 2 " },
    Word { before: "(", text: "fale", after: ")!" },
  ]
}

test "a text with no letters has no words" { expect split(each("", " ", "12?!")).is_empty() }

test "a phrase is joined and parted without losing anything" {
  words = split("(Manuia, faʻafetai).")
  expect joined(words) == Word { before: "(", text: "Manuia, faʻafetai", after: ")." }
  expect joined(words).parts() == words
}

test "punctuation ends a word that's looked for, and has to match between words" {
  expect has_words("faʻa-Sāmoa", "sāmoa") and has_words("manuia, faʻafetai lava", "Manuia")
  expect not has_words("manuia, faʻafetai lava", "manuia faʻafetai")
}
