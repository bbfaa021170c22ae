// A sentence is kept as a list of the words in it, so that each can be linked to its own entry.
import unicode
import ./entry { EntryId }

// One occurrence of a word or a phrase, with the punctuation and spaces around it. It has no entry
// while it's missing from the word list, or while nobody has said which meaning it has.
pub data Word { before: Text = "", text: Text, after: Text = "", entry: EntryId? = none }

// The text that these words were cut from.
pub fn written(words: [Word]) -> Text {
  words.map(word => "{word.before}{word.text}{word.after}").join("")
}

// Cuts a text into single words, with no links. Numerals and hyphens count as punctuation.
pub fn split(text: Str) -> List<Word> {
  tested claim result.is_empty() or written(result) == text

  var words = List<Word>(), gap = ""
  for run in text.char_list().chunks_by(is_letter) {
    if is_letter(run[0]) {
      (closing, opening) = if words.is_empty() { ("", gap) } else { divide_gap(gap) }
      if edit words.last() is some(previous) { previous.after = closing }
      words.push(Word { before: opening, text: Text.from_chars(run) })
      gap = ""
    } else {
      gap = Text.from_chars(run)
    }
  }

  if edit words.last() is some(last) { last.after = gap }
  words
}

fn is_letter(letter: Char) -> Bool {
  unicode.is_word_char(letter) and not unicode.is_digit(letter)
}

// What follows a gap's last space, such as an opening quotation mark, belongs to the next word.
fn divide_gap(gap: Str) -> (Text, Text) {
  (closing, some(opening)) = gap.cut_last(' ') else return (gap, "")
  ("{closing} ", opening)
}

// Several words as one, with no link. The punctuation between them becomes part of its text.
pub fn joined(words: [Word]) -> Word {
  require words.size > 0
  claim result.entry is none

  var whole = Word { ..words[0], entry: none }
  for word in words[1..] {
    whole.text.add("{whole.after}{word.before}{word.text}")
    whole.after = word.after
  }

  whole
}

// The single words of a phrase, with no links.
pub fn Word.parts(self) -> List<Word> { split("{@before}{@text}{@after}") }

pub fn Word.is_phrase(self) -> Bool { split(@text).size > 1 }

test "punctuation stays with the word that it touches" {
  expect split("“Tālofa,” ʻo le 2 (fale)!") == [
    Word { before: "“", text: "Tālofa", after: ",” " },
    Word { text: "ʻo", after: " " },
    Word { text: "le", after: " 2 " },
    Word { before: "(", text: "fale", after: ")!" },
  ]
}

test "a text with no letters has no words" { expect split(each("", " ", "12?!")).is_empty() }

test "a phrase is joined and parted without losing anything" {
  words = split("(Manuia, faʻafetai).")
  expect joined(words) == Word { before: "(", text: "Manuia, faʻafetai", after: ")." }
  expect joined(words).parts() == words
}
