// How Samoan spellings are written down and compared. A long vowel (ā) and a glottal stop (ʻ) each
// tell words apart, so only `loose`, which is for searching, may overlook them.
import text_search
import unicode

pub const glottal_stop: Char = 'ʻ'

// What a spelling is looked up by. Two spellings are the same if they have the same key.
pub type Key = List<Char>

// Only capitals are overlooked, since any word may begin a sentence.
pub fn key(spelling: Str) -> Key { spelling.char_list().map(small) }

pub fn same(a: Str, b: Str) -> Bool { key(a) == key(b) }

// Spellings that count as the same have their long vowels and glottal stops in the same places.
pub proof fn marks_tell_words_apart(a: Str, b: Str) {
  spec (first, second) = (a.char_list(), b.char_list())
  claim if same(a, b) { first.size == second.size }
  claim if same(a, b) {
    every at in 0..first.size {
      is_long_vowel(first[at]) == is_long_vowel(second[at])
        and (first[at] == glottal_stop) == (second[at] == glottal_stop)
    }
  }
}

fn is_long_vowel(letter: Char) -> Bool {
  letter is 'ā' | 'ē' | 'ī' | 'ō' | 'ū' | 'Ā' | 'Ē' | 'Ī' | 'Ō' | 'Ū'
}

fn is_vowel(letter: Char) -> Bool {
  is_long_vowel(letter) or small(letter) is 'a' | 'e' | 'i' | 'o' | 'u'
}

fn small(letter: Char) -> Char {
  match letter {
    'Ā' => 'ā'
    'Ē' => 'ē'
    'Ī' => 'ī'
    'Ō' => 'ō'
    'Ū' => 'ū'
    else => letter.lower_ascii()
  }
}

// What a search compares: a text without its capitals, long-vowel marks and glottal stops.
pub fn loose(text: Str) -> Text {
  var bare = ""
  for letter in text.chars {
    if letter != glottal_stop and not is_apostrophe(letter) { bare.push_char(letter) }
  }

  unicode.words(text_search.fold(bare)).map(word => "{word}").join(" ")
}

// Writes what someone typed in the book's own way, with one character for each long vowel, one
// sign for the glottal stop, and single spaces.
pub fn tidy(typed: Str) -> Text {
  spaced = unicode.words(unicode.nfc(without_invisibles(typed))).map(word => "{word}").join(" ")
  letters = spaced.char_list()
  var tidied = ""
  for at, letter in letters {
    tidied.push_char(if stands_for_glottal_stop(letters, at) { glottal_stop } else { letter })
  }

  tidied
}

fn without_invisibles(text: Str) -> Text {
  var visible = ""
  for letter in text.chars {
    if not unicode.is_default_ignorable(letter) { visible.push_char(letter) }
  }

  visible
}

fn is_apostrophe(sign: Char) -> Bool { sign is '\'' | '‘' | '’' | 'ʼ' | 'ʽ' | '`' | '´' }

// Keyboards have no glottal stop, so people type an apostrophe. One that's neither before a vowel
// nor inside a word is a quotation mark.
fn stands_for_glottal_stop(letters: [Char], at: Size) -> Bool {
  if not is_apostrophe(letters[at]) { return false }
  next = letters.get(at + 1) else return false
  is_vowel(next) or (at > 0 and unicode.is_letter(letters[at - 1]) and unicode.is_letter(next))
}

// How a word that's `written` in a sentence is written once its entry goes from `was` to `now`. It
// keeps its own capitals, word by word, and gains any that the correction adds.
pub fn corrected(written: Str, was: Str, now: Str) -> Text {
  claim same(result, now)

  (models, earlier) = (unicode.words(written), unicode.words(was))
  var words = List<Text>()
  for at, word in unicode.words(now) {
    plain = if has_capital(earlier.get(at) else "") { unicode.lower(word) } else { "{word}" }
    words.push(with_capitals_of(models.get(at) else "", plain))
  }

  styled = words.join(" ")

  // A letter from another alphabet may have a capital that `key` doesn't know.
  if same(styled, now) { styled } else { now }
}

fn has_capital(word: Str) -> Bool { word.char_list().any(unicode.is_upper) }

fn with_capitals_of(model: Str, word: Str) -> Text {
  letters = model.char_list().filter(letter => letter != glottal_stop)
  if letters.size > 1 and letters.all(unicode.is_upper) { return unicode.upper(word) }
  if has_capital(model) { capitalized(word) } else { word }
}

// A glottal stop has no capital, so the vowel after it takes one, as in ʻO.
fn capitalized(word: Str) -> Text {
  var written = "", is_done = false
  for letter in word.chars {
    written.push_char(if is_done { letter } else { unicode.upper_char(letter) })
    if letter != glottal_stop { is_done = true }
  }

  written
}
