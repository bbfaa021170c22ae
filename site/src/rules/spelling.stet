// How Samoan spellings are written down and compared. A long vowel (ā) and a glottal stop (ʻ) each
// tell words apart, so only `loose`, which is for searching, may overlook them.
import diff
import text_search
import unicode
import ./letters { code_points, encoded }

pub const glottal_stop: Char = 'ʻ'
const macron: Char = '\u{304}'  // Some keyboards type a long vowel as a short one and then this.

// What a spelling is looked up by. Two spellings are the same if they have the same key.
pub type Key = List<Char>

// Only capitals are overlooked, since any word may begin a sentence.
pub fn key(spelling: Str) -> Key {
  claim code_points(result) == uncapitalized(spelling)

  spelling.char_list().map(small)
}

pub fn same(a: Str, b: Str) -> Bool {
  claim result == (uncapitalized(a) == uncapitalized(b))

  key(a) == key(b)
}

// A text's code points, with a small letter for each of A to Z and Ā, Ē, Ī, Ō and Ū.
pub spec fn uncapitalized(text: [u8]) -> [Int] {
  opaque

  utf8_chars(text).map(point => match point {
    0x41..=0x5a => point + 32
    0x100 | 0x112 | 0x12a | 0x14c | 0x16a => point + 1
    else => point
  })
}

// Spellings that count as the same have their long vowels and glottal stops in the same places.
pub proof fn marks_tell_words_apart(a: Str, b: Str) {
  spec (first, second) = (a.char_list(), b.char_list())
  claim if same(a, b) { first.size == second.size }
  claim if same(a, b) {
    every at in 0..first.size {
      is_long_vowel(first[at]) == is_long_vowel(second[at])
        and (first[at] == glottal_stop) == (second[at] == glottal_stop)
    }
  }
}

fn is_long_vowel(letter: Char) -> Bool {
  letter is 'ā' | 'ē' | 'ī' | 'ō' | 'ū' | 'Ā' | 'Ē' | 'Ī' | 'Ō' | 'Ū'
}

fn is_vowel(letter: Char) -> Bool {
  is_long_vowel(letter) or small(letter) is 'a' | 'e' | 'i' | 'o' | 'u'
}

fn small(letter: Char) -> Char {
  match letter {
    'Ā' => 'ā'
    'Ē' => 'ē'
    'Ī' => 'ī'
    'Ō' => 'ō'
    'Ū' => 'ū'
    else => letter.lower_ascii()
  }
}

// What look-alikes have in common: a text without its capitals, long-vowel marks and glottal stops.
pub fn loose(text: Str) -> Text { folded(without_marks(text)) }

// This takes off other languages' accents too.
fn folded(text: Str) -> Text {
  unicode.words(text_search.fold(text)).map(word => "{word}").join(" ")
}

fn without_marks(text: Str) -> Text {
  claim result == encoded(unmarked(text))

  var bare = ""
  typed = text.char_list()
  for at, letter in typed {
    invariant bare == encoded(typed[..at].flat_map(bare_letter))

    if letter != glottal_stop and letter != macron and not is_apostrophe(letter) {
      bare.push_char(short(small(letter)))
    }
  }

  bare
}

fn short(letter: Char) -> Char {
  match letter {
    'ā' => 'a'
    'ē' => 'e'
    'ī' => 'i'
    'ō' => 'o'
    'ū' => 'u'
    else => letter
  }
}

// Two texts are look-alikes if this is the same for both, as it is for tama, Tamā and taʻma.
pub spec fn unmarked(text: Str) -> [Char] { text.char_list().flat_map(bare_letter) }

spec fn bare_letter(letter: Char) -> List<Char> {
  match letter {
    'ā' | 'Ā' => ['a']
    'ē' | 'Ē' => ['e']
    'ī' | 'Ī' => ['i']
    'ō' | 'Ō' => ['o']
    'ū' | 'Ū' => ['u']
    'ʻ' | '\u{304}' => []
    else => if is_apostrophe(letter) { [] } else { [letter.lower_ascii()] }
  }
}

pub proof fn marks_are_overlooked(a: Str, b: Str) {
  claim if unmarked(a) == unmarked(b) { loose(a) == loose(b) }
}

// Writes what someone typed in the book's own way, with one character for each long vowel, one
// sign for the glottal stop, and single spaces.
pub fn tidy(typed: Str) -> Text {
  claim is_tidied(single_spaced(composed(typed)), result.char_list())

  // So no letter or mark is lost, added or moved.
  claim signs(result.char_list()) == signs(composed(typed))

  spaced = single_spaced(composed(typed))
  tidied = List.filled_by(spaced.size, at => if stands_for_glottal_stop(spaced, at) {
    glottal_stop
  } else {
    spaced[at]
  })

  proof same_signs(spaced, tidied)
  Text.from_chars(tidied)
}

// Only an apostrophe changes, and only to a glottal stop, as it always does before a vowel.
spec fn is_tidied(typed: [Char], tidied: [Char]) -> Bool {
  tidied.size == typed.size and every at, letter in typed {
    if not is_apostrophe(letter) {
      tidied[at] == letter
    } else {
      tidied[at] == glottal_stop
        or (tidied[at] == letter and not (typed.get(at + 1) is some(next) and is_vowel(next)))
    }
  }
}

// All but the spaces, with no difference between an apostrophe and a glottal stop.
spec fn signs(text: [Char]) -> [Char] {
  text
    .filter(sign => not sign.is_space())
    .map(sign => if is_apostrophe(sign) { glottal_stop } else { sign })
}

proof fn same_signs(typed: [Char], tidied: [Char]) {
  require is_tidied(typed, tidied)
  claim signs(tidied) == signs(typed)

  if typed.size > 0 {
    same_signs(typed[..typed.size - 1], tidied[..typed.size - 1])
  }
}

// The visible characters, with a vowel and the mark that was typed after it as one.
fn composed(typed: Str) -> List<Char> {
  visible = typed.char_list().filter(letter => not unicode.is_default_ignorable(letter))
  unicode.nfc(Text.from_chars(visible)).char_list()
}

fn single_spaced(text: [Char]) -> List<Char> {
  claim result.filter(sign => not sign.is_space()) == text.filter(sign => not sign.is_space())

  var spaced = List<Char>(), is_after_space = false
  for letter in text {
    if not letter.is_space() {
      if is_after_space and not spaced.is_empty() { spaced.push(' ') }
      spaced.push(letter)
    }

    is_after_space = letter.is_space()
  }

  spaced
}

// Pasted text may have a bar beside a vowel, in place of one over it.
pub fn has_loose_bar(text: Str) -> Bool {
  text.char_list().any(sign => sign is '\u{af}' | '\u{2c9}' | '\u{203e}')
}

// Text that's pasted from a dictionary may have any of these for a glottal stop.
fn is_apostrophe(sign: Char) -> Bool {
  match sign {
    '\'' | '‘' | '’' | '‛' | 'ʼ' | 'ʽ' | '\u{ff07}' => true
    '`' | '´' | '\u{2ca}' | '\u{2cb}' | '\u{ff40}' => true  // Accents with no letter.
    '′' | '\u{2035}' | '\u{2b9}' | '\u{2c8}' => true        // Primes, and the stress mark.
    'ʿ' | 'ʾ' | '\u{a78b}' | '\u{a78c}' => true             // Half rings and saltillos.
    else => false
  }
}

// Keyboards have no glottal stop, so people type an apostrophe. One that's neither before a vowel
// nor inside a word is a quotation mark.
fn stands_for_glottal_stop(letters: [Char], at: Size) -> Bool {
  if not is_apostrophe(letters[at]) { return false }
  next = letters.get(at + 1) else return false
  is_vowel(next) or (at > 0 and unicode.is_letter(letters[at - 1]) and unicode.is_letter(next))
}

// How a word or a phrase that's `written` in a sentence is written once its entry goes from `was`
// to `now`. A word's first letter is a capital if it was one in the sentence, or if the correction
// newly makes it one. Its other letters are as in `now`, unless it was all in capitals.
pub fn corrected(written: Str, was: Str, now: Str) -> Text {
  require same(written, was)
  claim same(result, now)

  // A capital that only the sentence gave to a phrase stays in front, whichever word ends up there.
  is_opening = begins_with_capital(written) and not begins_with_capital(was)
  (models, earlier) = (spaced_words(written), spaced_words(was))
  words = line_up(earlier, spaced_words(now)).map(word => {
    model = models[word.start..word.end].join(" ")
    if is_all_capitals(model) { return unicode.upper(word.now) }
    is_kept = begins_with_capital(model) and not (is_opening and word.start == 0)
    is_new = begins_with_capital(word.now)
      and not begins_with_capital(earlier[word.start..word.end].join(" "))
    with_first_letter(word.now, is_capital: is_kept or is_new)
  })

  whole = words.join(" ")
  styled = if is_opening { with_first_letter(whole, is_capital: true) } else { whole }

  // A letter from another alphabet may have a capital that `key` doesn't know.
  if same(styled, now) { styled } else { now }
}

// A hyphen doesn't end one of these.
fn spaced_words(text: Str) -> List<Text> { unicode.words(text).map(word => "{word}") }

// What takes the place of a phrase's words from `start` to `end`. An added word replaces none.
data Replacement { start: Int, end: Int, now: Text }

// Words are lined up by their letters, since a correction may add some to a phrase, or drop some.
fn line_up(was: [Text], now: [Text]) -> List<Replacement> {
  var lined_up = List<Replacement>(), from = 0, to = 0
  for change in diff.items(was.map(word => loose(word)), now.map(word => loose(word))) {
    :same(before, after) = change else continue
    lined_up.append(replacements(from, before, now[to..after]))
    lined_up.push(Replacement { start: before, end: before + 1, now: now[after] })
    (from, to) = (before + 1, after + 1)
  }

  lined_up + replacements(from, was.size, now[to..])
}

// Words whose letters change are taken in order, or as one word if they're parted or joined.
fn replacements(start: Int, end: Int, now: [Text]) -> List<Replacement> {
  if now.is_empty() { return [] }
  if now.size != end - start { return [Replacement { start, end, now: now.join(" ") }] }
  List.filled_by(now.size, at => Replacement {
    start: start + at,
    end: start + at + 1,
    now: now[at],
  })
}

// A glottal stop has no capital, so the vowel after it takes one, as in ʻO.
fn has_case(letter: Char) -> Bool { unicode.is_upper(letter) or unicode.is_lower(letter) }

fn begins_with_capital(text: Str) -> Bool {
  text.char_list().first_where(has_case) is some(first) and unicode.is_upper(first)
}

fn is_all_capitals(text: Str) -> Bool {
  letters = text.char_list().filter(has_case)
  letters.size > 1 and letters.all(unicode.is_upper)
}

fn with_first_letter(text: Str, is_capital: Bool) -> Text {
  var letters = text.char_list()
  if edit letters.first_where(has_case) is some(first) {
    first = if is_capital { unicode.upper_char(first) } else { unicode.lower_char(first) }
  }

  Text.from_chars(letters)
}
