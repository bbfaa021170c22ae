import ./entry { Entry }

// An entry's id is its position in `texts`.
fn list_of(texts: [Str]) -> WordList {
  var entries = Map<EntryId, Entry>()
  for at, text in texts {
    entries[EntryId(at)] = Entry { id: EntryId(at), spelling: text, meaning: "meaning {at}" }
  }

  entries
}

fn shown(words: [Word]) -> Text {
  words
    .map(each => if each.entry is some(id) { "{each.text}={Int(id)}" } else { "{each.text}=?" })
    .join(" | ")
}

test "a whole phrase is preferred to its words, and a longer one to a shorter" {
  entries = list_of(["faʻafetai", "lava", "faʻafetai tele", "faʻafetai tele lava"])
  expect shown(match_text("Faʻafetai tele lava!", entries)) == "Faʻafetai tele lava=3"
  expect shown(match_text("Lava, faʻafetai tele.", entries)) == "Lava=1 | faʻafetai tele=2"
}

test "a phrase doesn't match across punctuation, or inside a longer word" {
  entries = list_of(["faʻafetai", "lava", "faʻafetai lava"])
  expect shown(match_text("Faʻafetai. Lava", entries)) == "Faʻafetai=0 | Lava=1"
  expect shown(match_text("Faʻafetai lavalava", entries)) == "Faʻafetai=0 | lavalava=?"
}

test "a spelling with several meanings is left for a person" {
  expect shown(match_text("ʻUa lava", list_of(["lava", "ʻua", "lava"]))) == "ʻUa=1 | lava=?"
}

test "a word isn't matched to one that differs by a mark" {
  entries = list_of(["tama", "tamā", "ʻai"])
  expect shown(match_text("tamā tama ai", entries)) == "tamā=1 | tama=0 | ai=?"
}

test "retyping keeps the meanings that were chosen on either side of the change" {
  entries = list_of(["lava", "lava", "le", "vai"])
  var earlier = match_text("lava le lava", entries)
  earlier[0].entry = EntryId(1)
  earlier[2].entry = EntryId(0)
  expect shown(rematch_text(earlier, "Lava vai lava vai lava.", entries))
    == "Lava=1 | vai=3 | lava=? | vai=3 | lava=0"
}

test "a phrase is kept word by word when the words put before it begin as it does" {
  entries = list_of(["ʻo le ā", "ʻo", "le", "ā", "fale"])
  earlier = word.split("ʻO le ā?").map(each => linked(each, entries))
  expect shown(rematch_text(earlier, "ʻO le fale ʻo le ā?", entries))
    == "ʻO=1 | le=2 | fale=4 | ʻo=1 | le=2 | ā=3"
}

test "what's left of a phrase that an edit breaks is matched afresh, and its neighbors aren't" {
  entries = list_of(["a b c", "a b", "c d", "c", "d", "d"])
  var earlier = match_text("a b c d", entries)
  earlier[1].entry = EntryId(5)
  expect shown(rematch_text(earlier, "a b, c d", entries)) == "a b=1 | c=3 | d=5"
}

test "an entry that goes while a sentence is being retyped costs only its own word's meaning" {
  var entries = list_of(["lava", "lava", "le", "vai"])
  var earlier = match_text("lava le vai", entries)
  earlier[0].entry = EntryId(1)
  entries.swap_remove(EntryId(3))
  expect shown(rematch_text(earlier, each("lava le vai", "lava le vai!"), entries))
    == "lava=1 | le=2 | vai=?"
}

type Letter = a | b | c

fn spelled(letters: [Letter]) -> Text { letters.map(letter => "{letter.name}").join(" ") }

test "phrases are found as a plain search finds them" (
  phrases: List<List<Letter>>,
  sentence: List<Letter>,
) {
  var expected = List<Text>(), start = 0
  while start < sentence.size {
    fitting = phrases.filter(phrase => sentence[start..].starts_with(phrase))
    size = max(1, fitting.map(phrase => phrase.size).max() else 1)
    expected.push(spelled(sentence[start..start + size]))
    start += size
  }

  texts = phrases.map(phrase => spelled(phrase))
  found = match_text(spelled(sentence), list_of(texts.map(text => text[..])))
  expect found.map(each => each.text) == expected
}

// Edits in a small world, where phrases overlap and every spelling has two meanings.
const small_spellings = ["a", "b", "c", "a b", "b c", "a b c", "c c", "b, a"]

fn small_list() -> WordList { list_of(small_spellings.repeat(2)) }

// One word as it's typed, and what a person says about the word or phrase that begins there.
data Typed {
  letter: Letter,
  is_capital: Bool,
  gap: Gap,
  is_read_alone: Bool,
  has_second_meaning: Bool,
}

// Most gaps are spaces, so that there are many phrases.
type Gap = Int where 0 <= it <= 3
type Stretch = List<Typed> where it.size <= 5

fn typed_text(words: [Typed]) -> Text {
  var text = ""
  for at, each in words {
    if at > 0 {
      text.add(if each.gap == 3 { ", " } else { " " })
    }

    text.add(if each.is_capital { each.letter.name.upper_ascii() } else { "{each.letter.name}" })
  }

  text
}

fn as_answered(words: [Typed], ending: Str) -> List<Word> {
  var answered = List<Word>(), at = 0
  for found in match_text(typed_text(words) + ending, small_list()) {
    for each in if words[at].is_read_alone { found.parts() } else { [copy found] } {
      choices = meanings(small_list(), each.text)
      answered.push(Word { ..each, entry: choices[Int(words[at].has_second_meaning)] })
      at += each.parts().size
    }
  }

  answered
}

// The single words that a word or a phrase covers, and its meaning.
data Span { start: Int, end: Int, entry: EntryId? }

fn spans(words: [Word]) -> List<Span> {
  var found = List<Span>()
  for each in words {
    start = found.last()?.end else 0
    found.push(Span { start, end: start + each.parts().size, entry: each.entry })
  }

  found
}

test "an edit changes how other words are read just where it makes a phrase of them" (
  start: Stretch,
  removed: Stretch,
  added: Stretch,
  end: Stretch,
  repunctuated: List<Gap>,
) {
  was = start + removed + end
  var now = start + added + end
  for at, gap in repunctuated.first_items(now.size) {
    now[at] = Typed { ..now[at], gap, is_capital: gap == 1 }
  }

  (old_letters, new_letters) = (was.map(each => each.letter), now.map(each => each.letter))
  same_start = old_letters.common_prefix(new_letters).size
  same_end = if old_letters == new_letters {
    0
  } else {
    old_letters.common_suffix(new_letters).size
  }

  // Here it can't be told which of two like words is the changed one. The next test has such edits.
  if same_start + same_end > min(was.size, now.size) { return }

  // Each run of words that the edit left alone, by its place before the edit, with its place after.
  var unchanged = Map<(Int, Int), (Int, Int)>()
  for from in 0..was.size {
    for to in from + 1..=was.size {
      if to > same_start and from < was.size - same_end { continue }
      shift = if to <= same_start { 0 } else { now.size - was.size }
      if spelling.same(typed_text(was[from..to]), typed_text(now[from + shift..to + shift])) {
        unchanged[(from, to)] = (from + shift, to + shift)
      }
    }
  }

  earlier = as_answered(was, ".")
  words = rematch_text(earlier, typed_text(now) + "!", small_list())
  expect now.is_empty() or word.written(words) == typed_text(now) + "!"
  phrases = spans(words).filter(span => span.end - span.start > 1)
  made = phrases.filter(span => not unchanged.values().has((span.start, span.end)))
  for span in spans(earlier) {
    (from, to) = unchanged.get((span.start, span.end)) else continue
    expect spans(words).has(Span { start: from, end: to, entry: span.entry })
      or made.any(phrase => phrase.start < to and from < phrase.end)
  }

  // A new phrase only gives way to a longer one, or to one that begins before it.
  for from in 0..now.size {
    for to in from + 2..=now.size {
      is_listed = small_spellings.any(each => spelling.same(each, typed_text(now[from..to])))
      if is_listed and not unchanged.values().has((from, to)) {
        expect phrases.any(span => {
          span.start < from < span.end or (span.start == from and span.end >= to)
        })
      }
    }
  }
}

test "a sentence is read as it was when another, however like it, is put beside it or taken away" (
  own: [Typed; 4],
  shared: Gap,
  rest: [Typed; 2],
) {
  alone = as_answered(own, ".")
  (text, reading) = (word.written(alone), shown(alone))
  other = typed_text(own[..shared] + rest + own[shared..]) + "."
  expect shown(rematch_text(alone, "{other} {text}", small_list()).last_items(alone.size))
    == reading
  expect shown(rematch_text(alone, "{text} {other}", small_list()).first_items(alone.size))
    == reading

  unanswered = match_text("{other} ", small_list())
  expect shown(rematch_text(unanswered + alone, text, small_list())) == reading
  expect shown(rematch_text(as_answered(own, ". ") + unanswered, text, small_list())) == reading
}
