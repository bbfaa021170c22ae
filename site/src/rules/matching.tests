import ./entry { Entry }

// An entry's id is its position in `texts`.
fn list_of(texts: [Str]) -> WordList {
  var entries = Map<EntryId, Entry>()
  for at, text in texts {
    entries[EntryId(at)] = Entry { id: EntryId(at), spelling: text, meaning: "meaning {at}" }
  }

  entries
}

fn shown(words: [Word]) -> Text {
  words
    .map(each => if each.entry is some(id) { "{each.text}={Int(id)}" } else { "{each.text}=?" })
    .join(" | ")
}

test "a whole phrase is preferred to its words, and a longer one to a shorter" {
  entries = list_of(["faʻafetai", "lava", "faʻafetai tele", "faʻafetai tele lava"])
  expect shown(match_text("Faʻafetai tele lava!", entries)) == "Faʻafetai tele lava=3"
  expect shown(match_text("Lava, faʻafetai tele.", entries)) == "Lava=1 | faʻafetai tele=2"
}

test "a phrase doesn't match across punctuation, or inside a longer word" {
  entries = list_of(["faʻafetai", "lava", "faʻafetai lava"])
  expect shown(match_text("Faʻafetai. Lava", entries)) == "Faʻafetai=0 | Lava=1"
  expect shown(match_text("Faʻafetai lavalava", entries)) == "Faʻafetai=0 | lavalava=?"
}

test "a spelling with several meanings is left for a person" {
  expect shown(match_text("ʻUa lava", list_of(["lava", "ʻua", "lava"]))) == "ʻUa=1 | lava=?"
}

test "a word isn't matched to one that differs by a mark" {
  entries = list_of(["tama", "tamā", "ʻai"])
  expect shown(match_text("tamā tama ai", entries)) == "tamā=1 | tama=0 | ai=?"
}

test "retyping keeps the meanings that were chosen on either side of the change" {
  entries = list_of(["lava", "lava", "le", "vai"])
  var earlier = match_text("lava le lava", entries)
  earlier[0].entry = EntryId(1)
  earlier[2].entry = EntryId(0)
  expect shown(rematch_text(earlier, "Lava vai lava vai lava.", entries))
    == "Lava=1 | vai=3 | lava=? | vai=3 | lava=0"
}

type Letter = a | b | c

fn spelled(letters: [Letter]) -> Text { letters.map(letter => "{letter.name}").join(" ") }

test "phrases are found as a plain search finds them" (
  phrases: List<List<Letter>>,
  sentence: List<Letter>,
) {
  var expected = List<Text>(), start = 0
  while start < sentence.size {
    fitting = phrases.filter(phrase => sentence[start..].starts_with(phrase))
    size = max(1, fitting.map(phrase => phrase.size).max() else 1)
    expected.push(spelled(sentence[start..start + size]))
    start += size
  }

  texts = phrases.map(phrase => spelled(phrase))
  found = match_text(spelled(sentence), list_of(texts.map(text => text[..])))
  expect found.map(each => each.text) == expected
}
