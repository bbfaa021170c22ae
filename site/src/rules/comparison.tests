// Links a text's words to the entries with these ids, where 0 is none.
fn linked(text: Str, ids: [Int]) -> List<Word> {
  var words = word.split(text)
  for at, id in ids {
    if id != 0 { words[at].entry = EntryId(id) }
  }

  words
}

fn drawn(all: [Piece]) -> Text {
  all.map(piece => if piece.is_marked { "[{piece.text}]" } else { "{piece.text}" }).join("")
}

fn told(was: [Word], now: [Word]) -> Text {
  found = compare(was, now)
  links = found.relinks.map(it => " {it.text}:{number(it.was)}>{number(it.now)}").join("")
  "{drawn(found.was)} / {drawn(found.now)}{links}"
}

fn number(id: EntryId?) -> Int { id.map(it => Int(it)) else 0 }

test "a correction is marked and changes no link, even beside a word that it comes to look like" {
  expect told(linked("tama tamā.", [1, 2]), linked("tamā tamā.", [1, 2]))
    == "[tama] tamā. / [tamā] tamā."
}

test "each word that has another link is marked, even if two of them trade links" {
  expect told(linked("Lava lava le vai.", [1, 2, 3, 4]), linked("Lava lava le vai.", [2, 1, 3, 0]))
    == "[Lava] [lava] le [vai]. / [Lava] [lava] le [vai]. Lava:1>2 lava:2>1 vai:4>0"
}

test "an edit marks just the words that it brings in or takes out" {
  was = linked("Le vai le fale.", [1, 2, 1, 3])
  expect told(was, linked("Le vai le fale lenei.", [1, 2, 1, 3, 4]))
    == "Le vai le fale. / Le vai le fale [lenei]. lenei:0>4"
  expect told(was, linked("Le vai fale.", [1, 2, 3])) == "Le vai [le] fale. / Le vai fale."
  expect told(was, linked("Vai le fale lenei.", [2, 1, 3, 4]))
    == "[Le] [vai] le fale. / [Vai] le fale [lenei]. lenei:0>4"
}

test "a change of punctuation marks no word" {
  expect told(linked("Tōfā soifua.", [1, 2]), linked("Tōfā, soifua!", [1, 2]))
    == "Tōfā soifua[.] / Tōfā[, ]soifua[!]"
}

test "a phrase that's parted gives each of its words a link" {
  phrase = Word { text: "Faʻafetai lava", after: ".", entry: EntryId(3) }
  expect told([phrase], linked("Faʻafetai lava.", [1, 2]))
    == "[Faʻafetai lava]. / [Faʻafetai] [lava]. Faʻafetai:0>1 lava:0>2"
}

type Pick = Int where 0 <= it <= 2

fn made_of(picks: [(Pick, Pick, Pick)]) -> List<Word> {
  text = picks.map(((at, sign, _)) => "{["ai", "āi", "le"][at]}{[" ", ", ", " “"][sign]}").join("")
  linked(text, picks.map(pick => Int(pick.2)))
}

fn unmarked(all: [Piece]) -> List<Text> {
  all.filter(piece => not piece.is_marked and not piece.text.is_blank()).map(piece => piece.text)
}

test "both versions are shown whole, and what isn't marked is the same in both" (
  one: [(Pick, Pick, Pick)],
  other: [(Pick, Pick, Pick)],
) {
  (was, now) = (made_of(one), made_of(other))
  found = compare(was, now)
  expect found.was.map(piece => piece.text).join("") == word.written(was)
  expect found.now.map(piece => piece.text).join("") == word.written(now)
  expect unmarked(found.was) == unmarked(found.now)
  expect (found.was + found.now).any(piece => piece.is_marked) == (was != now)
}
