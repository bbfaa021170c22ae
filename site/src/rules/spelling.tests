test "a long vowel or a glottal stop makes a different word, and a capital doesn't" {
  expect not same("tama", "tamā")
  expect not same("ai", "ʻai")
  expect not same("faʻi", "fai")
  expect same("Tamā", "tamā") and same("ʻO Ā", "ʻo ā")
}

test "a search overlooks the marks" {
  expect loose("Tamā") == "tama" and loose("tama\u{304}") == "tama"
  expect loose(" Fa'afetai   lava") == "faafetai lava" and loose("faʻafetai") == "faafetai"
}

test "every way of typing a glottal stop is written as one" {
  sign = each("'", "‘", "’", "ʼ", "`")
  expect tidy("{sign}O le fa{sign}i") == "ʻO le faʻi"
}

test "a quotation mark isn't a glottal stop" {
  expect tidy("'Tālofa' lava") == "'Tālofa' lava"
  expect tidy("tama'") == "tama'"
}

test "tidying keeps the marks, and drops stray spaces and invisible signs" {
  expect tidy("  tama\u{304}\u{a0} le\u{200b}nei\n") == "tamā lenei"
}

test "a correction keeps the capitals of the word that it replaces" {
  expect corrected("Tina", was: "tina", now: "tinā") == "Tinā"
  expect corrected("tina", was: "tina", now: "tinā") == "tinā"
  expect corrected("Ai", was: "ai", now: "ʻai") == "ʻAi"
  expect corrected("ʻO", was: "ʻo", now: "ʻua") == "ʻUa"
  expect corrected("TINA", was: "tina", now: "tinā") == "TINĀ"
  expect corrected("samoa", was: "samoa", now: "Sāmoa") == "Sāmoa"
  expect corrected("Faafetai Lava", was: "faafetai lava", now: "faʻafetai lava") == "Faʻafetai Lava"
  expect corrected("Eva", was: "eva", now: "éva") == "éva"
}

test "an entry's own capital isn't spread to the sentences that don't have it" {
  expect corrected("talofa", was: "Talofa", now: "Tālofa") == "tālofa"
  expect corrected("Talofa", was: "Talofa", now: "Tālofa") == "Tālofa"
}

test "a correction leaves a capital inside a word where the corrected spelling has it" {
  (written, expected) = each(
    ("faʻa-Samoa", "faʻa-Sāmoa"),
    ("faʻa-samoa", "faʻa-Sāmoa"),
    ("Faʻa-Samoa", "Faʻa-Sāmoa"),
    ("FAʻA-SAMOA", "FAʻA-SĀMOA"),
  )
  expect corrected(written, was: "faʻa-Samoa", now: "faʻa-Sāmoa") == expected
}

test "a capital doesn't move to another word when a phrase gains or loses one" {
  expect corrected("le Atua", was: "le Atua", now: "ʻo le Atua") == "ʻo le Atua"
  expect corrected("Le Atua", was: "le Atua", now: "ʻo le Atua") == "ʻO le Atua"
  expect corrected("i Samoa nei", was: "i Samoa nei", now: "Sāmoa nei") == "Sāmoa nei"
  expect corrected("ʻO le fale", was: "ʻo le fale", now: "le fale") == "Le fale"
}

test "words that a correction parts or joins count as one word" {
  expect corrected("Ole", was: "ole", now: "ʻo le") == "ʻO le"
  expect corrected("FAʻASAMOA", was: "faʻaSamoa", now: "faʻa Sāmoa") == "FAʻA SĀMOA"
  expect corrected("Faʻa Fetai lava", was: "faʻa fetai lava", now: "faʻafetai lava")
    == "Faʻafetai lava"
}

table Stem | wrong: Str   | correct: Str {
  hyphen   | "faʻa-samoa" | "faʻa-sāmoa"
  stop     | "ai"         | "ʻai"
  single   | "ʻo"         | "ʻua"
  initial  | "kina"       | "tinā"
}

// Says which of a word's letters are capitals. A glottal stop and a hyphen aren't counted.
data Capitals { first: Bool, others: [Bool; 8] }

fn with_capitals(stem: Str, capitals: Capitals) -> Text {
  var written = "", letters = 0
  for sign in stem.chars {
    is_capital = if letters == 0 { capitals.first } else { capitals.others[letters - 1] }
    written.push_char(if is_capital { unicode.upper_char(sign) } else { sign })
    if sign is not 'ʻ' | '-' { letters += 1 }
  }

  written
}

data DrawnWord { stem: Stem, written: Capitals, is_shouted: Bool, was: Capitals, now: Capitals }

test "each letter of a corrected word or phrase is a capital just when the rule says so" (
  drawn: [DrawnWord; 3],
  is_phrase: Bool,
) {
  var written = List<Text>(), was = List<Text>(), now = List<Text>(), expected = List<Text>()
  for each in drawn.first_items(if is_phrase { 3 } else { 1 }) {
    (wrong, correct) = (each.stem.wrong, each.stem.correct)
    typed = if each.is_shouted { unicode.upper(wrong) } else { with_capitals(wrong, each.written) }
    first = each.is_shouted or each.written.first or (each.now.first and not each.was.first)
    expected.push(
      if each.stem != :single and typed == unicode.upper(wrong) {
        unicode.upper(correct)
      } else {
        with_capitals(correct, Capitals { first, others: each.now.others })
      }
    )

    written.push(typed)
    was.push(with_capitals(wrong, each.was))
    now.push(with_capitals(correct, each.now))
  }

  expect corrected(written.join(" "), was: was.join(" "), now: now.join(" ")) == expected.join(" ")
}

// Whether a word begins with a capital in each place, and whether it's the one that comes or goes.
data Initials { written: Bool, was: Bool, now: Bool, is_extra: Bool }

test "when a phrase gains or loses words, no capital strays to another word, or is lost" (
  drawn: [Initials; 4],
  is_gaining: Bool,
) {
  stems = ["ʻua", "le", "atua", "nei"]
  before = [0, 1, 2, 3].filter(at => not (drawn[at].is_extra and is_gaining))
  after = [0, 1, 2, 3].filter(at => not (drawn[at].is_extra and not is_gaining))
  opener = before.first() else return
  if after.is_empty() { return }

  // Such a capital is the sentence's own, and stays at the front of the phrase.
  is_opening = drawn[opener].written and not drawn[opener].was
  expected = after.map(at => {
    each = drawn[at]
    was_capital = each.written and not (at == opener and is_opening)
    called_for = if before.has(at) { was_capital or (each.now and not each.was) } else { each.now }
    with_initial(stems[at], called_for or (at == after[0] and is_opening))
  })

  written = before.map(at => with_initial(stems[at], drawn[at].written)).join(" ")
  was = before.map(at => with_initial(stems[at], drawn[at].was)).join(" ")
  now = after.map(at => with_initial(stems[at], drawn[at].now)).join(" ")
  expect corrected(written, was, now) == expected.join(" ")
}

fn with_initial(stem: Str, first: Bool) -> Text {
  with_capitals(stem, Capitals { first, others: [false; 8] })
}

// What can be typed for one letter, and how the book writes it.
table Keys           | typed: Str         | kept: Str {
  short              | "a"                | "a"
  consonant          | "t"                | "t"
  long               | "ā"                | "ā"
  long_capital       | "Ō"                | "Ō"
  combined           | "e\u{304}"         | "ē"
  combined_capital   | "I\u{304}"         | "Ī"
  interrupted        | "u\u{200b}\u{304}" | "ū"
  stop               | "ʻi"               | "ʻi"
  apostrophe         | "'o"               | "ʻo"
  curly_and_combined | "’a\u{304}"        | "ʻā"
  invisible          | "\u{ad}e"          | "e"
}

test "each mark is kept in its place, however it's typed" (first: [Keys; 3], second: [Keys; 3]) {
  typed = [first, second].map(word => word.map(keys => keys.typed).join(""))
  kept = [first, second].map(word => word.map(keys => keys.kept).join(""))
  space = each(" ", "\u{a0}", " \n\u{feff} ")
  expect tidy(space + typed.join(space) + space) == kept.join(" ")
}
