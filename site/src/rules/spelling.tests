test "a long vowel or a glottal stop makes a different word, and a capital doesn't" {
  expect not same("tama", "tamā")
  expect not same("ai", "ʻai")
  expect not same("faʻi", "fai")
  expect same("Tamā", "tamā") and same("ʻO Ā", "ʻo ā")
}

test "a search overlooks the marks" {
  expect loose("Tamā") == "tama" and loose("tama\u{304}") == "tama"
  expect loose(" Fa'afetai   lava") == "faafetai lava" and loose("faʻafetai") == "faafetai"
}

test "every way of typing a glottal stop is written as one" {
  sign = each("'", "‘", "’", "ʼ", "`")
  expect tidy("{sign}O le fa{sign}i") == "ʻO le faʻi"
}

test "a quotation mark isn't a glottal stop" {
  expect tidy("'Tālofa' lava") == "'Tālofa' lava"
  expect tidy("tama'") == "tama'"
}

test "tidying keeps the marks, and drops stray spaces and invisible signs" {
  expect tidy("  tama\u{304}\u{a0} le\u{200b}nei\n") == "tamā lenei"
}

test "a correction keeps the capitals of the word that it replaces" {
  expect corrected("Tina", was: "tina", now: "tinā") == "Tinā"
  expect corrected("tina", was: "tina", now: "tinā") == "tinā"
  expect corrected("Ai", was: "ai", now: "ʻai") == "ʻAi"
  expect corrected("ʻO", was: "ʻo", now: "ʻua") == "ʻUa"
  expect corrected("TINA", was: "tina", now: "tinā") == "TINĀ"
  expect corrected("samoa", was: "samoa", now: "Sāmoa") == "Sāmoa"
  expect corrected("Faafetai Lava", was: "faafetai lava", now: "faʻafetai lava") == "Faʻafetai Lava"
  expect corrected("Eva", was: "eva", now: "éva") == "éva"
}

test "an entry's own capital isn't spread to the sentences that don't have it" {
  expect corrected("talofa", was: "Talofa", now: "Tālofa") == "tālofa"
  expect corrected("Talofa", was: "Talofa", now: "Tālofa") == "Tālofa"
}

test "a correction leaves a capital inside a word where the corrected spelling has it" {
  (written, expected) = each(
    ("faʻa-Samoa", "faʻa-Sāmoa"),
    ("faʻa-samoa", "faʻa-Sāmoa"),
    ("Faʻa-Samoa", "Faʻa-Sāmoa"),
    ("FAʻA-SAMOA", "FAʻA-SĀMOA"),
  )
  expect corrected(written, was: "faʻa-Samoa", now: "faʻa-Sāmoa") == expected
}

test "a capital doesn't move to another word when a phrase gains or loses one" {
  expect corrected("le Atua", was: "le Atua", now: "ʻo le Atua") == "ʻo le Atua"
  expect corrected("Le Atua", was: "le Atua", now: "ʻo le Atua") == "ʻO le Atua"
  expect corrected("i Samoa nei", was: "i Samoa nei", now: "Sāmoa nei") == "Sāmoa nei"
  expect corrected("ʻO le fale", was: "ʻo le fale", now: "le fale") == "Le fale"
}

test "words that a correction parts or joins count as one word" {
  expect corrected("Ole", was: "ole", now: "ʻo le") == "ʻO le"
  expect corrected("FAʻASAMOA", was: "faʻaSamoa", now: "faʻa Sāmoa") == "FAʻA SĀMOA"
  expect corrected("Faʻa Fetai lava", was: "faʻa fetai lava", now: "faʻafetai lava")
    == "Faʻafetai lava"
}
