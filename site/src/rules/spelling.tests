test "a long vowel or a glottal stop makes a different word, and a capital doesn't" {
  expect not same("tama", "tamā")
  expect not same("ai", "ʻai")
  expect not same("faʻi", "fai")
  expect same("Tamā", "tamā") and same("ʻO Ā", "ʻo ā")
}

test "a search overlooks the marks" {
  expect loose("Tamā") == "tama" and loose("tama\u{304}") == "tama"
  expect loose(" Fa'afetai   lava") == "faafetai lava" and loose("faʻafetai") == "faafetai"
}

test "every way of typing a glottal stop is written as one" {
  sign = each("'", "‘", "’", "ʼ", "`")
  expect tidy("{sign}O le fa{sign}i") == "ʻO le faʻi"
}

test "a quotation mark isn't a glottal stop" {
  expect tidy("'Tālofa' lava") == "'Tālofa' lava"
  expect tidy("tama'") == "tama'"
}

test "tidying keeps the marks, and drops stray spaces and invisible signs" {
  expect tidy("  tama\u{304}\u{a0} le\u{200b}nei\n") == "tamā lenei"
}

test "a correction keeps the capitals of the word that it replaces" {
  expect with_capitals_of("Tina", "tinā") == "Tinā"
  expect with_capitals_of("tina", "tinā") == "tinā"
  expect with_capitals_of("Ai", "ʻai") == "ʻAi"
  expect with_capitals_of("ʻO", "ʻua") == "ʻUa"
  expect with_capitals_of("TINA", "tinā") == "TINĀ"
  expect with_capitals_of("samoa", "Sāmoa") == "Sāmoa"
  expect with_capitals_of("Faafetai Lava", "faʻafetai lava") == "Faʻafetai Lava"
  expect with_capitals_of("Eva", "éva") == "éva"
}
