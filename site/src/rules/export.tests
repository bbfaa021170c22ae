import ./sample

test "a book reads back as it was saved" {
  expect from_file(to_file(sample.course())) == sample.course()
}

test "other JSON isn't taken for a book" {
  expect from_file(each("", "\{}", "[]", `{"lessons":[]}`)) is none
}

test "a file is refused if it links a word to one that differs by a mark" {
  saved = to_file(sample.course())
  expect saved.contains(`"text":"tamā"`)
  expect from_file(saved.replace(`"text":"tamā"`, `"text":"tama"`)) is none
}

test "the word list has each word's marks, counterparts and lesson" {
  lines = word_list(sample.course()).lines().map(line => line.replace(`"`, ""))
  expect lines.size == 40
  expect lines[1..3] == ["ai,who,Everyday,,2,", "ʻai,eat,Everyday,taumafa,4,"]
  expect lines.has("inu,drink,Everyday,,,")
}
