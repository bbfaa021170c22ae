import ./helpers { teach }

// The page asks this of every word that has no link, each time that it draws the sentence.
test "the phrases over each word of the longest sentences are found without a wait" {
  var book = Book()
  _ = teach(edit book, "a e", "a phrase")
  words = word.split("a e ".repeat(100))
  for _ in 0..10 {
    for at in 0..words.size { expect phrases_over(book, words, at) == ["a e"] }
  }
}

test "a phrase of any length is offered at each of its own words, and only there, without a wait" {
  (size, first) = (each(2, 3, 20, 197), each(0, 1, 2))
  phrase = "A" + "-e".repeat(size - 2) + " i"
  var book = Book()
  _ = teach(edit book, phrase.lower_ascii(), "a phrase")
  words = word.split("o ".repeat(first) + "({phrase})" + " u".repeat(199 - size - first))
  for _ in 0..10 {
    for at in 0..words.size {
      expected: List<Text> = if first <= at < first + size { [phrase] } else { [] }
      expect phrases_over(book, words, at) == expected
    }
  }
}
