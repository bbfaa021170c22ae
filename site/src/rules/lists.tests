import ./helpers { teach }

// The page asks this of every word that has no link, each time that it draws the sentence.
test "the phrases over each word of the longest sentences are found without a wait" {
  var book = Book()
  _ = teach(edit book, "a e", "a phrase")
  words = word.split("a e ".repeat(100))
  for _ in 0..10 {
    for at in 0..words.size { expect phrases_over(book, words, at) == ["a e"] }
  }
}
