// For proofs: how a text's bytes and its characters go together.

pub spec fn encoded(letters: [Char]) -> [u8] { letters.flat_map(letter => "{letter}") }

pub spec fn code_points(letters: [Char]) -> [Int] { letters.map(letter => Int(u32(letter))) }

pub proof fn decodes(letters: [Char]) {
  claim is_utf8(encoded(letters)) and utf8_chars(encoded(letters)) == code_points(letters)

  if letters.last() is some(last) {
    decodes(letters[..letters.size - 1])
    utf8_push(encoded(letters[..letters.size - 1]), Int(u32(last)))
  }
}

pub proof fn encodes(text: [u8], letters: [Char]) {
  require is_utf8(text) and utf8_chars(text) == code_points(letters)
  claim text == encoded(letters)

  decodes(letters)
  utf8_back(text, encoded(letters))
}
