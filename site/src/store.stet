// The book that this browser keeps.
import storage
import ./rules/sample

live saved = storage.slot("book", sample.course(), area: :unsent)

pub live book = @saved.value
