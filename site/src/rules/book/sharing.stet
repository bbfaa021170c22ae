part of book

pub fn Book.remember(edit self, take past: Past) {
  claim identical(self, Book { ..old self, past: old past })

  @past = past
}

// Never gives out an id that `other` has, which its copies may know something by.
pub fn Book.skip_ids_of(edit self, other: Book) {
  claim identical(self, Book { ..old self, next_id: max(old @next_id, other.next_id) })

  @next_id = max(@next_id, other.next_id)
}
