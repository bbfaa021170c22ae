part of book

// An everyday word and a respectful one for the same thing. Either may have several counterparts.
pub data Pair { everyday: EntryId, respectful: EntryId }

fn joins_registers(pair: Pair, entries: WordList) -> Bool {
  entries.get(pair.everyday)?.register == Register.everyday
    and entries.get(pair.respectful)?.register == Register.respectful
}

fn Pair.has(self, id: EntryId) -> Bool { @everyday == id or @respectful == id }

pub fn Book.counterparts(self, id: EntryId) -> List<Entry> {
  @pairs
    .filter(pair => pair.has(id))
    .map(pair => @entries[if pair.everyday == id { pair.respectful } else { pair.everyday }])
}

// Links two entries, which may be given in either order.
pub fn Book.pair(edit self, one: EntryId, other: EntryId) {
  claim succeeds
    == ((old @entries).get(one) is some(a)
      and (old @entries).get(other) is some(b)
      and a.register != b.register)
  claim if succeeds {
    only_pair_differs(one, other, old self, self) and are_paired(one, other, self)
  }

  first = @entries.get(one) else fail Refusal.gone
  pair = match first.register {
    :everyday => Pair { everyday: one, respectful: other }
    :respectful => Pair { everyday: other, respectful: one }
  }

  if not joins_registers(pair, @entries) { fail Refusal.not_counterparts }
  if not @pairs.has(pair) { @pairs.push(pair) }
}

pub fn Book.unpair(edit self, one: EntryId, other: EntryId) {
  claim only_pair_differs(one, other, old self, self) and not are_paired(one, other, self)

  @pairs.retain(pair => not (pair.has(one) and pair.has(other)))
}

pub spec fn are_paired(one: EntryId, other: EntryId, book: Book) -> Bool {
  any pair in book.pairs { pair.has(one) and pair.has(other) }
}

pub spec fn only_pair_differs(one: EntryId, other: EntryId, before: Book, after: Book) -> Bool {
  after.lessons == before.lessons
    and identical(after.entries, before.entries)
    and identical(after.sentences, before.sentences)
    and every pair: Pair {
      (pair.has(one) and pair.has(other)) or after.pairs.has(pair) == before.pairs.has(pair)
    }
}
