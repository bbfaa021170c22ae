// Each detail of a combined book, against a plain model that keeps the first download.
import ../../combining { Combination }
import ../../past { Item }
import ../sides { Clash }
import ../work { download, preview }
import ./checks { check_exchange }
import ./generators { Work, do_work, small_book }

// The rule for one detail, given what it was when the two books were last the same.
fn check_detail<T: Equal>(found: Combination, at: Clash, values: (T, T, T, T)) {
  (base, mine, theirs, now) = values
  if found.notes.left_out.any(each => Clash { item: each.item, detail: each.detail } == at) {
    return
  }

  is_clash = mine != theirs and mine != base and theirs != base
  expect found.notes.clashes.has(at) == is_clash
  expect now == if mine == base { theirs } else { mine }
}

// A removal is taken or asked about, and is always asked about if the other side changed the item.
fn check_presence<T: Equal + Copy>(found: Combination, item: Item, values: [T?]) {
  [base, mine, theirs, now] = values else panic("there are four books")
  if found.notes.clashes.has(Clash { item, detail: :presence }) {
    expect (mine is none) != (theirs is none) and (now is none) == (mine is none)
  } else if mine is none or theirs is none {
    expect now is none and [mine, theirs].all(each => each is none or each == base)
  } else {
    expect now is not none
  }
}

test "each detail comes out as comparing both sides with the first download says" (
  my_work: [Work; 6],
  their_work: [Work; 6],
) {
  set_time_limit(120s)
  base = small_book()
  var (mine, theirs) = (base, base)
  for work in my_work { do_work(edit mine, work) }
  for work in their_work { do_work(edit theirs, work) }
  found = preview(mine, download(edit theirs)) catch :nothing_new { return }
  check_exchange(found, theirs)
  books = [base, mine, theirs, found.after]
  is_by_hand = (my_work.list() + their_work.list()).all(
    work => work is not :add_word(_, _, _, _) | :respell(_, _) | :remove_word(_)
  )
  has_lessons = base.lessons.all(each => books.all(book => book.lesson(each.id) is not none))

  for id in base.lessons.map(each => each.id) {
    [a, b, c, d] = books.filter_map(book => book.lesson(id)) else continue
    check_detail(found, Clash { item: :lesson(id), detail: :title }, (a, b, c, d))
  }

  for id in base.entries.keys() {
    item = Item.word(id)
    check_presence(
      found,
      item,
      books.map(book => book.entries.get(id).map(it => (it.spelling, it.meaning, it.note))),
    )
    [a, b, c, d] = books.filter_map(book => book.entries.get(id)) else continue
    check_detail(
      found,
      Clash { item, detail: :spelling },
      (a.spelling, b.spelling, c.spelling, d.spelling),
    )
    check_detail(
      found,
      Clash { item, detail: :meaning },
      (a.meaning, b.meaning, c.meaning, d.meaning),
    )
    check_detail(
      found,
      Clash { item, detail: :register },
      (a.register, b.register, c.register, d.register),
    )
    check_detail(found, Clash { item, detail: :note }, (a.note, b.note, c.note, d.note))
    if has_lessons and [b, c].all(it => it.lesson is none or base.lesson(it.lesson) is not none) {
      check_detail(found, Clash { item, detail: :lesson }, (a.lesson, b.lesson, c.lesson, d.lesson))
    }
  }

  for id in base.sentences.keys() {
    item = Item.sentence(id)
    check_presence(found, item, books.map(book => book.sentences.get(id)?.translation))
    [a, b, c, d] = books.filter_map(book => book.sentences.get(id)) else continue
    english = (a.translation, b.translation, c.translation, d.translation)
    check_detail(found, Clash { item, detail: :english }, english)
    if is_by_hand {
      check_detail(found, Clash { item, detail: :samoan }, (a.words, b.words, c.words, d.words))
    }
  }
}
