// Three volunteers work on a small book, where everything often collides, and pass files around.
import ../../forms/copy_wording
import ../batches { Cause, batches, sole_cause }
import ../book { Book, NewEntry }
import ../change { Change, changed }
import ../combining { Combination }
import ../entry { EntryId, LessonId }
import ../export
import ../past { Item }
import ../sentence { Sentence }
import ../summary { Summary, summary }
import ../tracking { restored, tracked }
import ../undoing { Steps }
import ./reviews { Lapse }
import ./sides { Clash, Party }
import ./work { add_sentence, add_word, approve, bring_in, download, link_words, make, preview }

table Spelling | text: Str {
  short        | "ai"
  long         | "āi"
  stop         | "ʻai"
  capital      | "Ai"
  other        | "le"
  phrase       | "ai ʻai"
}

type Pick = Int where 0 <= it <= 5
type Who = Int where 0 <= it <= 2

type Work =
  | add_lesson
  | rename_lesson(Pick, title: Pick)
  | put_last(Pick)
  | remove_lesson(Pick)
  | add_word(Spelling, meaning: Who, lesson: Pick, keeps_links: Bool)
  | describe(Pick, meaning: Who, is_respectful: Bool, note: Who)
  | respell(Pick, Spelling)
  | move_word(Pick, lesson: Pick)
  | remove_word(Pick)
  | link(Pick, Pick)
  | unlink(Pick)
  | add_sentence([Spelling; 2], lesson: Pick)
  | rewrite(Pick, [Spelling; 2])
  | translate(Pick, english: Who)
  | place(Pick, lesson: Pick)
  | delete(Pick)
  | choose(Pick, at: Who, word: Pick)
  | split(Pick)
  | approve(Pick, speaker: Who)
  | ask(Pick, comment: Who)

fn one_of<T: Copy>(all: [T], pick: Int) -> T? {
  if all.is_empty() { none } else { all[pick % all.size] }
}

fn change_for(book: Book, work: Work) -> Change? {
  (words, sentences) = (book.entries.keys(), book.sentences.values())
  lessons = book.lessons.map(lesson => lesson.id)
  match work {
    :add_lesson => :add_lesson("New")
    :rename_lesson(at, title) => :rename_lesson(try one_of(lessons, at), "{title}")
    :put_last(at) => :order_lessons([try one_of(lessons, at)])
    :remove_lesson(at) => :remove_lesson(try one_of(lessons, at))
    :add_word(spelled, meaning, at, keeps_links) => :add_entry(
      NewEntry { spelling: spelled.text, meaning: "{meaning}", lesson: lessons.get(at) },
      keeps_links,
    )
    :describe(at, meaning, is_respectful, note) => :describe_entry(
      try one_of(words, at),
      "{meaning}",
      if is_respectful { :respectful } else { :everyday },
      "{note}",
    )
    :respell(at, spelled) => :respell(try one_of(words, at), spelled.text)
    :move_word(at, to) => :move_entry(try one_of(words, at), lessons.get(to))
    :remove_word(at) => :remove_entry(try one_of(words, at))
    :link(at, to) => :pair(try one_of(words, at), try one_of(words, to))
    :unlink(at) => one_of(book.pairs, at).map(pair => Change.unpair(pair.everyday, pair.respectful))
    :add_sentence(parts, at) =>
      :add_sentence("{parts[0].text} {parts[1].text}.", [], "0", lessons.get(at))
    :rewrite(at, parts) => one_of(sentences, at).map(it => {
      Change.edit_sentence(it.id, "{parts[0].text} {parts[1].text}.", it.words, it.translation)
    })
    :translate(at, english) =>
      one_of(sentences, at).map(it => Change.edit_sentence(it.id, it.text(), [], "{english}"))
    :place(at, to) => :place_sentence((try one_of(sentences, at)).id, lessons.get(to))
    :delete(at) => :remove_sentence((try one_of(sentences, at)).id)
    :choose(at, place, word) =>
      :choose_meaning((try one_of(sentences, at)).id, place, try one_of(words, word))
    :split(at) => :split_phrase((try one_of(sentences, at)).id, 0)
    :approve(at, speaker) => :approve(try one_of(sentences, at), "Speaker {speaker}")
    :ask(at, comment) => :ask_for_change((try one_of(sentences, at)).id, "Mele", "{comment}")
  }
}

fn do_work(edit book: Book, work: Work) {
  change = change_for(book, work) else return
  book = tracked(book, changed(book, change) catch _ { return })
}

fn small_book() -> Book {
  var book = Book()
  for title in ["A", "B", "C"] { make(edit book, :add_lesson(title)) }
  add_word(edit book, "ai", "0", 1)
  add_word(edit book, "ʻai", "0", 2)
  make(
    edit book,
    :add_entry(NewEntry { spelling: "le", meaning: "1", register: :respectful }, false),
  )
  link_words(edit book, "ai", "le")
  for text in ["Ai ʻai.", "Le ai.", "Āi le."] { add_sentence(edit book, text, "0", 2) }
  approve(edit book, "Ai ʻai.")
  download(edit book)
}

// Whether an item of one book is an item of another, going by their names alone.
fn is_same(book: Book, item: Item?, other: Book, its: Item?) -> Bool {
  (some(one), some(another)) = (item, its) else return item == its
  book.past.trails[one].names.any(name => other.past.trails[another].names.has(name))
}

// Whether a speaker who looked at `seen` in its book was looking at `now` in its own.
fn looks_the_same(seen: Sentence, book: Book, now: Sentence, after: Book) -> Bool {
  (seen.text(), seen.translation, seen.words.size) == (now.text(), now.translation, now.words.size)
    and List.filled_by(now.words.size, at => at).all(at => {
      (some(was), some(id)) = (seen.words[at].entry, now.words[at].entry) else return false
      (before, entry) = (book.entries[was], after.entries[id])
      is_same(book, :word(was), after, :word(id))
        and before.spelling == entry.spelling
        and is_same(
          book,
          before.lesson.map(it => Item.lesson(it)),
          after,
          entry.lesson.map(it => Item.lesson(it)),
        )
    })
}

// All that a book says, with no ids. Entries differ in their spelling or their meaning.
fn contents(book: Book) -> List<Text> {
  var lines = book.entries.map((id, entry) => {
    linked = book.counterparts(id).map(each => name(book, each.id)).sorted().join(",")
    "{name(book, id)} {entry.register.name} {entry.note} {number(book, entry.lesson)} {linked}"
  })

  for _, each in book.sentences {
    links = each.words.map(word => name(book, word.entry)).join(",")
    verdict = match each.verdict() {
      some(:approval(speaker)) => speaker
      some(:request(request)) => request.text
      none => "waiting"
    }

    lines.push("{each.text()} {links} {each.translation} {number(book, each.lesson)} {verdict}")
  }

  book.lessons.map(lesson => lesson.title) + lines.sorted()
}

fn name(book: Book, id: EntryId?) -> Text {
  entry = book.entries[id else return "?"]
  "{entry.spelling}={entry.meaning}"
}

fn number(book: Book, lesson: LessonId?) -> Int { book.lesson_number(lesson) else 0 }

fn check_exchange(found: Combination, file: Book) {
  Combination { before, after, .. } = found
  expect export.from_file(export.to_file(after)) == after
  expect Set.of(after.entries.values().map(book.repeat_key)).size == after.entries.size

  // No sentence is approved in a form that no speaker approved.
  for _, now in after.sentences {
    expect not now.is_approved() or [before, file].any(side => side.sentences.any((_, seen) => {
      seen.review == now.review and looks_the_same(seen, side, now, after)
    }))
  }

  // No approval or request of mine goes unless the preview tells of it.
  listed = summary(before, after)
  for id, was in before.sentences {
    now = after.sentences.get(id) else continue
    expect was.verdict() is none
      or was.verdict() == now.verdict()
      or (listed.approved + listed.asked_for).has(id)
      or found.notes.lapses.any(
        lapse => lapse.party == :mine and lapse.seen == was and was.verdict() == lapse.verdict
      )
  }

  // Nor does a new one of theirs.
  for id, seen in found.sides.theirs.sentences {
    verdict = seen.verdict() else continue
    expect not found.sides.is_new(:theirs, :sentence(id), :verdict)
      or after.sentences.get(id)?.verdict() == seen.verdict()
      or found.agreed.has(:sentence(id))
      or found.notes.lapses.has(Lapse { party: :theirs, seen, verdict })
  }

  check_wording(found, listed)

  // The same file has nothing new, and nor does a later one that has no more work.
  expect preview(after, file) fails :nothing_new
  var later = copy file
  make(edit later, :add_lesson("Brief"))
  _ = download(edit later)
  make(edit later, :remove_lesson(later.lessons[later.lessons.size - 1].id))
  again = preview(after, download(edit later))
  expect again.notes.clashes.is_empty() and again.notes.left_out.is_empty()
  expect again.notes.lapses.is_empty() and contents(again.after) == contents(after)
}

// All of it can be put into words, and the two versions in a clash can be told apart.
fn check_wording(found: Combination, listed: Summary) {
  sides = found.sides
  counted = copy_wording.groups(found, listed).flat_map(group => group.lines)
  expect counted.all(line => line.now.is_empty() or (line.was + line.now).any(it => it.is_marked))
  lines = counted.map(line => line.now.map(piece => piece.text).join("") + line.text)
    + found.notes.left_out.map(each => copy_wording.left_out(sides, each))
    + found.agreed.map(each => copy_wording.agreement(sides, each))
    + found.notes.clashes.map(each => copy_wording.clash_title(sides, each))
  expect lines.all(line => not line.is_blank() and not line.ends_with("· "))
  for clash in found.notes.clashes {
    [mine, theirs] = Party.all.map(party => copy_wording.version(sides, party, clash))
      else panic("there are two sides")

    // Lessons can have the same title here, and words the same meaning.
    expect mine != theirs or clash.detail is :order | :lesson | :samoan
  }
}

type Step =
  | work(Who, [Work; 2])
  | undo_after_download(Who, Work)
  | send(Who)
  | open(Who, file: Pick)
  | bring_in(Who, file: Pick, picks: [Bool; 3])

test "whatever is done and passed around, the rules hold, and an exchange ends with equal books" (
  steps: [Step; 14],
) {
  set_time_limit(120s)
  var books = List.filled(3, small_book()), files = List<Book>()
  for step in steps {
    match step {
      :work(who, works) => for work in works { do_work(edit books[who], work) }
      :undo_after_download(who, work) => {
        earlier = copy books[who]
        do_work(edit books[who], work)
        files.insert(0, download(edit books[who]))
        books[who] = restored(books[who], earlier)
      }
      :send(who) => files.insert(0, download(edit books[who]))
      :open(who, at) => books[who] = files.get(at) else continue
      :bring_in(who, at, picks) => {
        file = if at < 3 { download(edit books[at]) } else { files.get(at - 3) else continue }
        found = with_picks(books[who], file, picks) catch :nothing_new { continue }
        check_exchange(found, file)
        books[who] = found.after
      }
    }
  }

  // A sentence that comes back from a third book can differ from the copy's with neither being new,
  // which only comes to light once there's some work to bring in.
  var (one, other) = (copy books[0], copy books[1])
  make(edit other, :add_lesson("Last"))
  _ = bring_in(edit one, edit other)
  expect bring_in(edit other, edit one) == 0
  expect contents(one) == contents(other)
}

fn with_picks(book: Book, file: Book, picks: [Bool]) -> Combination {
  clashes = preview(book, file).notes.clashes.keys()
  chosen = Set.of(
    List
      .filled_by(clashes.size, at => at)
      .filter(at => picks[at % picks.size])
      .map(at => clashes[at])
  )
  versions = (work.new_version(), work.new_version())
  combining.combined(book, combining.Incoming { file, versions, picks: chosen })
}

// Whether `now` is a sentence that a speaker approved as `seen`, but for what its line names.
fn differs_only_by(cause: Cause, seen: Sentence, book: Book, now: Sentence, after: Book) -> Bool {
  (seen.translation, seen.words.size) == (now.translation, now.words.size)
    and List.filled_by(now.words.size, at => at).all(at => {
      (earlier, word) = (seen.words[at], now.words[at])
      (some(was), some(id)) = (earlier.entry, word.entry) else return false
      (before, entry) = (book.entries[was], after.entries[id])
      (from, to) =
        (before.lesson.map(it => Item.lesson(it)), entry.lesson.map(it => Item.lesson(it)))
      is_same(book, :word(was), after, :word(id))
        and (earlier.before, earlier.after) == (word.before, word.after)
        and ((earlier.text, before.spelling) == (word.text, entry.spelling)
          or (id == cause.word and cause.was is not none))
        and (is_same(book, from, after, to) or (id == cause.word and cause.is_moved))
    })
}

// Most of these steps send sentences back or approve them, so that there are often lines.
type Round =
  | work(Who, Work)
  | correct(Who, word: Pick, Spelling)
  | move(Who, word: Pick, lesson: Pick)
  | approve_all(Who)
  | press(Who)
  | bring_in(Who, from: Who, picks: [Bool; 3])

fn play(edit books: List<Book>, round: Round) {
  match round {
    :work(who, work) => do_work(edit books[who], work)
    :correct(who, at, spelled) => do_work(edit books[who], :respell(at, spelled))
    :move(who, at, to) => do_work(edit books[who], :move_word(at, to))
    :approve_all(who) => for at in 0..=5 { do_work(edit books[who], :approve(at, 0)) }
    :press(who) => if copy batches(books[who]).first() is some(batch) {
      make(edit books[who], :approve_batch(batch.sentences, "Mele"))
    }
    :bring_in(who, from, picks) => {
      file = download(edit books[from])
      books[who] = (with_picks(books[who], file, picks) catch :nothing_new { return }).after
    }
  }
}

test "whatever is done and passed around, a line's sentences were approved but for what it names" (
  rounds: [Round; 16],
) {
  set_time_limit(120s)
  var books = List.filled(3, small_book()), approved = List<Book>()
  for round in [Round.approve_all(0)].list() + rounds.list() {
    play(edit books, round)
    for edit each in books { approved.push(download(edit each)) }
    for after in books {
      for _, now in after.sentences {
        cause = sole_cause(after, now) else continue
        expect approved.any(book => book.sentences.any((_, seen) => {
          seen.is_approved() and differs_only_by(cause, seen, book, now, after)
        }))
      }
    }
  }
}

// The ticket's rule for one detail, given what it was when the two books were last the same.
fn check_detail<T: Equal>(found: Combination, at: Clash, values: (T, T, T, T)) {
  (base, mine, theirs, now) = values
  if found.notes.left_out.any(each => Clash { item: each.item, detail: each.detail } == at) {
    return
  }

  is_clash = mine != theirs and mine != base and theirs != base
  expect found.notes.clashes.has(at) == is_clash
  expect now == if mine == base { theirs } else { mine }
}

test "each detail comes out as comparing both sides with the first download says" (
  my_work: [Work; 6],
  their_work: [Work; 6],
) {
  set_time_limit(120s)
  base = small_book()
  var (mine, theirs) = (base, base)
  for work in my_work { do_work(edit mine, work) }
  for work in their_work { do_work(edit theirs, work) }
  found = preview(mine, download(edit theirs)) catch :nothing_new { return }
  check_exchange(found, theirs)
  books = [base, mine, theirs, found.after]
  is_by_hand = (my_work.list() + their_work.list()).all(
    work => work is not :add_word(_, _, _, _) | :respell(_, _) | :remove_word(_)
  )
  has_lessons = base.lessons.all(each => books.all(book => book.lesson(each.id) is not none))

  for id in base.lessons.map(each => each.id) {
    [a, b, c, d] = books.filter_map(book => book.lesson(id)) else continue
    check_detail(found, Clash { item: :lesson(id), detail: :title }, (a, b, c, d))
  }

  for id in base.entries.keys() {
    item = Item.word(id)
    check_presence(
      found,
      item,
      books.map(book => book.entries.get(id).map(it => (it.spelling, it.meaning, it.note))),
    )
    [a, b, c, d] = books.filter_map(book => book.entries.get(id)) else continue
    check_detail(
      found,
      Clash { item, detail: :spelling },
      (a.spelling, b.spelling, c.spelling, d.spelling),
    )
    check_detail(
      found,
      Clash { item, detail: :meaning },
      (a.meaning, b.meaning, c.meaning, d.meaning),
    )
    check_detail(
      found,
      Clash { item, detail: :register },
      (a.register, b.register, c.register, d.register),
    )
    check_detail(found, Clash { item, detail: :note }, (a.note, b.note, c.note, d.note))
    if has_lessons and [b, c].all(it => it.lesson is none or base.lesson(it.lesson) is not none) {
      check_detail(found, Clash { item, detail: :lesson }, (a.lesson, b.lesson, c.lesson, d.lesson))
    }
  }

  for id in base.sentences.keys() {
    item = Item.sentence(id)
    check_presence(found, item, books.map(book => book.sentences.get(id)?.translation))
    [a, b, c, d] = books.filter_map(book => book.sentences.get(id)) else continue
    english = (a.translation, b.translation, c.translation, d.translation)
    check_detail(found, Clash { item, detail: :english }, english)
    if is_by_hand {
      check_detail(found, Clash { item, detail: :samoan }, (a.words, b.words, c.words, d.words))
    }
  }
}

// A word is added and then corrected, which is how a spelling comes to be listed but not linked.
test "a copy that's the only one with any work is taken as it is, with no clash" (
  added: Spelling,
  corrected: Spelling,
  works: [Work; 3],
) {
  set_time_limit(120s)
  var mine = small_book()
  var theirs = copy mine
  do_work(edit theirs, :add_word(added, 2, 0, true))
  do_work(edit theirs, :respell(3, corrected))
  for work in works { do_work(edit theirs, work) }
  clashes = bring_in(edit mine, edit theirs) catch :nothing_new { 0 }
  expect clashes == 0 and contents(mine) == contents(theirs)
}

// A removal is taken or asked about, and is always asked about if the other side changed the item.
fn check_presence<T: Equal + Copy>(found: Combination, item: Item, values: [T?]) {
  [base, mine, theirs, now] = values else panic("there are four books")
  if found.notes.clashes.has(Clash { item, detail: :presence }) {
    expect (mine is none) != (theirs is none) and (now is none) == (mine is none)
  } else if mine is none or theirs is none {
    expect now is none and [mine, theirs].all(each => each is none or each == base)
  } else {
    expect now is not none
  }
}

fn comments_in(book: Book) -> List<Text> {
  book.sentences.values().flat_map(each => each.reasons()).filter_map(reason => {
    if reason is :comment(_, text) { text } else { none }
  })
}

// A comment is followed by more work, since that's what ends its request.
type Remark =
  | comment(Who, sentence: Who, then: Work)
  | comment_and_correct(Who, sentence: Who, word: Who, Spelling)
  | round(Round)

test "whatever is done and passed around, no comment goes until someone has been shown it" (
  remarks: [Remark; 16],
) {
  set_time_limit(120s)
  var books = List.filled(3, small_book()), shown = Set<Text>()
  for number, remark in remarks {
    before = copy books
    match remark {
      :comment(who, at, then) => comment(edit books[who], at, "Comment {number}.", then)
      :comment_and_correct(who, at, word, spelled) =>
        comment(edit books[who], at, "Comment {number}.", :respell(word, spelled))
      :round(:bring_in(who, from, picks)) => {
        file = download(edit books[from])
        found = with_picks(books[who], file, picks) catch :nothing_new { continue }
        check_comments(found, file, edit shown)
        books[who] = found.after
        continue
      }
      :round(round) => play(edit books, round)
    }

    // Whoever approves or deletes a sentence has its comments before them.
    for who, book in books {
      for text in comments_in(before[who]) {
        if not comments_in(book).has(text) { shown.add(text) }
      }
    }
  }
}

fn comment(edit book: Book, at: Int, text: Str, then: Work) {
  id = one_of(book.sentences.keys(), at) else return
  make(edit book, :ask_for_change(id, "Mele", text))
  do_work(edit book, then)
}

fn check_comments(found: Combination, file: Book, edit shown: Set<Text>) {
  listed = summary(found.before, found.after)
  lines = copy_wording.groups(found, listed).flat_map(group => group.lines)
  for text in comments_in(found.before) + comments_in(file) {
    if shown.has(text) { continue }
    if comments_in(found.after).has(text) {
      // A preview that has nothing new can't be confirmed.
      expect comments_in(found.before).has(text) or not lines.is_empty()
      continue
    }

    // It has nowhere to stay only if its sentence is gone, or has a speaker's new approval.
    expect lines.any(line => line.text.contains(text))
    for party in Party.all {
      for id, seen in found.sides.of(party).sentences {
        if seen.reasons().has(:comment("Mele", text)) and found.after.sentences.has(id) {
          expect found.after.sentences[id].is_approved()
          expect found.sides.is_new(party.other(), :sentence(id), :verdict)
        }
      }
    }

    shown.add(text)
  }
}

type WordChange = correct(Spelling) | move(lesson: Pick) | both(Spelling, lesson: Pick)

fn change_word(edit book: Book, word: Int, change: WordChange) {
  if change is :correct(spelled) | :both(spelled, _) {
    do_work(edit book, :respell(word % 6, spelled))
  }

  if change is :move(to) | :both(_, to) { do_work(edit book, :move_word(word % 6, to)) }
}

// Each sentence that a line could have, with the word that it waits for.
fn causes(book: Book) -> List<Text> {
  book.sentences.values()
    .filter_map(each => {
      Cause { word, was, is_moved } = try sole_cause(book, each)
      "{each.text()} {name(book, word)} {was else ""} {is_moved}"
    })
    .sorted()
}

test "whatever came before, approvals that cross with a word's change give the lines that they would have given first" (
  earlier: [Work; 6],
  word: Pick,
  change: WordChange,
  is_passed_on: Bool,
) {
  set_time_limit(120s)
  var mine = small_book()
  for work in earlier { do_work(edit mine, work) }
  var theirs = download(edit mine)
  for each in theirs.sentences.values().filter(it => it.is_all_linked()) {
    make(edit theirs, :approve(each, "Sione"))
  }

  file = download(edit theirs)
  var in_turn = (preview(mine, file) catch :nothing_new { return }).after
  change_word(edit in_turn, word, change)
  change_word(edit mine, word, change)

  _ = bring_in(edit theirs, edit mine) catch :nothing_new { return }
  mine = preview(mine, if is_passed_on { download(edit theirs) } else { file }).after
  expect causes(mine) == causes(in_turn) and causes(theirs) == causes(in_turn)
}

// A book in its tab.
data Desk { book: Book, steps: Steps = Steps() }

fn Desk.work(edit self, work: Work) {
  before = copy @book
  do_work(edit @book, work)
  if @book != before { @steps.record_change(before) }
}

fn Desk.confirm(edit self, found: Combination) {
  @steps.record_copy(found)
  @book = found.after
}

fn Desk.undo(edit self) {
  if @steps.undo(copy @book) is some(earlier) { @book = earlier }
}

fn Desk.redo(edit self) {
  if @steps.redo(copy @book) is some(later) { @book = later }
}

test "undoing my work reaches a copy just the same if Undo goes on past that copy's additions" (
  works: [Work; 4],
  is_sent_between: Bool,
  is_redone: Bool,
) {
  set_time_limit(120s)
  var mine = Desk { book: small_book() }
  var theirs = copy mine.book
  add_word(edit theirs, "moa", "chicken")
  mine.confirm(preview(mine.book, download(edit theirs)))
  brought_in = copy mine.book
  for work in works { mine.work(work) }

  // Work on the copy's own word has a test of its own, in undoing.tests.
  moa = brought_in.entries.keys()[3]
  if mine.book.past.changed.any((key, _) => key.0 == :word(moa)) { return }
  _ = bring_in(edit theirs, edit mine.book) catch :nothing_new { return }

  while mine.steps.can_undo() {
    if is_sent_between { _ = download(edit mine.book) }
    mine.undo()
  }

  expect contents(mine.book) == contents(small_book())
  if is_redone {
    _ = download(edit mine.book)
    mine.redo()
  }

  clashes = bring_in(edit theirs, edit mine.book) catch :nothing_new { 0 }
  expect clashes == 0 and contents(theirs) == contents(brought_in)
  add_word(edit theirs, "lima", "hand")
  expect bring_in(edit mine.book, edit theirs) == 0 and contents(mine.book) == contents(theirs)
}

type Press =
  | work(Who, Work)
  | undo(Who, times: Who)
  | redo(Who, times: Who)
  | bring_in(Who, from: Who, picks: [Bool; 3])

test "whatever is done, undone and passed around, the rules hold, and the books end up equal" (
  presses: [Press; 16],
) {
  set_time_limit(120s)
  var desks = List.filled(3, Desk { book: small_book() })
  for press in presses {
    match press {
      :work(who, work) => desks[who].work(work)
      :undo(who, times) => for _ in 0..=times { desks[who].undo() }
      :redo(who, times) => for _ in 0..=times { desks[who].redo() }
      :bring_in(who, from, picks) => {
        file = download(edit desks[from].book)
        found = with_picks(desks[who].book, file, picks) catch :nothing_new { continue }
        check_exchange(found, file)
        desks[who].confirm(found)
      }
    }
  }

  var (one, other) = (copy desks[0].book, copy desks[1].book)
  make(edit other, :add_lesson("Last"))
  _ = bring_in(edit one, edit other)
  expect bring_in(edit other, edit one) == 0
  expect contents(one) == contents(other)
}
