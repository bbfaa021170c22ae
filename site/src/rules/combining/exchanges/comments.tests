// Speakers' comments, under random work and exchanges.
import ../../../forms/copy_wording
import ../../book { Book }
import ../../combining { Combination }
import ../../summary { summary }
import ../sides { Party }
import ../work { download, make }
import ./generators { Round, Spelling, Who, Work, do_work, one_of, play, small_book, with_picks }

fn comments_in(book: Book) -> List<Text> {
  book.sentences.values().flat_map(each => each.reasons()).filter_map(reason => {
    if reason is :comment(_, text) { text } else { none }
  })
}

// A comment is followed by more work, since that's what ends its request.
type Remark =
  | comment(Who, sentence: Who, then: Work)
  | comment_and_correct(Who, sentence: Who, word: Who, Spelling)
  | round(Round)

fn comment(edit book: Book, at: Int, text: Str, then: Work) {
  id = one_of(book.sentences.keys(), at) else return
  make(edit book, :ask_for_change(id, "Mele", text))
  do_work(edit book, then)
}

fn check_comments(found: Combination, file: Book, edit shown: Set<Text>) {
  listed = summary(found.before, found.after)
  lines = copy_wording.groups(found, listed).flat_map(group => group.lines)
  for text in comments_in(found.before) + comments_in(file) {
    if shown.has(text) { continue }
    if comments_in(found.after).has(text) {
      // A preview that has nothing new can't be confirmed.
      expect comments_in(found.before).has(text) or not lines.is_empty()
      continue
    }

    // It has nowhere to stay only if its sentence is gone, or has a speaker's new approval.
    expect lines.any(line => line.text.contains(text))
    for party in Party.all {
      for id, seen in found.sides.of(party).sentences {
        if seen.reasons().has(:comment("Mele", text)) and found.after.sentences.has(id) {
          expect found.after.sentences[id].is_approved()
          expect found.sides.is_new(party.other(), :sentence(id), :verdict)
        }
      }
    }

    shown.add(text)
  }
}

test "whatever is done and passed around, no comment goes until someone has been shown it" (
  remarks: [Remark; 16],
) {
  set_time_limit(120s)
  var books = List.filled(3, small_book()), shown = Set<Text>()
  for number, remark in remarks {
    before = copy books
    match remark {
      :comment(who, at, then) => comment(edit books[who], at, "Comment {number}.", then)
      :comment_and_correct(who, at, word, spelled) =>
        comment(edit books[who], at, "Comment {number}.", :respell(word, spelled))
      :round(:bring_in(who, from, picks)) => {
        file = download(edit books[from])
        found = with_picks(books[who], file, picks) catch :nothing_new { continue }
        check_comments(found, file, edit shown)
        books[who] = found.after
        continue
      }
      :round(round) => play(edit books, round)
    }

    // Whoever approves or deletes a sentence has its comments before them.
    for who, book in books {
      for text in comments_in(before[who]) {
        if not comments_in(book).has(text) { shown.add(text) }
      }
    }
  }
}
