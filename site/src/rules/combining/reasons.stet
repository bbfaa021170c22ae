// Rebuilds the reasons of a sentence that waits for a speaker in the combined book.
import ../sentence { Reason, Request }
import ../spelling
import ../syllabus
import ../word { Word }
import ./stands { Stand, Stands }

// `request` is the one that holds, if any does.
pub fn combined_reasons(stands: Stands, request: Request?) -> List<Reason> {
  reasons = gathered(stands)
  if request is some(held) { with_request(reasons, held) } else { with_no_request(reasons, stands) }
}

// The reasons come from one of three places, and the first that applies is taken:
// 1. One side's approval answers the other's earlier reasons, and leaves what has happened since.
// 2. One side's reasons tell the whole story, as the other's are outdated.
// 3. Otherwise the sides' reasons are pooled, with whatever combining has changed for either.
fn gathered(stands: Stands) -> List<Reason> {
  match stands {
    :alone(only) => pooled([only])
    :both(mine, theirs) => match (answers(mine, theirs), answers(theirs, mine)) {
      (true, false) => since_approval(mine, theirs)
      (false, true) => since_approval(theirs, mine)
      _ if is_outdated(theirs, mine) => mine.seen.reasons()
      _ if is_outdated(mine, theirs) => theirs.seen.reasons()
      else => pooled([mine, theirs])
    }
  }
}

// Whether this side has an approval that the other hadn't heard of, and only corrections and moves
// set what was approved apart from the combined sentence.
fn answers(stand: Stand, other: Stand) -> Bool {
  // This side may have ended the approval itself, by a correction or a move. But if both sides have
  // news, that may have been an approval that they shared.
  was_approved = stand.seen.is_approved() or (stand.seen.awaits_only_words() and not other.is_new)
  stand.is_new
    and was_approved
    and not other.has_new_comment()
    and stand.seen.translation == stand.now.translation
    and corrected(stand) == stand.now.words
}

// What the `approver` has done since, and what its speaker missed on the other side.
fn since_approval(approver: Stand, other: Stand) -> List<Reason> {
  missed = word_changes(approver)
  var reasons = approver.seen.reasons()
  add_missing(edit reasons, from_first_missed(other.seen.reasons(), missed))
  add_missing(edit reasons, lapse(approver))
  add_missing(edit reasons, missed)
  reasons
}

// What followed a change that the speaker missed is unanswered too, even if it was put back.
fn from_first_missed(history: [Reason], missed: [Reason]) -> List<Reason> {
  starts = missed.filter_map(each => history.find_last_where(reason => begins_alike(reason, each)))
  history[(starts.min() else history.size)..]
}

// Whether these are the same move, or corrections of the same spelling.
fn begins_alike(one: Reason, other: Reason) -> Bool {
  one == other or (one.correction() is some(first) and first.was == other.correction()?.was)
}

// A side can only be outdated if it has no comment to pass on, and the other has the sentence just
// as it ends up. So at most one of them is.
fn is_outdated(stand: Stand, other: Stand) -> Bool {
  if stand.has_new_comment() or not other.has_form { return false }

  // Its news counts, unless that's only a change that wasn't taken.
  if stand.is_new { return stand.seen.verdict() is none and not stand.has_form }

  // If neither has news and both have the sentence as it ends up, mine are kept.
  other.is_new or not stand.has_form or stand.party == :theirs
}

// Each side's reasons, and then how the combined sentence differs from each side's.
fn pooled(stands: [Stand]) -> List<Reason> {
  var reasons = List<Reason>()
  for stand in stands { add_missing(edit reasons, stand.seen.reasons()) }

  could_join_a_batch = reasons.all(reason => reason.allows_batch())
  for stand in stands {
    if stand.has_form { continue }
    add_missing(edit reasons, lapse(stand))
    add_missing(edit reasons, word_changes(stand))

    // As in Sentence.relink, one that's waiting already needs no further reason, unless it would
    // pass for having only a word to judge.
    if could_join_a_batch or stand.seen.verdict() is not none {
      add_missing(edit reasons, own_change(stand))
    }
  }

  reasons
}

fn add_missing(edit reasons: List<Reason>, more: [Reason]) {
  reasons.append(more.filter(reason => not reasons.has(reason)))
}

// The reason for a new approval that was given to the sentence in another form.
fn lapse(stand: Stand) -> List<Reason> {
  :approved(speaker) = stand.seen.review else return []
  if stand.is_new and not stand.has_form { [:lapsed(speaker)] } else { [] }
}

// The corrections and moves that a speaker on this side wouldn't have seen.
fn word_changes(stand: Stand) -> List<Reason> {
  (seen, now) = (stand.seen, stand.now)
  var reasons = List<Reason>()
  for id in Set.of(seen.words.filter_map(each => each.entry).filter(it => now.uses(it))) {
    (was, entry) = (stand.side.entries[id], stand.combined.entries[id])
    if entry.spelling != was.spelling and seen.words == now.words {
      reasons.push(:recapitalized(was.spelling, entry.spelling))
    } else if entry.spelling != was.spelling {
      reasons.push(:respelled(was.spelling, entry.spelling))
    }

    if entry.lesson != was.lesson {
      title = syllabus.lesson(stand.combined.lessons, entry.lesson)?.title
      reasons.push(:moved(entry.spelling, title))
    }
  }

  reasons
}

// The edit or the new link that a speaker on this side wouldn't have seen, if there is one.
fn own_change(stand: Stand) -> List<Reason> {
  seen = stand.seen
  if seen.translation != stand.now.translation or is_rewritten(stand) {
    return [:edited(seen.text(), seen.translation)]
  }

  if relinked(seen.words, stand.now.words) is some(text) { [:relinked(text)] } else { [] }
}

// Whether the text differs by more than its corrections. They can leave a capital behind, so that
// only counts if it has ended a request, which would otherwise have no reason to follow it.
fn is_rewritten(stand: Stand) -> Bool {
  (expected, now) = (word.written(corrected(stand)), stand.now.text())
  if stand.seen.needs_a_change() { expected != now } else { not spelling.same(expected, now) }
}

// This side's words, as the combined word list spells them.
fn corrected(stand: Stand) -> List<Word> {
  stand.seen.corrected(stand.side.entries, stand.combined.entries)
}

// The first word that has another link.
fn relinked(was: [Word], now: [Word]) -> Text? {
  for at, each in now {
    if not (was.get(at) is some(earlier) and earlier.entry == each.entry) { return each.text }
  }

  none
}

// A sentence's request is read from the order of its reasons, by `request_in`. So the comment that
// holds has to come last.
fn with_request(take reasons: List<Reason>, request: Request) -> List<Reason> {
  if sentence.request_in(reasons) == request { return reasons }
  comment = Reason.comment(request.speaker, request.text)
  reasons.filter(reason => reason != comment) + [comment]
}

// If no request holds, the comments go before the last reason that ends one. If there's no such
// reason, they do make a request, so those that have been answered are dropped.
fn with_no_request(reasons: [Reason], stands: Stands) -> List<Reason> {
  ending = reasons.find_last_where(reason => not reason.keeps_request() and not is_comment(reason))
    else return reasons.filter(reason => not is_answered(reason, stands))
  later = reasons[ending..]
  reasons[..ending] + later.filter(is_comment) + later.filter(reason => not is_comment(reason))
}

fn is_comment(reason: Reason) -> Bool { reason is :comment(_, _) }

// Whether this is a comment that one side has seen, and no longer has.
fn is_answered(reason: Reason, stands: Stands) -> Bool {
  :comment(speaker, text) = reason else return false
  stands.list().any(stand => not stand.seen.reasons().has(reason))
    and not stands.list().any(stand => stand.new_comments.has(Request { speaker, text }))
}
