// How a sentence's Samoan differs from what it was, word by word.
import diff { ItemChange }
import ./entry { EntryId }
import ./word { Word }

// A word, or the signs and spaces beside one. It's marked if the other version doesn't have it.
pub data Piece { text: Text, is_marked: Bool }

// A word whose link changed. `was` is none for a word that had no link, or wasn't there.
pub data Relink { text: Text, was: EntryId?, now: EntryId? }

pub data Comparison { was: List<Piece>, now: List<Piece>, relinks: List<Relink> }

pub fn compare(was: [Word], now: [Word]) -> Comparison {
  (before, after) = (tokens(was), tokens(now))
  changes = line_up(before, after)
  dropped = changes.filter_map(change => if change is :removed(at) { before[at] } else { none })
  var kept_before = Set<Int>(), kept_after = Set<Int>(), relinks = List<Relink>()
  for change in changes {
    match change {
      :same(from, to) => if before[from] == after[to] {
        kept_before.add(from)
        kept_after.add(to)
      } else if before[from].entry != after[to].entry {
        relinks.push(Relink { text: after[to].text, was: before[from].entry, now: after[to].entry })
      }
      // A word that was only respelled, or put elsewhere, has the link that it had.
      :added(to) => if after[to].is_word and not dropped.any(each => is_alike(each, after[to])) {
        relinks.push(Relink { text: after[to].text, was: none, now: after[to].entry })
      }
      :removed(_) => continue
    }
  }

  Comparison { was: pieces(before, kept_before), now: pieces(after, kept_after), relinks }
}

data Token { text: Text, is_word: Bool = false, entry: EntryId? = none }

fn tokens(words: [Word]) -> List<Token> {
  var found = List<Token>()
  for each in words {
    if each.before != "" { found.push(Token { text: each.before }) }
    found.push(Token { text: each.text, is_word: true, entry: each.entry })
    if each.after != "" { found.push(Token { text: each.after }) }
  }

  found
}

fn is_alike(a: Token, b: Token) -> Bool {
  a.entry == b.entry and (a.entry is not none or a.text == b.text)
}

// Corrections and chosen meanings leave each word in its place, even among others like it. After an
// edit, the words are found by their text, and the spaces mustn't outvote them.
fn line_up(before: [Token], after: [Token]) -> List<ItemChange> {
  is_in_place = before.size == after.size and every at in 0..before.size {
    before[at].text == after[at].text or is_alike(before[at], after[at])
  }

  if is_in_place {
    return List.filled_by(before.size, at => ItemChange.same(Size(at), Size(at)))
  }

  (from, to) = (visible(before), visible(after))
  diff.items(from.map(at => before[at].text), to.map(at => after[at].text))
    .map(change => match change {
      :same(one, other) => ItemChange.same(Size(from[one]), Size(to[other]))
      :removed(one) => ItemChange.removed(Size(from[one]))
      :added(other) => ItemChange.added(Size(to[other]))
    })
}

fn visible(all: [Token]) -> List<Int> {
  List.filled_by(all.size, at => at).filter(at => not all[at].text.is_blank())
}

fn pieces(all: [Token], kept: Set<Int>) -> List<Piece> {
  List.filled_by(all.size, at => Piece {
    text: all[at].text,
    is_marked: not kept.has(at) and not all[at].text.is_blank(),
  })
}
