// Combines the Samoan of a sentence that both sides have. Only work on the sentence itself counts
// as changing it, and not what a side's word list did to it.
import ../entry { EntryId, WordList }
import ../matching
import ../past { Item }
import ../word { Word }
import ./sides { Clash, Party, Sides }

// Both sides' words have been brought into line with the `combined` word list.
pub fn combined_samoan(
  sides: Sides,
  item: Item,
  mine: [Word],
  theirs: [Word],
  combined: WordList,
  edit clashes: Set<Clash>,
) -> List<Word> {
  if mine == theirs { return mine }
  if not sides.is_untouched(item, :samoan) {
    return if sides.winner(item, :samoan, edit clashes) == :mine { mine } else { theirs }
  }

  reader = sides.changer(item, :reading)
  if word_by_word(sides, mine, theirs, reader, combined) is some(words) { return words }
  if reader is none and unchanged(sides, item, combined) is some(words) { return words }
  winner = reader else sides.ask(Clash { item, detail: :samoan }, edit clashes)
  if winner == :mine { mine } else { theirs }
}

// The words that both sides have, if they still fit. A phrase that one side came to by a correction
// is new to the other, but has joined nothing.
fn unchanged(sides: Sides, item: Item, combined: WordList) -> List<Word>? {
  :sentence(id) = item else return none
  words = (try sides.mine.sentences.get(id)).words
  is_shared = sides.theirs.sentences.get(id)?.words == words
  if is_shared and matching.are_links_true(words, combined) { words } else { none }
}

// `reader` is the side whose word list has changed this sentence, if just one's has. This is none
// if the two are cut into different words, or give a word different meanings.
fn word_by_word(
  sides: Sides,
  mine: [Word],
  theirs: [Word],
  reader: Party?,
  combined: WordList,
) -> List<Word>? {
  if not are_cut_alike(mine, theirs) { return none }
  var words = List<Word>()
  for at, own in mine {
    other = theirs[at]
    party = match (own.entry, other.entry) {
      _ if own == other => Party.mine
      (some(one), some(another)) if one != another => return none
      (some(id), some(_)) => speller(sides, id, combined) else reader else :mine
      (some(id), none) => if asks(sides, :theirs, id, reader) { :theirs } else { :mine }
      (none, some(id)) => if asks(sides, :mine, id, reader) { :mine } else { :theirs }
      (none, none) => try reader
    }

    words.push(if party == :mine { own } else { other })
  }

  words
}

// A correction may have parted or joined the words at one place. At two, it could be two phrases.
fn are_cut_alike(mine: [Word], theirs: [Word]) -> Bool {
  if mine.size != theirs.size { return false }
  var uneven = 0
  for at, own in mine {
    other = theirs[at]
    if (own.before, own.after) != (other.before, other.after) { return false }
    if own.text != other.text and own.parts().size != other.parts().size { uneven += 1 }
  }

  uneven <= 1
}

// The side that had the entry's final spelling, if just one did. A correction that's made and taken
// back can leave a capital behind, so this side's letters are the ones to keep.
fn speller(sides: Sides, id: EntryId, combined: WordList) -> Party? {
  spellers = Party.all.filter(party => {
    sides.of(party).entries.get(id)?.spelling == combined[id].spelling
  })

  if spellers is [only] { only } else { none }
}

// Whether a side left a word unlinked to ask what it means, and not for want of this entry.
fn asks(sides: Sides, party: Party, id: EntryId, reader: Party?) -> Bool {
  sides.of(party).entries.has(id) and reader != party.other()
}
