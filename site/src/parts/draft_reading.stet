// How the book reads a sentence that's still being typed.
import ../rules/entry { EntryId, LessonId }
import ../rules/matching
import ../rules/readiness
import ../rules/word { Word }
import ../store
import ./gloss { Gloss, MeaningButtons }
import ./labels { Message }
import ./word_note { AddButton }

// `answered` is the sentence as it stood when a meaning was last chosen, and `saved` has the words
// of one that's being edited. Only a draft that isn't in a form `can_add` a missing word, since
// that opens a form of its own.
pub view DraftReading(
  text: Str,
  edit answered: List<Word>,
  saved: [Word] = [],
  lesson: LessonId?,
  can_add: Bool,
) {
  var selected: Int? = none
  var listed = store.book.entries  // The word list that `answered` goes by.
  live words = store.book.read_edit(saved, text, @answered) catch _ { List<Word>() }

  task follow_word_list {
    restart on store.book.entries

    if not @answered.is_empty() {
      @answered = matching.catch_up(@answered, @listed, store.book.entries)
    }

    @listed = store.book.entries
  }

  fn choose(at: Int, meaning: EntryId) {
    var chosen = copy @words
    chosen[at].entry = meaning
    @answered = chosen
  }

  if @words.is_empty() { return }
  <div class="reading">
    <Gloss
      words={@words}
      lesson={lesson}
      selected={@selected}
      on.select={@selected = if @selected == value { none } else { value }}
    />
    for at, word in @words key at {
      is_untaught = readiness.is_untaught(store.book, lesson, word)
      if word.entry is not none and not is_untaught and @selected != at { continue }
      <div class="note" class.unlinked={word.entry is none} class.too-soon={is_untaught}>
        <span><Message text={gloss.remark(@words, at, lesson)}/></span>
        <MeaningButtons word={word} on.choose={choose(at, value)}/>
        if can_add and word.entry is none { <AddButton text={word.text} lesson={lesson}/> }
      </div>
    }
    <Track words={@words}/>
  </div>
}

// The lessons in a row, lit from the first one that the sentence fits.
view Track(words: [Word]) {
  live earliest = readiness.earliest_lesson(store.book, words)

  <div class="track">
    <ol aria-hidden="true">
      for number in 1..=store.book.lessons.size {
        fits = @earliest is some(first) and first <= number
        <li class="lesson-number tint-{labels.hue(number)}" class.too-early={not fits}>
          "{number}"
        </li>
      }
    </ol>
    <b role="status">{gloss.earliest_text(words)}</b>
  </div>
}
