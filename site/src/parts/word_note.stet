// The line under a sentence that asks about one of its words, or says when it's taught.
import ../forms/forms
import ../rules/book { NewEntry }
import ../rules/change { Change }
import ../rules/entry { LessonId }
import ../rules/lists
import ../rules/readiness
import ../rules/sentence { Sentence }
import ../rules/word { Word }
import ../store
import ./gloss { MeaningButtons }
import ./labels { Message }

pub view WordNote(sentence: Sentence, at: Int, is_selected: Bool) {
  word = sentence.words.get(at) else return

  if word.entry is some(id) {
    is_untaught = readiness.is_untaught(store.book, sentence.lesson, word)
    <div class="note" class.too-soon={is_untaught}>
      <span><Message text={gloss.remark(sentence.words, at, sentence.lesson)}/></span>
      if is_untaught and store.book.lesson_number(sentence.lesson) is some(number) {
        <button class="small" on.click={forms.open(:move_entry(id, sentence.lesson))}>
          "Teach it in lesson {number}…"
        </button>
      }
      if is_selected {
        <Readings sentence={sentence} at={at} word={word}/>
        <AddButton text={word.text} lesson={sentence.lesson}/>
        <a href="/words/{Int(id)}">"Open this word"</a>
      }
    </div>
  } else {
    <div class="note unlinked">
      <span><Message text={gloss.remark(sentence.words, at, sentence.lesson)}/></span>
      <Readings sentence={sentence} at={at} word={word}/>
      <AddButton text={word.text} lesson={sentence.lesson}/>
    </div>
  }
}

// Opens the form for a word that's missing, or that has a meaning that's missing.
pub view AddButton(text: Str, lesson: LessonId?) {
  <button
    type="button"
    class="small"
    on.click={forms.open(:add_entry(NewEntry { spelling: text, meaning: "", lesson }))}
  >
    if entry.meanings(store.book.entries, text).is_empty() {
      "Add it to the word list…"
    } else {
      "Another meaning…"
    }
  </button>
}

// The other ways in which a word could be read.
view Readings(sentence: Sentence, at: Int, word: Word) {
  fn relink(change: Change) {
    store.attempt(
      change,
      if sentence.is_approved() {
        "Meaning changed, and sent back for approval."
      } else {
        "Meaning saved."
      },
    )
  }

  <MeaningButtons word={word} on.choose={relink(:choose_meaning(sentence.id, at, value))}/>
  if word.is_phrase() {
    <button class="small" on.click={relink(:split_phrase(sentence.id, at))}>
      "Read word by word"
    </button>
  }
  for phrase in lists.phrases_over(store.book, sentence.words, at) {
    <button class="small" on.click={relink(:join_phrase(sentence.id, phrase))}>
      <span><Message text="Read “{phrase}” as a phrase"/></span>
    </button>
  }
}
