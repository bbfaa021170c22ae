// A sentence as it's shown on every screen, with whatever it still needs and the means to give it.
import icons { Icon }
import ../forms/forms
import ../rules/entry { LessonId }
import ../rules/readiness
import ../rules/sentence { Sentence }
import ../store
import ./gloss { Gloss }
import ./lesson_select { LessonSelect }
import ./word_note { WordNote }

pub view SentenceList(sentences: [Sentence], empty: Str) {
  if sentences.is_empty() { <p class="empty">{empty}</p> }
  <div class="sentences" tabindex="-1">
    for sentence in sentences row_height 190 { <SentenceCard sentence={sentence}/> }
  </div>
}

// The children go at the foot of the card.
pub view SentenceCard(sentence: Sentence, children: view()) {
  var selected: Int? = none

  <article class="sentence" aria-label={sentence.text()}>
    <Gloss
      words={sentence.words}
      lesson={sentence.lesson}
      selected={@selected}
      on.select={@selected = if @selected == value { none } else { value }}
    />
    <p class="translation">{sentence.translation}</p>
    for at, word in sentence.words key at {
      if @selected == at
          or word.entry is none
          or readiness.is_untaught(store.book, sentence.lesson, word) {
        <WordNote sentence={sentence} at={at} is_selected={@selected == at}/>
      }
    }
    if sentence.request() is some(request) {
      <p class="note comment"><span><b>"{request.speaker}: "</b>{request.text}</span></p>
    }
    <CardFooter sentence={sentence}/>
    children()
  </article>
}

view CardFooter(sentence: Sentence) {
  fn place(lesson: LessonId?) {
    done = if store.book.lesson_number(lesson) is some(number) {
      "Sentence put in lesson {number}."
    } else {
      "Sentence taken out of its lesson."
    }

    store.attempt(:place_sentence(sentence.id, lesson), done)
  }

  <footer>
    <ReviewBadge sentence={sentence}/>
    <span class="earliest">{gloss.earliest_text(sentence.words)}</span>
    <div class="controls">
      <LessonSelect
        aria-label="Lesson for {sentence.text()}"
        lesson={sentence.lesson}
        on.choose={place(value)}
      />
      <button
        class="ghost icon"
        aria-label="Edit {sentence.text()}"
        data-tip="Edit"
        on.click={forms.open(:edit_sentence(sentence.id))}
      >
        <Icon name={icons.pencil}/>
      </button>
      <button
        class="ghost icon"
        aria-label="Delete {sentence.text()}"
        data-tip="Delete"
        on.click={store.attempt(:remove_sentence(sentence.id), "Sentence deleted.")}
      >
        <Icon name={icons.trash}/>
      </button>
    </div>
  </footer>
}

view ReviewBadge(sentence: Sentence) {
  if sentence.review is :approved(speaker) {
    <span class="badge success"><Icon name={icons.check}/>"Approved by {speaker}"</span>
  } else if sentence.needs_a_change() {
    <span class="badge danger">"Change asked for"</span>
  } else {
    <span class="badge warning">"Waiting for a speaker"</span>
  }
}
