// A place to see where a sentence would fit, without adding it.
import ../forms/forms
import ../forms/sentence_forms { SentenceDraft }
import ../rules/readiness
import ../rules/refusal { Refusal }
import ../rules/sample
import ../rules/spelling
import ../rules/word { Word }
import ../store
import ./draft_reading { DraftReading }
import ./samoan_field { SamoanField }

pub view Trial() {
  var text = sample.sentence_to_try(store.book)
  var answered = List<Word>()

  fn add() {
    words = store.book.read(@text, @answered) catch _ { List<Word>() }
    lesson =
      readiness.earliest_lesson(store.book, words).map(number => store.book.lessons[number - 1].id)
    forms.open(:add_sentence(SentenceDraft { text: @text, answered: @answered, lesson }))
  }

  <form class="trial" on.submit={add()}>
    <SamoanField
      id="trial"
      label="Try a sentence"
      placeholder="Type in Samoan, to see which lesson it fits"
      text={edit @text}
      on.afresh={@answered = []}
    />
    if spelling.has_loose_bar(@text) {
      <p class="alert danger" role="alert">{Refusal.loose_bar.message()}</p>
    }
    <DraftReading text={@text} answered={edit @answered} lesson={none} can_add={true}/>
    if not @text.is_blank() { <button class="primary">"Add to the book…"</button> }
  </form>
}
