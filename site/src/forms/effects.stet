// The preview of a change: the sentences and lessons that would differ from the saved book's.
import ../rules/book { Book }
import ../rules/entry { Lesson }
import ../rules/preview
import ../rules/readiness
import ../rules/sentence { Sentence }
import ../rules/word { Word }
import ../store

pub view Effects(after: Book, unaffected: Str) {
  live affected = preview.affected(store.book, after)

  <div class="effects" aria-live="polite">
    <ReadinessNotices after={after}/>
    if not @affected.is_empty() {
      <h3>"This affects {@affected.size.with_noun("sentence", "sentences")}"</h3>
      <ul class="list">
        for id in @affected key id row_height 85 {
          <Effect was={store.book.sentences[id]} now={after.sentences[id]} after={after}/>
        }
      </ul>
    } else if unaffected != "" {
      <p class="muted">{unaffected}</p>
    }
  </div>
}

pub view ReadinessNotices(after: Book) {
  live held_up = preview.ready_only_in(store.book, after)
  live mended = preview.ready_only_in(after, store.book)

  if not @held_up.is_empty() {
    <p class="alert warning">{notice(@held_up, "will no longer be ready", after)}</p>
  }
  if not @mended.is_empty() {
    <p class="alert success">{notice(@mended, "will be ready", after)}</p>
  }
}

// Several lessons go by the numbers that they'll have, as they do in the rows below.
fn notice(lessons: [Lesson], outcome: Str, after: Book) -> Text {
  if lessons is [only] { return "“{only.title}” {outcome}." }
  numbers = lessons.filter_map(lesson => after.lesson_number(lesson.id)).sorted()
  "{lessons.size} lessons {outcome}: {numbers.map(number => "{number}").join(", ")}."
}

view Effect(was: Sentence, now: Sentence, after: Book) {
  <li>
    <div>
      if now.text() != was.text() { <del lang="sm">{was.text()}</del> }
      <p lang="sm"><Marked words={now.words} earlier={was.words}/></p>
      <small>{now.translation}</small>
    </div>
    <div class="outcomes">
      if was.is_approved() and not now.is_approved() {
        <span class="badge warning">"Goes back for approval"</span>
      } else if not now.is_approved() {
        <span class="badge">"Still needs approval"</span>
      }
      if after.lesson_number(now.lesson) is some(number) {
        if readiness.uses_untaught(after, now) or not now.is_all_linked() {
          <span class="badge danger">"Holds up lesson {number}"</span>
        } else if readiness.uses_untaught(store.book, was) or not was.is_all_linked() {
          <span class="badge success">"Now fits lesson {number}"</span>
        }
      }
      <small>{earliest_change(was, now, after)}</small>
    </div>
  </li>
}

// The words that are new, or have a new link, are marked.
view Marked(words: [Word], earlier: [Word]) {
  for at, word in words key at {
    is_same = if words.size == earlier.size { earlier[at] == word } else { earlier.has(word) }
    {word.before}
    if is_same { {word.text} } else { <mark>{word.text}</mark> }
    {word.after}
  }
}

fn earliest_change(was: Sentence, now: Sentence, after: Book) -> Text {
  from = number_or_none(readiness.earliest_lesson(store.book, was.words))
  to = number_or_none(readiness.earliest_lesson(after, now.words))
  if from == to { "Earliest lesson: {to}" } else { "Earliest lesson: {from} → {to}" }
}

fn number_or_none(lesson: Int?) -> Text {
  if lesson is some(number) { "{number}" } else { "none" }
}
