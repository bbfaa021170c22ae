// The whole course at a glance: each lesson, whether it's ready, and the words that it teaches.
import icons { Icon }
import extra/sortable
import ../app { Layout }
import ../forms/forms
import ../parts/empty_book_button { EmptyBookButton }
import ../parts/labels { EntryLink, LessonNumber, ReadyBadge, RespectfulMark }
import ../parts/trial { Trial }
import ../rules/entry { EntryId, Lesson }
import ../rules/lists
import ../rules/readiness
import ../rules/sample
import ../store

view Course() at "/" in Layout {
  live lessons = store.book.lessons
  live ready = @lessons.count(lesson => readiness.standing(store.book, lesson.id).is_ready())

  <title>"Samoan Course Word Book"</title>
  <header>
    <hgroup>
      <h1>"The course"</h1>
      <p id="summary">
        "{@ready} of {@lessons.size.with_noun("lesson", "lessons")} ready · "
        "{store.book.entries.size.with_noun("word", "words")} · "
        {store.book.sentences.size.with_noun("sentence", "sentences")}
      </p>
    </hgroup>
    if sample.is_in(store.book) {
      <div class="row sample-notice">
        <small>"This is a sample to practice on. No real speaker has checked it."</small>
        <EmptyBookButton/>
      </div>
    }
  </header>
  <Trial key={sample.is_in(store.book)}/>
  <section>
    <header>
      <hgroup>
        <h2>"Lessons"</h2>
        <p>
          "Drag a word to another lesson to preview the move."
          <RespectfulMark/>
          " marks a respectful word."
        </p>
      </hgroup>
      <div class="row">
        <button disabled={@lessons.size < 2} on.click={forms.open(:order_lessons)}>
          "Reorder"
        </button>
        <button on.click={forms.open(:add_lesson)}><Icon name={icons.plus}/>"Add a lesson"</button>
      </div>
    </header>
    if @lessons.is_empty() {
      <p class="empty">"Begin by adding a lesson, and then the words that it teaches."</p>
    }
    <Board/>
  </section>
}

// A word that's dropped in another lesson isn't moved until its preview has been accepted.
view Board() {
  live lessons = store.book.lessons
  live rows = @lessons.map(lesson => lists.words_in(store.book, lesson.id))
    + [lists.words_in(store.book, none)]
  live board = sortable.board(
    @rows,
    entry => entry.id,
    entry => "{entry.spelling}, {entry.meaning}",
    flow: :across,
    on.move: propose(value),
  )

  fn propose(move: sortable.Move<EntryId>) {
    if move.to.list == move.from.list { return }
    forms.open(:move_entry(move.id, @lessons.get(move.to.list)?.id))
  }

  <ol class="lessons">
    for at, lesson in @lessons key lesson.id {
      <li class="lesson tint-{labels.hue(at + 1)}">
        <LessonHeading lesson={lesson} number={at + 1}/>
        <sortable.Column
          board={@board}
          index={at}
          label="Words in {lesson.title}"
          class="chips"
          row={EntryLink}
        />
      </li>
    }
  </ol>
  <div class="lesson unplaced tint-0">
    <div>
      <h2>"Not taught yet"</h2>
      <p class="muted">"Words that are waiting for a lesson."</p>
    </div>
    <sortable.Column
      board={@board}
      index={@lessons.size}
      label="Words not taught yet"
      class="chips"
      row={EntryLink}
    />
  </div>
}

view LessonHeading(lesson: Lesson, number: Int) {
  live standing = readiness.standing(store.book, lesson.id)

  <div class="lesson-heading">
    <LessonNumber number={number}/>
    <h2><a href="/lessons/{Int(lesson.id)}">{lesson.title}</a></h2>
    <ReadyBadge standing={@standing}/>
    <p class="muted">{labels.explain(@standing)}</p>
  </div>
}
