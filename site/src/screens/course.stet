// The whole course at a glance: each lesson, whether it's ready, and the words that it teaches.
import ../app { Layout }
import ../parts/labels { EntryLabel, LessonNumber, ReadyBadge }
import ../rules/entry { Lesson }
import ../rules/lists
import ../rules/readiness
import ../store

view Course() at "/" in Layout {
  live lessons = store.book.lessons
  live ready = @lessons.count(lesson => readiness.standing(store.book, lesson.id).is_ready())

  <title>"Samoan Course Word Book"</title>
  <header>
    <hgroup>
      <h1>"The course"</h1>
      <p id="summary">
        "{@ready} of {@lessons.size.with_noun("lesson", "lessons")} ready · "
        "{store.book.entries.size.with_noun("word", "words")} · "
        {store.book.sentences.size.with_noun("sentence", "sentences")}
      </p>
    </hgroup>
  </header>
  <ol class="lessons">
    for at, lesson in @lessons key lesson.id {
      <li class="lesson tint-{labels.hue(at + 1)}">
        <LessonHeading lesson={lesson} number={at + 1}/>
        <ul class="chips">
          for entry in lists.words_in(store.book, lesson.id) {
            <li><EntryLabel entry={entry}/></li>
          }
        </ul>
      </li>
    }
  </ol>
}

view LessonHeading(lesson: Lesson, number: Int) {
  live standing = readiness.standing(store.book, lesson.id)

  <div class="lesson-heading">
    <LessonNumber number={number}/>
    <h2><a href="/lessons/{Int(lesson.id)}">{lesson.title}</a></h2>
    <ReadyBadge standing={@standing}/>
    <p class="muted">{labels.explain(@standing)}</p>
  </div>
}
