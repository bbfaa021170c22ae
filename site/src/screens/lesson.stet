// One lesson: what holds it up, the words that it teaches, and its sentences.
import icons { Icon }
import ../app { Layout, Missing }
import ../forms/forms
import ../forms/sentence_forms { SentenceDraft }
import ../parts/labels { EntryChips, LessonNumber, ReadyBadge }
import ../parts/sentence_card { SentenceList }
import ../rules/book { NewEntry }
import ../rules/entry { Lesson, LessonId }
import ../rules/lists
import ../rules/readiness
import ../store

view LessonScreen(id: Int) at "/lessons/{id}" in Layout {
  if store.book.lesson_number(LessonId(id)) is some(number) {
    lesson = store.book.lessons[number - 1]
    <title>"{lesson.title} · Word Book"</title>
    <Heading lesson={lesson} number={number}/>
    <NewWords lesson={lesson}/>
    <Sentences lesson={lesson} number={number}/>
    <Neighbors number={number}/>
  } else {
    <Missing what="lesson"/>
  }
}

view Heading(lesson: Lesson, number: Int) {
  live standing = readiness.standing(store.book, lesson.id)

  <header>
    <hgroup>
      <h1 class="row"><LessonNumber number={number}/>{lesson.title}</h1>
      <p id="standing"><ReadyBadge standing={@standing}/>" {labels.explain(@standing)}"</p>
    </hgroup>
    <div class="row">
      <button on.click={forms.open(:rename_lesson(lesson.id))}>"Rename"</button>
      <button class="ghost" on.click={forms.open(:remove_lesson(lesson.id))}>"Remove"</button>
    </div>
  </header>
}

view NewWords(lesson: Lesson) {
  live words = lists.words_in(store.book, lesson.id)

  <section>
    <header>
      <h2>"New words"</h2>
      <button
        on.click={forms.open(:add_entry(NewEntry { spelling: "", meaning: "", lesson: lesson.id }))}
      >
        <Icon name={icons.plus}/>"Add a word"
      </button>
    </header>
    if @words.is_empty() { <p class="muted">"This lesson teaches no words yet."</p> }
    <EntryChips entries={@words}/>
  </section>
}

view Sentences(lesson: Lesson, number: Int) {
  live spare = lists.spare_sentences_for(store.book, number)

  <section id="in-lesson">
    <header>
      <h2>"Sentences"</h2>
      <button on.click={forms.open(:add_sentence(SentenceDraft { lesson: lesson.id }))}>
        <Icon name={icons.plus}/>"Add a sentence"
      </button>
    </header>
    <SentenceList
      sentences={lists.sentences_in(store.book, lesson.id)}
      empty="This lesson has no sentences yet."
    />
  </section>
  if not @spare.is_empty() {
    <section id="spare">
      <hgroup>
        <h2>"Could go here"</h2>
        <p>"These aren’t in a lesson, and this is the first where learners know every word."</p>
      </hgroup>
      <SentenceList sentences={@spare} empty=""/>
    </section>
  }
}

view Neighbors(number: Int) {
  <div class="row neighbors">
    if store.book.lessons.get(number - 2) is some(previous) {
      <a href="/lessons/{Int(previous.id)}"><Icon name={icons.arrow_left}/>" {previous.title}"</a>
    }
    if store.book.lessons.get(number) is some(next) {
      <a class="end" href="/lessons/{Int(next.id)}">
        "{next.title} "<Icon name={icons.arrow_right}/>
      </a>
    }
  </div>
}
