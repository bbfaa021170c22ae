// One entry: what it means, the words that it goes with or could be taken for, and where it's used.
import icons { Icon }
import widgets/combobox
import ../app { Layout, Missing }
import ../forms/forms
import ../parts/labels { EntryChips, EntryLabel, EntryLink }
import ../parts/sentence_card { SentenceList }
import ../rules/entry { Entry, EntryId }
import ../rules/lists
import ../rules/search
import ../rules/syllabus
import ../store

view WordScreen(id: Int) at "/words/{id}" in Layout {
  if store.book.entries.get(EntryId(id)) is some(shown) {
    <title>"{shown.spelling} · Word Book"</title>
    <Heading shown={shown}/>
    <div class="columns">
      <Counterparts shown={shown}/>
      <Confusable shown={shown}/>
    </div>
    <Phrases shown={shown}/>
    <section>
      <h2>"Sentences that use it"</h2>
      <SentenceList
        sentences={lists.newest_first(store.book).filter(each => each.uses(shown.id))}
        empty="No sentence uses this word yet."
      />
    </section>
  } else {
    <Missing what="word"/>
  }
}

view Heading(shown: Entry) {
  <header>
    <hgroup>
      <h1 class="headword" lang="sm">{shown.spelling}</h1>
      <p class="definition">{shown.meaning}</p>
      <p id="facts">
        "{shown.register.label} · "
        if store.book.lesson(shown.lesson) is some(lesson) {
          <a href="/lessons/{Int(lesson.id)}">
            "Lesson {syllabus.lesson_name(store.book.lessons, lesson.id)}"
          </a>
        } else {
          "Not taught yet"
        }
        if shown.note != "" { " · {shown.note}" }
      </p>
    </hgroup>
    <div class="row">
      <button class="primary" on.click={forms.open(:respell(shown.id))}>
        <Icon name={icons.spell_check}/>"Correct spelling"
      </button>
      <button on.click={forms.open(:move_entry(shown.id, shown.lesson))}>"Move"</button>
      <button on.click={forms.open(:describe_entry(shown.id))}>"Edit"</button>
      <button class="ghost" on.click={forms.open(:remove_entry(shown.id))}>"Remove"</button>
    </div>
  </header>
}

view Counterparts(shown: Entry) {
  var typed = ""
  live other_register = if shown.register == :everyday { "respectful" } else { "everyday" }
  live linked = store.book.counterparts(shown.id)
  live offered = search.entries(store.book, @typed)
    .filter(each => each.register != shown.register and not @linked.has(each))

  fn link(other: Entry) {
    store.attempt(:pair(shown.id, other.id), "Linked “{shown.spelling}” and “{other.spelling}”.")
    @typed = ""
  }

  <section id="counterparts">
    <h2>
      if shown.register == :everyday { "Respectful counterparts" } else { "Everyday counterparts" }
    </h2>
    if not @linked.is_empty() {
      <ul class="chips" tabindex="-1">
        for other in @linked {
          <li class="tint-{labels.hue(store.book.lesson_number(other.lesson))}">
            <EntryLink entry={other}/>
            <button
              class="ghost icon small"
              aria-label="Unlink {other.spelling}"
              on.click={store.attempt(:unpair(shown.id, other.id), "Unlinked “{other.spelling}”.")}
            >
              <Icon name={icons.x}/>
            </button>
          </li>
        }
      </ul>
    }
    <combobox.Combobox
      aria-label="Link a counterpart"
      placeholder="Search the {@other_register} words to link one"
      mode={:auto_highlight}
      text={@typed}
      options={@offered.first_items(20)}
      no_options="No {@other_register} word matches. Add it to the word list first."
      on.input={@typed = value}
      on.pick={link(value)}
    >
      view row(option) { <span><EntryLabel entry={option}/></span> }
    </combobox.Combobox>
  </section>
}

view Confusable(shown: Entry) {
  live others = lists.namesakes(store.book, shown.spelling).filter(each => each.id != shown.id)
    + lists.look_alikes(store.book, shown.spelling)

  <section id="confusable">
    <h2>"Not to be confused with"</h2>
    if @others.is_empty() {
      <p class="muted">"No other word has these letters."</p>
    } else {
      <EntryChips entries={@others}/>
    }
  </section>
}

view Phrases(shown: Entry) {
  live phrases = lists.phrases_with(store.book, shown)

  if @phrases.is_empty() { return }
  <section id="phrases">
    <h2>"Phrases with it, or with a look-alike"</h2>
    <EntryChips entries={@phrases}/>
  </section>
}
