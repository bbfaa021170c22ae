// Where a fluent speaker goes through the sentences that are new or have changed.
import icons { Icon }
import storage
import widgets/toasts
import ../app { Layout }
import ../forms/forms
import ../parts/labels { EntryLabel, Message }
import ../parts/sentence_card { SentenceCard }
import ../rules/batches { Batch, Cause, batches }
import ../rules/entry { Entry }
import ../rules/lists
import ../rules/refusal { Refusal }
import ../rules/sentence { Reason, Sentence }
import ../rules/syllabus
import ../store

live speaker = storage.slot<Text>("speaker", "")

pub fn remember_speaker(name: Text) { @speaker.set(name) }

view ReviewScreen() at "/review" in Layout {
  live waiting = lists.unapproved(store.book).filter(sentence => not sentence.needs_a_change())
  live returned = lists.unapproved(store.book).filter(sentence => sentence.needs_a_change())

  <title>"Review · Word Book"</title>
  <header>
    <hgroup>
      <h1>"Review"</h1>
      <p>
        "For a fluent speaker: is each sentence good Samoan, and does it mean what it says here?"
      </p>
    </hgroup>
    <label>
      "Your name"
      <input
        id="speaker"
        autocomplete="name"
        value={@speaker.value}
        on.input={remember_speaker(value)}
      />
    </label>
  </header>
  <Batches/>
  <section id="waiting" tabindex="-1">
    <h2>"Waiting for a speaker ({@waiting.size})"</h2>
    if @waiting.is_empty() { <p class="empty">"Mālō! Nothing is waiting for you."</p> }
    <Queue sentences={@waiting}/>
  </section>
  if not @returned.is_empty() {
    <section id="returned">
      <h2>"Waiting for a change ({@returned.size})"</h2>
      <Queue sentences={@returned}/>
    </section>
  }
}

view Batches() {
  live all = batches(store.book)

  if @all.is_empty() { return }
  <section id="batches">
    <h2>"Corrections and moves ({@all.size})"</h2>
    <p class="muted">
      "In each line’s sentences, nothing else has changed since they were approved."
    </p>
    <div class="batches" tabindex="-1">
      for batch in @all row_height 70 {
        <BatchLine batch={batch} is_only={@all.size == 1}/>
      }
    </div>
  </section>
}

view BatchLine(batch: Batch, is_only: Bool) {
  live count = "{batch.sentences.size.with_commas()} sentences"
  word = store.book.entries.get(batch.cause.word) else return

  fn approve() {
    if not has_name() { return }
    store.attempt(:approve_batch(batch.sentences, @speaker.value), "Approved {@count}.")

    // The whole list goes with its last line, and couldn't take the focus.
    if is_only { Window.focus("waiting") }
  }

  <div class="batch" role="group" aria-label="{word.spelling} ({word.meaning})">
    <details>
      <summary>
        <span>
          <EntryLabel entry={word}/>" · "<Message text={describe_cause(batch.cause, word)}/>
        </span>
      </summary>
      <ul>
        for sentence in batch.sentences row_height 56 {
          <li>
            <p lang="sm">{sentence.text()}</p><p class="translation">{sentence.translation}</p>
          </li>
        }
      </ul>
    </details>
    <button class="primary" on.click={approve()}>
      <Icon name={icons.check}/>"Approve {@count}"
    </button>
  </div>
}

fn describe_cause(cause: Cause, word: Entry) -> Text {
  var changes = List<Text>()
  if cause.was is some(was) { changes.push("corrected from “{was}” to “{word.spelling}”") }
  if cause.is_moved and store.book.lesson(word.lesson) is none {
    changes.push("no longer in a lesson")
  } else if cause.is_moved {
    changes.push("moved to lesson {syllabus.lesson_name(store.book.lessons, word.lesson)}")
  }

  changes.join(", and ")
}

view Queue(sentences: [Sentence]) {
  <div class="sentences" tabindex="-1">
    for sentence in sentences row_height 260 {
      <SentenceCard sentence={sentence}><Verdict sentence={sentence}/></SentenceCard>
    }
  </div>
}

view Verdict(sentence: Sentence) {
  // The card itself shows a comment that hasn't been acted on.
  live history = sentence.history()

  fn approve() {
    if not has_name() { return }
    store.attempt(:approve(sentence, @speaker.value), "Approved “{sentence.text()}”")
  }

  <div class="verdict">
    <ul class="reasons">
      for at, reason in @history key at { <li><Message text={describe(reason)}/></li> }
      if not sentence.is_all_linked() { <li>{Refusal.not_all_linked.message()}</li> }
    </ul>
    <div class="row">
      <button
        aria-label="Ask for a change to {sentence.text()}"
        on.click={if has_name() { forms.open(:ask_for_change(sentence.id, @speaker.value)) }}
      >
        "Ask for a change"
      </button>
      <button
        class="primary"
        aria-label="Approve {sentence.text()}"
        disabled={not sentence.is_all_linked()}
        on.click={approve()}
      >
        <Icon name={icons.check}/>"Approve"
      </button>
    </div>
  </div>
}

// Sends the speaker to the field for their name, if that's blank.
fn has_name() -> Bool {
  if not @speaker.value.is_blank() { return true }
  toasts.show(Refusal.no_speaker.message(), kind: :warning)
  Window.focus("speaker")
  false
}

fn describe(reason: Reason) -> Text {
  match reason {
    :added => "New sentence."
    :edited(was, meant) => "Edited. It was “{was}” ({meant})"
    :relinked(word) => "The meaning of “{word}” changed."
    :respelled(was, now) | :recapitalized(was, now) => "“{was}” was corrected to “{now}”."
    :moved(word, some(lesson)) => "“{word}” moved to the lesson “{lesson}”."
    :moved(word, none) => "“{word}” is no longer in a lesson."
    :lapsed(name) => "{name} approved it without seeing what was changed in another copy."
    :comment(name, text) => "{name} said: {text}"
  }
}
