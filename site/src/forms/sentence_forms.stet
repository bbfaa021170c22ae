// The forms that add and edit sentences.
import ../parts/draft_reading { DraftReading }
import ../parts/lesson_select { LessonSelect, RemovalNotice }
import ../parts/samoan_field { SamoanField }
import ../rules/change { Change }
import ../rules/entry { LessonId }
import ../rules/sentence { Sentence }
import ../rules/word { Word }
import ./change_dialog { ChangeDialog }

pub data SentenceDraft {
  text: Text = "",
  answered: List<Word> = [],
  translation: Text = "",
  lesson: LessonId? = none,
}

pub view AddSentence(start: SentenceDraft) {
  var draft = start
  live lesson = lesson_select.shown(@draft.lesson)

  <ChangeDialog
    title="Add a sentence"
    change={:add_sentence(@draft.text, @draft.answered, @draft.translation, @lesson)}
    accept="Add it"
    done="Sentence added. It’s waiting for a fluent speaker."
  >
    <SentenceFields draft={edit @draft}/>
    <label>
      "Use it in" <LessonSelect lesson={@draft.lesson} on.choose={@draft.lesson = value}/>
    </label>
    <RemovalNotice picked={@draft.lesson}/>
  </ChangeDialog>
}

pub view EditSentence(edited: Sentence) {
  var draft = SentenceDraft {
    text: edited.text(),
    translation: edited.translation,
    lesson: edited.lesson,
  }

  var started_from = edited.words
  live change = if @draft.text == edited.text() and @draft.answered.is_empty() {
    Change.translate(edited.id, @draft.translation)
  } else {
    Change.edit_sentence(edited.id, @draft.text, @draft.answered, @draft.translation)
  }

  // Samoan that hasn't been touched here follows the book, so new English can't put it back. Once
  // it has been, it goes on being read as an edit of the text that it started from.
  task follow_samoan {
    restart on edited.words

    was = word.written(@started_from)
    if edited.text() != was and @draft.answered.is_empty() {
      if @draft.text == was { @draft.text = edited.text() } else { @draft.answered = @started_from }
    }

    @started_from = edited.words
  }

  <ChangeDialog
    title="Edit the sentence"
    change={@change}
    accept="Save"
    done="Sentence saved, and sent for approval."
  >
    <SentenceFields draft={edit @draft} saved={edited.words}/>
  </ChangeDialog>
}

view SentenceFields(edit draft: SentenceDraft, saved: [Word] = []) {
  // A saved sentence that's typed out again is still an edit of that sentence.
  <SamoanField
    id="sentence"
    label="Samoan"
    text={edit @draft.text}
    on.afresh={if saved.is_empty() { @draft.answered = [] }}
    autofocus
  />
  <DraftReading
    text={@draft.text}
    answered={edit @draft.answered}
    saved={saved}
    lesson={@draft.lesson}
    can_add={false}
  />
  <label>"English" <input autocomplete="off" value={edit @draft.translation}/></label>
}

pub view AskForChange(sentence: Sentence, speaker: Str) {
  var comment = ""

  <ChangeDialog
    title="Ask for a change"
    change={:ask_for_change(sentence.id, speaker, @comment)}
    accept="Send it back"
    done="Your comment is on the sentence."
    shows_effects={false}
  >
    <p class="commented" lang="sm">{sentence.text()}</p>
    <SamoanField id="comment" label="What should change?" text={edit @comment} autofocus/>
  </ChangeDialog>
}
