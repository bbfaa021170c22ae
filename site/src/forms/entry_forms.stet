// The forms that add and change the entries of the word list.
import router
import ../parts/labels { EntryLabel, Message }
import ../parts/lesson_select { LessonSelect, RemovalNotice }
import ../parts/samoan_field { SamoanField }
import ../rules/book { NewEntry }
import ../rules/entry { Entry, EntryId, LessonId, Register }
import ../rules/lists
import ../rules/preview
import ../rules/word
import ../store
import ./change_dialog { ChangeDialog }

pub view MoveEntry(moved: Entry, to: LessonId?) {
  var lesson = to

  <ChangeDialog
    title="Move “{moved.spelling}” ({moved.meaning})"
    change={:move_entry(moved.id, lesson_select.shown(@lesson))}
    accept="Move it"
    done="Moved “{moved.spelling}”."
    unaffected="No sentence uses this word."
  >
    <label>"Teach it in" <LessonSelect lesson={@lesson} on.choose={@lesson = value}/></label>
    <RemovalNotice picked={@lesson}/>
  </ChangeDialog>
}

pub view AddEntry(start: NewEntry) {
  var new = start
  var vouched_for: EntryId? = none  // The meaning that the sentences so far are said to have.
  live spelling = book.headword(@new.spelling) catch _ { "" }
  live namesakes = lists.namesakes(store.book, @spelling)
  live keeps_links = @namesakes.any(each => @vouched_for == each.id)
  live lesson = lesson_select.shown(@new.lesson)

  <ChangeDialog
    title="Add a word or phrase"
    change={:add_entry(NewEntry { ..@new, lesson: @lesson }, @keeps_links)}
    accept="Add it"
    done="Added “{@spelling}”."
  >
    <SamoanField
      id="spelling"
      label="Samoan"
      text={edit @new.spelling}
      autofocus={start.spelling == ""}
    />
    <Similar spelling={@spelling}/>
    <label>
      "Meaning"
      <input autocomplete="off" autofocus={start.spelling != ""} value={edit @new.meaning}/>
    </label>
    <div class="columns">
      <RegisterField register={edit @new.register}/>
      <label>
        "Teach it in" <LessonSelect lesson={@new.lesson} on.choose={@new.lesson = value}/>
      </label>
    </div>
    <RemovalNotice picked={@new.lesson}/>
    <label>"Note (optional)" <input autocomplete="off" value={edit @new.note}/></label>
    if @namesakes is [only] and store.book.sentences.any((_, each) => each.uses(only.id)) {
      <label>
        <input
          type="checkbox"
          checked={@keeps_links}
          on.change={@vouched_for = if checked { only.id } else { none }}
        />
        "In the sentences so far, it always means “{only.meaning}”"
      </label>
    }
  </ChangeDialog>
}

view RegisterField(edit register: Register) {
  <label>
    "Used as"
    <select value={edit @register}>
      for choice in Register.all { <option value={choice.name}>{choice.label}</option> }
    </select>
  </label>
}

// Points out the entries that a spelling could be mistaken for, apart from the one that's being
// edited.
view Similar(spelling: Str, except: EntryId? = none) {
  live namesakes = lists.namesakes(store.book, spelling).filter(each => except != each.id)
  live look_alikes = lists.look_alikes(store.book, spelling).filter(each => except != each.id)

  if not @namesakes.is_empty() {
    <p class="note similar">
      "Already listed: {labels.names(@namesakes, " and ")}. This will be a separate meaning."
    </p>
  }
  if not @look_alikes.is_empty() {
    <p class="note similar">
      "Looks like {labels.names(@look_alikes, " and ")}. The marks make it a different word."
    </p>
  }
}

pub view Respell(corrected: Entry) {
  var typed = corrected.spelling
  live spelling = book.headword(@typed) catch _ { "" }
  live left_alone = preview.with_namesakes(store.book, corrected)
  live containing = preview.containing(store.book, corrected)
  live phrases = @containing.count(each => word.is_several_words(each.spelling))

  <ChangeDialog
    title="Correct “{corrected.spelling}” ({corrected.meaning})"
    change={:respell(corrected.id, @typed)}
    accept="Correct it"
    done="Corrected “{corrected.spelling}” to “{@spelling}”."
    unaffected={
      if @phrases > 0 { "No sentence will change." } else { "No sentence uses this word." }
    }
  >
    <SamoanField id="spelling" label="Correct spelling" text={edit @typed} autofocus/>
    <Similar spelling={@spelling} except={corrected.id}/>
    if not @containing.is_empty() {
      <Containing spelling={corrected.spelling} entries={@containing} phrases={@phrases}/>
    }
    if not @left_alone.is_empty() {
      <details class="left-alone">
        <summary>
          "In {@left_alone.size.with_noun("sentence", "sentences")}, “{corrected.spelling}” isn’t linked to this meaning, and is left alone."
        </summary>
        for sentence in @left_alone { <p lang="sm">{sentence.text()}</p> }
      </details>
    }
  </ChangeDialog>
}

// The entries that keep the old spelling. Any that isn't a phrase is another meaning of the word.
view Containing(spelling: Str, entries: [Entry], phrases: Int) {
  live uses = lists.sentence_counts(store.book)
  live counts = counted(phrases, entries.size - phrases)

  <details class="left-alone containing">
    <summary>
      <span><Message text="“{spelling}” is also in {@counts}, and is left alone there."/></span>
    </summary>
    <ul>
      for entry in entries {
        sentences = @uses.get(entry.id) else 0
        <li><EntryLabel entry={entry}/>" · {sentences.with_noun("sentence", "sentences")}"</li>
      }
    </ul>
  </details>
}

fn counted(phrases: Int, words: Int) -> Text {
  var counts = List<Text>()
  if phrases > 0 { counts.push(phrases.with_noun("phrase", "phrases")) }
  if words > 0 { counts.push(words.with_noun("other entry", "other entries")) }
  counts.join(" and ")
}

pub view DescribeEntry(described: Entry) {
  var meaning = described.meaning
  var register = described.register
  var note = described.note

  <ChangeDialog
    title="Edit “{described.spelling}”"
    change={:describe_entry(described.id, @meaning, @register, @note)}
    accept="Save"
    done="Saved “{described.spelling}”."
  >
    <label>"Meaning" <input autocomplete="off" value={edit @meaning}/></label>
    <p class="muted">
      "This rewords the meaning in every sentence. For a different meaning, add another word."
    </p>
    <RegisterField register={edit @register}/>
    <label>"Note (optional)" <input autocomplete="off" value={edit @note}/></label>
  </ChangeDialog>
}

pub view RemoveEntry(removed: Entry) {
  <ChangeDialog
    title="Remove “{removed.spelling}” ({removed.meaning})?"
    change={:remove_entry(removed.id)}
    accept="Remove it"
    done="Removed “{removed.spelling}”."
    unaffected="No sentence uses this word."
    is_destructive={true}
    on.saved={router.replace("/words")}
  >
    <p>"Sentences that use it keep their text, but the word there loses its meaning."</p>
  </ChangeDialog>
}
