// A sentence with each word's meaning, and the lesson that teaches it, written underneath.
import ../rules/entry { EntryId, LessonId }
import ../rules/lists
import ../rules/readiness
import ../rules/spelling
import ../rules/word { Word }
import ../store
import ./labels { EntryLabel, RespectfulMark }

// `lesson` is the one that the sentence is in, where words that come too soon are marked.
pub view Gloss(words: [Word], lesson: LessonId?, selected: Int?, on.select: Int) {
  <div class="gloss">
    for at, word in words key at {
      <button
        type="button"
        class="plain word tint-{labels.hue(readiness.taught_in(store.book, word))}"
        class.too-soon={readiness.is_untaught(store.book, lesson, word)}
        class.unlinked={word.entry is none}
        aria-expanded={selected == at}
        on.click={on.select(at)}
      >
        <span lang="sm">{word.before}<span class="letters">{word.text}</span>{word.after}</span>
        <Caption word={word}/>
      </button>
    }
  </div>
}

view Caption(word: Word) {
  <small>
    if word.entry is some(id) and store.book.entries.get(id) is some(linked) {
      <span class="caption">{linked.meaning}</span>
      if linked.register == :respectful { <RespectfulMark/> }
      if store.book.lesson_number(linked.lesson) is some(number) {
        <sup><span class="sr-only">", lesson "</span>"{number}"</sup>
      }
    } else if entry.meanings(store.book.entries, word.text).is_empty() {
      <span class="caption">"not listed"</span>
    } else {
      <span class="caption">"which?"</span>
    }
  </small>
}

// A button for each meaning that a word's spelling has, unless there's nothing to choose.
pub view MeaningButtons(word: Word, on.choose: EntryId) {
  choices = lists.namesakes(store.book, word.text)

  if word.entry is not none and choices.size == 1 { return }
  for choice in choices {
    <button
      type="button"
      class="small"
      aria-pressed={word.entry == choice.id}
      on.click={on.choose(choice.id)}
    >
      <EntryLabel entry={choice}/>
    </button>
  }
}

// What's said about the word at `at`, in a sentence that's in `lesson`.
pub fn remark(words: [Word], at: Int, lesson: LessonId?) -> Text {
  linked = store.book.entries[words[at].entry else return question(words, at)]
  name = "“{linked.spelling}” ({linked.meaning})"
  number = store.book.lesson_number(linked.lesson) else return "{name} isn’t taught in any lesson."
  if readiness.is_untaught(store.book, lesson, words[at]) {
    "{name} isn’t taught until lesson {number}."
  } else {
    "{name} is taught in lesson {number}."
  }
}

fn question(words: [Word], at: Int) -> Text {
  text = words[at].text
  is_repeated = words.count(other => spelling.same(other.text, text)) > 1
  place = if is_repeated { " (word {at + 1})" } else { "" }
  match entry.meanings(store.book.entries, text).size {
    0 => "“{text}” isn’t in the word list.{hint(text)}"
    1 => "Is this what “{text}”{place} means here?"
    else => "Which meaning does “{text}”{place} have here?"
  }
}

fn hint(text: Str) -> Text {
  similar = lists.look_alikes(store.book, text)
  if similar.is_empty() { "" } else { " Did you mean {labels.names(similar, " or ")}?" }
}

// Where a sentence could first be used, or why it can't be yet.
pub fn earliest_text(words: [Word]) -> Text {
  if readiness.earliest_lesson(store.book, words) is some(number) {
    return "Fits from lesson {number}"
  }

  if words.any(word => word.entry is none) {
    "No lesson fits until each word has a meaning"
  } else {
    "No lesson fits until each word is taught"
  }
}
