// A field for Samoan, with keys for the letters that most keyboards lack.
import browser
import unicode
import ../rules/word

table ExtraKey | letter: Str | label: Str {
  a            | "ā"         | "Long a"
  e            | "ē"         | "Long e"
  i            | "ī"         | "Long i"
  o            | "ō"         | "Long o"
  u            | "ū"         | "Long u"
  stop         | "ʻ"         | "Glottal stop"
}

// `on.afresh` is called when an edit leaves none of the words that were there.
pub view SamoanField(id: HtmlName, label: Str, edit text: Text, on.afresh, ...input) {
  // This is noted before each edit, but only acted on after it, since Enter begins one too. A paste
  // that's made by a script, as in a test, has no `beforeinput`.
  var are_words_selected = false

  // The text before and after the selection, which the browser counts in UTF-16 units.
  fn unselected() -> (Text, Text) {
    field = document.get_element_by_id(id)?.as<HTMLInputElement>()
    size = @text.utf16_size()
    (start, end) = (field?.selection_start else size, field?.selection_end else size)
    (String.slice(@text, 0, start), String.slice(@text, end, size))
  }

  fn keeps_no_word() -> Bool {
    (before, after) = unselected()
    word.split(before + after).is_empty()
  }

  // The letter takes the place of the selection.
  fn insert(letter: Str) {
    if keeps_no_word() { on.afresh() }
    (before, after) = unselected()
    @text = before + letter + after
    Window.focus(id)
    Window.place_caret(id, before + letter)
  }

  <div class="samoan-field">
    <label for={id}>{label}</label>
    <div class="extra-keys" role="group" aria-label="Samoan letters">
      for extra in ExtraKey.all {
        <button
          type="button"
          class="small"
          lang="sm"
          aria-label={extra.label}
          data-tip={
            if extra == :stop {
              "Glottal stop. Typing ' works too."
            } else {
              "Shift gives a capital."
            }
          }
          on.click={insert(if event.shift { unicode.upper(extra.letter) } else { extra.letter })}
        >
          {extra.letter}
        </button>
      }
    </div>
    <input
      id={id}
      lang="sm"
      autocomplete="off"
      autocapitalize="off"
      spellcheck="false"
      value={edit @text}
      on.beforeinput={@are_words_selected = keeps_no_word()}
      on.paste={@are_words_selected = keeps_no_word()}
      on.input={if @are_words_selected or word.split(value).is_empty() { on.afresh() }}
      ...
    />
  </div>
}
