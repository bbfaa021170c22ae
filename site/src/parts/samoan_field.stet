// A field for Samoan, with keys for the letters that most keyboards lack.
import browser
import unicode

table ExtraKey | letter: Str | label: Str {
  a            | "ā"         | "Long a"
  e            | "ē"         | "Long e"
  i            | "ī"         | "Long i"
  o            | "ō"         | "Long o"
  u            | "ū"         | "Long u"
  stop         | "ʻ"         | "Glottal stop"
}

pub view SamoanField(id: HtmlName, label: Str, edit text: Text, ...input) {
  // The letter takes the place of the selection. The browser counts that in UTF-16 units.
  fn insert(letter: Str) {
    field = document.get_element_by_id(id)?.as<HTMLInputElement>() else return
    size = @text.utf16_size()
    typed = String.slice(@text, 0, field.selection_start else size) + letter
    @text = typed + String.slice(@text, field.selection_end else size, size)
    Window.focus(id)
    Window.place_caret(id, typed)
  }

  <div class="samoan-field">
    <label for={id}>{label}</label>
    <div class="extra-keys" role="group" aria-label="Samoan letters">
      for extra in ExtraKey.all {
        <button
          type="button"
          class="small"
          lang="sm"
          aria-label={extra.label}
          data-tip={
            if extra == :stop {
              "Glottal stop. Typing ' works too."
            } else {
              "Shift gives a capital."
            }
          }
          on.click={insert(if event.shift { unicode.upper(extra.letter) } else { extra.letter })}
        >
          {extra.letter}
        </button>
      }
    </div>
    <input
      id={id}
      lang="sm"
      autocomplete="off"
      autocapitalize="off"
      spellcheck="false"
      value={edit @text}
      ...
    />
  </div>
}
