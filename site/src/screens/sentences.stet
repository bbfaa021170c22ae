// Every sentence, newest first, to search or to narrow to those that need something.
import icons { Icon }
import widgets/tabs
import ../app { Layout }
import ../forms/forms
import ../forms/sentence_forms { SentenceDraft }
import ../parts/sentence_card { SentenceList }
import ../rules/search { Shelf }
import ../store

view Sentences(edit find: Text = "", edit shelf: Shelf = :every_one) at "/sentences" in Layout {
  live found = search.sentences(store.book, @find)

  <title>"Sentences · Word Book"</title>
  <header>
    <hgroup>
      <h1>"Sentences"</h1>
      <p>
        "Under each word is its meaning, and the lesson that teaches it. Press a word for more."
      </p>
    </hgroup>
    <button class="primary" on.click={forms.open(:add_sentence(SentenceDraft {}))}>
      <Icon name={icons.plus}/>"Add a sentence"
    </button>
  </header>
  <div class="stack">
    <div class="row">
      <input
        type="search"
        aria-label="Search sentences"
        placeholder="Search in Samoan or English"
        value={edit @find}
      />
    </div>
    <tabs.Tabs
      id="shelves"
      aria-label="Which sentences"
      items={Shelf.all}
      selected={@shelf}
      on.select={@shelf = value}
    >
      view label(tab) {
        "{tab.label} ({@found.count(each => tab.holds(store.book, each))})"
      }
    </tabs.Tabs>
    <tabs.Panel id="shelves">
      <SentenceList
        sentences={@found.filter(each => @shelf.holds(store.book, each))}
        empty={
          if search.is_blank(@find) { @shelf.when_empty } else { "No sentence here matches that." }
        }
      />
    </tabs.Panel>
  </div>
}
