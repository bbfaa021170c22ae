// Why the book won't make a change.

// A sentence is matched at every key press, which would be slow for a whole page of text.
pub const longest_sentence = 400

pub type Refusal =
  | gone
  | changed_meanwhile
  | full
  | no_title
  | no_spelling
  | stray_sign
  | loose_bar
  | no_meaning
  | already_listed(spelling: Text, meaning: Text)
  | no_words
  | too_long
  | no_translation
  | already_written
  | not_all_linked
  | no_speaker
  | no_comment
  | still_paired
  | not_counterparts
  | no_past
  | no_shared_past
  | not_a_download
  | nothing_new

pub fn Refusal.message(self) -> Text {
  match self {
    :gone => "That is no longer in the book."
    :changed_meanwhile => "That has just been changed in another tab. Please look at it again."
    :full => "This book is full, so nothing more can be added."
    :no_title => "Give the lesson a title."
    :no_spelling => "Type the Samoan word or phrase."
    :stray_sign => "A spelling has to begin and end with a letter or a glottal stop (ʻ)."
    :loose_bar =>
      "A bar on its own doesn’t make a long vowel. Take it out, and use the keys for ā ē ī ō ū."
    :no_meaning => "Say what it means in English."
    :already_listed(spelling, meaning) =>
      "“{spelling}” meaning “{meaning}” is already in the word list."
    :no_words => "Type a sentence in Samoan."
    :too_long => "A sentence can have up to {longest_sentence} characters. Enter this one in parts."
    :no_translation => "Give the English translation."
    :already_written => "That sentence is there already, with the same translation."
    :not_all_linked => "Every word needs its meaning before the sentence can be approved."
    :no_speaker => "Type your name first, so that the others know who to ask."
    :no_comment => "Say what should change."
    :still_paired => "Unlink its counterparts before you change how it’s used."
    :not_counterparts => "A link joins an everyday word to a respectful one."
    :no_past => "It was saved before copies could be combined, so it shares no past with this book."
    :no_shared_past =>
      "It shares no past with this book, since they don’t go back to the same download."
    :not_a_download => "It isn’t as the page downloaded it, so there’s no telling what’s new in it."
    :nothing_new => "It has nothing new for this book."
  }
}
