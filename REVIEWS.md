# Reviews

Bugs 1 to 6 below have been fixed. Bugs 7 and 8 are open.

## 9 January 2027, at a59a445

I used the built page in Chromium, with two browsers passing downloads back and forth. I tried odd
text, damaged and hand-edited files, two tabs, a full storage, double clicks and a held Enter key.
With 1,500 words and 2,000 sentences, no step took a second. I also ran 140,000 random histories
through the rules for copies. Nothing that I tried broke a claim. There are three bugs, all in
"Bring in a copy".

### Bugs, worst first

Each begins with the sample.

**1. A speaker's comment is lost without a word, and a line's button then approves its sentence.**

- Input: I correct "Sina" to "Sīna", and Mele opens my download. She asks for a change to "ʻO Sīna
  lou tina." ("This says wedge"), and corrects "Sīna" to "Sinā". Meanwhile I correct it to "Siina".
  I bring in her download, and leave the clash over the spelling at Mine.
- Right: her comment is among the sentence's reasons, and the line has 2 sentences, as it does in
  her book. README.md says that "a request that ends stays in Review's reasons", and that no line
  has a sentence "on which a speaker has asked for a change since".
- Seen: every count in the preview is 0, and her comment is nowhere in my book. The line says
  "Approve 3 sentences", and a press approves the one that she objected to. Once she brings in my
  next download, the comment is gone from her book too.
- It's also lost, unlisted, if she comments on "ʻO loʻo taumafa le aliʻi." and edits it, I edit it
  too, and Mine is picked.

**2. Sentences that a speaker approved in a copy get no line, if a correction crosses with that copy.**

- Input: I add "ʻO loʻo moe le teine." and "ʻO le teine lenei.", and Mele opens my download and
  approves both. Before her file comes back, I correct "teine" to "tēine". Each of us then brings in
  the other's download.
- Right: both Reviews have a line with "Approve 3 sentences", for those two and "ʻO loʻo ʻai le
  tēine.". All three were approved, and the correction is all that has happened since. The ticket
  asks for a line for each correction that has sent sentences back, and README.md's rule 15 for
  "missing none that belongs". That line does appear if I bring in her file before correcting.
- Seen: neither Review has a line. Even Mele's own book, where they were approved a moment before,
  says "New sentence." of both. So if a common word is corrected while new sentences are out for
  review, she has to approve each again singly, which is what the ticket set out to end.
- It's the same after a press. I correct "Sina" to "Sīna", Mele presses its button in her copy, and
  meanwhile I correct "ʻo" to "o". In both combined books, the line for "o" has 2 sentences and not
  4. It lacks "O Sīna loʻu igoa." and "O Sīna lou tina.", though she had approved their "Sīna".

**3. A sentence that neither side changed clashes, and "Mine" changes it and ends its approval.**

- Input: a copy adds the phrase "tofa soifua" (farewell) to lesson 1, and then corrects it to "tōfā
  soifua". I've changed nothing, and bring in its download.
- Right: the phrase is added, with no clash. "Tōfā soifua." stays word by word and approved, as it
  is in both books. By README.md, "a correction joins no phrase", and a clash takes two sides that
  differ.
- Seen: there's a clash in which Mine and Theirs both read "Tōfā soifua. (goodbye · goodbye)". With
  Mine, which is picked at first, the sentence becomes the one phrase "farewell", which neither
  choice showed. It loses its approval, and lesson 1 is no longer ready. The preview does warn of
  those two.

### Gaps that README.md names, for the owner to decide

I tried each of these, and it could hurt someone.

- **A line can name the wrong meaning.** Two approved sentences each had both meanings of "lava". I
  moved "lava" (very) to lesson 2, and had lessons 2 and 4 trade titles. Their line then said that
  "lava" (enough) had moved to lesson 4, which never happened.
- **A line can hide a new meaning that an earlier page saved.** On the page at c9a8577, I corrected
  "Sina", and chose "enough" in "Tālofa lava, Sīna!". Today's page puts that sentence in the line
  for "Sīna", which shows no meanings.
- **Two changed words put a sentence in neither line,** which is an open question. Removing a lesson
  of 30 words from the large book sent back 1,424 sentences, and left 481 to be approved singly.
- **Rewording a meaning ends no approval.** With "tālofa" reworded from "hello" to "go away", lesson
  1 was still ready.
- **A file is trusted.** One that I wrote by hand opened with 2,000 approvals that nobody gave.
- **Escape closes a form without asking,** and what was typed is lost.

## 9 January 2027, at feb6c2d: a second review

I used the built page in Chromium, and looked where the first review didn't. I tried one typed
sentence after another, Undo across a copy that was brought in, a full storage with two tabs open,
and forms that were open while another tab worked. I also tried dragging, the keyboard, odd
addresses, the spreadsheet, the word list's sorting with 50 lessons, and a phone's width. A preview
and a line of 1,037 sentences each showed them all. Nothing crashed, and nothing broke a claim.
There are five more bugs.

### Bugs, worst first

Each begins with the sample.

**4. A new sentence is given the meaning that was chosen for the one before, and doesn't ask.**

- Input: in "Try a sentence", I type "Tōfā, Sina!", choose "goodbye", and add it to the book. I
  clear the field, type "Tōfā le tama." (The boy sleeps.), and add that.
- Right: it asks which meaning "Tōfā" has, as it does after a reload, and with "sleep" it fits from
  lesson 3. SPEC.md says that the page "asks when a spelling has several meanings", and README.md's
  rule 2 that matching "doesn't guess". An empty field isn't "typing on".
- Seen: nothing asks. "Tōfā" is linked to "goodbye", and the sentence "Fits from lesson 2". The form
  picks lesson 2 and saves it there, with no warning that "tōfā" (sleep) isn't taught yet.
- It's the same for a last word: after choosing "very" in "E lelei lava.", "ʻUa lava." is saved with
  "very". Clearing the field in "Add a sentence" does it too.

**5. Undo erases another tab's saved work, after a save has failed.**

- Input: I have two tabs open, and the browser's storage is full (I filled it with another key). In
  the first, I add "maile" (dog), and the page says that it couldn't save. In the second, I delete
  "ʻO loʻo moe le pusi." and add "lima" (hand), which both save. Then I press Undo in the first.
- Right: "lima" stays. README.md says that Undo only lasts until "another tab changes the book".
- Seen: the first tab's Undo is still offered, and writes its old book over the saved one. "lima" is
  gone from both tabs and from storage, and the deleted sentence is back. Neither tab says so, and
  the second tab's Undo is now disabled, so nothing brings the work back.

**6. An undone correction doesn't reach the copies, and comes back, if Undo goes on past a copy that
was brought in.**

- Input: Mele opens my download and adds "moa" (chicken), and I bring that in. I correct "Sina" to
  "Sīna", and she brings in my download. Then I press Undo twice, and send her a new download.
- Right: her preview has "Sīna → Sina", as it does if I press Undo just once. README.md says that
  "undoing a change after it has been downloaded is a new change, which reaches the copies".
- Seen: she's told that my file "has nothing new", and keeps "Sīna". She adds a word, and I bring in
  her download. The correction that I took back returns as her work, with no clash to turn it down
  by. Its preview ends three approvals, and lesson 1 is no longer ready.

**7. A copy's link between counterparts is lost, and the preview doesn't name it.**

- Input: I correct "tina" (mother) to "tinā". Meanwhile a copy adds "tinā" (mother) and the
  respectful "faletua" (lady), and links the two. I bring in its download.
- Right: my "tinā" gets the link, as it does if I had added that word too, or else the preview says
  that the link is left out. By README.md's rule 13, "no work is lost that the preview didn't show".
- Seen: the preview adds "faletua", and leaves out their "tinā" since it repeats mine. It has no word
  of the link, and my "tinā" has no counterpart. The copy loses the link too when it brings in my
  next download, though that preview does list it.

**8. "Reorder" throws away what was dragged if another tab adds or removes a lesson.**

- Input: I press Reorder, and drag "Food and drink" to the top. Another tab adds the lesson "Travel".
- Right: the form keeps my order and tells of the clash, as it does if the other tab reorders.
  README.md's rule 10 says that it "tells of the clash, and keeps what was typed".
- Seen: the list goes back to the saved order, with no notice.

### For the owner to decide

- **A request can end without being answered,** by rule 8. Mele asked for a change to "ʻO loʻo moe
  le pusi.", and I then added "pusi" to the word list. The preview only said "Still needs approval".
  The sentence left "Waiting for a change", and her comment now shows only among Review's reasons.
- **Long sentences make "Add a word" lag.** With 1,500 words and 2,000 sentences, each key in
  Meaning or Note took about 0.07 seconds. When 100 of the sentences were passages of nearly 400
  characters, it took about half a second, so a note of 30 characters took 15 seconds.
