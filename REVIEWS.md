# Reviews

## 9 January 2027, at a59a445

I used the built page in Chromium, with two browsers passing downloads back and forth. I tried odd
text, damaged and hand-edited files, two tabs, a full storage, double clicks and a held Enter key.
With 1,500 words and 2,000 sentences, no step took a second. I also ran 140,000 random histories
through the rules for copies. Nothing that I tried broke a claim. There are three bugs, all in
"Bring in a copy".

### Bugs, worst first

Each begins with the sample.

**1. A speaker's comment is lost without a word, and a line's button then approves its sentence.**

- Input: I correct "Sina" to "Sīna", and Mele opens my download. She asks for a change to "ʻO Sīna
  lou tina." ("This says wedge"), and corrects "Sīna" to "Sinā". Meanwhile I correct it to "Siina".
  I bring in her download, and leave the clash over the spelling at Mine.
- Right: her comment is among the sentence's reasons, and the line has 2 sentences, as it does in
  her book. README.md says that "a request that ends stays in Review's reasons", and that no line
  has a sentence "on which a speaker has asked for a change since".
- Seen: every count in the preview is 0, and her comment is nowhere in my book. The line says
  "Approve 3 sentences", and a press approves the one that she objected to. Once she brings in my
  next download, the comment is gone from her book too.
- It's also lost, unlisted, if she comments on "ʻO loʻo taumafa le aliʻi." and edits it, I edit it
  too, and Mine is picked.

**2. Sentences that a speaker approved in a copy get no line, if a correction crosses with that copy.**

- Input: I add "ʻO loʻo moe le teine." and "ʻO le teine lenei.", and Mele opens my download and
  approves both. Before her file comes back, I correct "teine" to "tēine". Each of us then brings in
  the other's download.
- Right: both Reviews have a line with "Approve 3 sentences", for those two and "ʻO loʻo ʻai le
  tēine.". All three were approved, and the correction is all that has happened since. The ticket
  asks for a line for each correction that has sent sentences back, and README.md's rule 15 for
  "missing none that belongs". That line does appear if I bring in her file before correcting.
- Seen: neither Review has a line. Even Mele's own book, where they were approved a moment before,
  says "New sentence." of both. So if a common word is corrected while new sentences are out for
  review, she has to approve each again singly, which is what the ticket set out to end.
- It's the same after a press. I correct "Sina" to "Sīna", Mele presses its button in her copy, and
  meanwhile I correct "ʻo" to "o". In both combined books, the line for "o" has 2 sentences and not
  4. It lacks "O Sīna loʻu igoa." and "O Sīna lou tina.", though she had approved their "Sīna".

**3. A sentence that neither side changed clashes, and "Mine" changes it and ends its approval.**

- Input: a copy adds the phrase "tofa soifua" (farewell) to lesson 1, and then corrects it to "tōfā
  soifua". I've changed nothing, and bring in its download.
- Right: the phrase is added, with no clash. "Tōfā soifua." stays word by word and approved, as it
  is in both books. By README.md, "a correction joins no phrase", and a clash takes two sides that
  differ.
- Seen: there's a clash in which Mine and Theirs both read "Tōfā soifua. (goodbye · goodbye)". With
  Mine, which is picked at first, the sentence becomes the one phrase "farewell", which neither
  choice showed. It loses its approval, and lesson 1 is no longer ready. The preview does warn of
  those two.

### Gaps that README.md names, for the owner to decide

I tried each of these, and it could hurt someone.

- **A line can name the wrong meaning.** Two approved sentences each had both meanings of "lava". I
  moved "lava" (very) to lesson 2, and had lessons 2 and 4 trade titles. Their line then said that
  "lava" (enough) had moved to lesson 4, which never happened.
- **A line can hide a new meaning that an earlier page saved.** On the page at c9a8577, I corrected
  "Sina", and chose "enough" in "Tālofa lava, Sīna!". Today's page puts that sentence in the line
  for "Sīna", which shows no meanings.
- **Two changed words put a sentence in neither line,** which is an open question. Removing a lesson
  of 30 words from the large book sent back 1,424 sentences, and left 481 to be approved singly.
- **Rewording a meaning ends no approval.** With "tālofa" reworded from "hello" to "go away", lesson
  1 was still ready.
- **A file is trusted.** One that I wrote by hand opened with 2,000 approvals that nobody gave.
- **Escape closes a form without asking,** and what was typed is lost.
