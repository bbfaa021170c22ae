@import "stet/look";

/* The colors are a lagoon's, and those of siapo, Samoa's painted bark cloth. */
@palette { color: #0c6b66; gray: warm }

:root {
  --font-size: 15px;
  --radius: 10px;
  --font-heading: Charter, "Iowan Old Style", "Noto Serif", Cambria, "Times New Roman", serif;
  --paper: light-dark(#fbf7ef, #171412);
  --sheet: light-dark(#fff, #211d1a);
  --bark: light-dark(#8a4a22, #e2a96d);
  --trouble: light-dark(#b3261e, #ff9a8f);
  --query: light-dark(#8a5a00, #f0c05a);
  --query-wash: light-dark(#fdf2d2, #3a2f18);
}

body { background: var(--paper) }
h1 { font-size: 2.1rem }
[lang="sm"] { font-family: var(--font-heading) }

/* Each lesson has a tint. A word that's in no lesson has the first of these. */
.tint-0 { --tint: light-dark(#6f675f, #b0a79e) }
.tint-1 { --tint: light-dark(#0c6b66, #62cfc5) }
.tint-2 { --tint: light-dark(#9a4f17, #eba56b) }
.tint-3 { --tint: light-dark(#3a56a8, #9db3f5) }
.tint-4 { --tint: light-dark(#4c6f17, #a9cf6e) }
.tint-5 { --tint: light-dark(#8c3a78, #e69ad3) }
.tint-6 { --tint: light-dark(#1d6589, #7cc4e8) }

/* The frame */

.shell { background: var(--paper) }
.shell > main { max-width: 66rem }
.shell > header { background: light-dark(#f2e8d5, #1f1915) }
.shell nav a:is(:hover, [aria-current]) { background: color-mix(in srgb, var(--bark) 14%, transparent) }
.shell > main section { padding-top: 0; border-top: 0 }
.shell > main :is(section, .card) h2 { font: 700 1.35rem/1.3 var(--font-heading) }
.card { background: var(--sheet) }
.brand span { display: grid; font: 700 1.2rem/1.15 var(--font-heading) }
.brand small { font: 400 0.78rem var(--font-sans); color: var(--muted-foreground) }

.shell > main::before {
  content: "";
  display: block;
  height: 20px;
  margin-bottom: 1.25rem;
  border-radius: 4px;
  background: url(/siapo.svg) 0 0 / auto 100% round;
}

/* Labels */

.lesson-number {
  display: inline-grid;
  place-items: center;
  flex: none;
  min-width: 1.6em;
  height: 1.6em;
  border-radius: 1em;
  background: var(--tint);
  color: var(--sheet);
  font: 700 0.9em/1 var(--font-sans);
}

.quoted { font-family: var(--font-heading); font-size: 1.15em }
h2 .quoted { color: var(--bark); font-size: 1em }
.meaning { color: var(--muted-foreground); font-size: 0.87rem; font-weight: 400 }
.neighbors a { text-decoration: none }
.respectful-mark { color: var(--bark); margin-inline-start: 0.25em; font-size: 0.85rem }

/* The course */

.lessons { display: grid; gap: 0.75rem; margin-block: 0; padding: 0; list-style: none }

.lesson {
  display: grid;
  grid-template-columns: 15rem minmax(0, 1fr);
  gap: 0.75rem 1.25rem;
  margin: 0;
  padding: 1rem 1.1rem;
  border: 1px solid var(--border);
  border-radius: var(--radius);
  background: var(--sheet);
}

.lesson.unplaced { margin-top: 0.75rem; border-style: dashed; background: none }
.lesson.unplaced p { margin: 0; font-size: 0.87rem }
.lesson.unplaced h2 { margin: 0; font: 700 1.3rem/1.4 var(--font-heading) }

.lesson-heading {
  display: grid;
  grid-template-columns: 1.8rem minmax(0, 1fr);
  gap: 0.3rem 0.6rem;
  align-content: start;
  justify-items: start;
  align-items: center;
}

.lesson-heading > :not(.lesson-number) { grid-column: 2; margin: 0 }
.lesson-heading .lesson-number { font-size: 1rem }
.lesson-heading h2 { font: 700 1.3rem/1.2 var(--font-heading); overflow-wrap: anywhere }
.lesson-heading h2 a { color: inherit; text-decoration-color: var(--tint) }
.lesson-heading p { font-size: 0.87rem }

.chips { display: flex; flex-wrap: wrap; align-content: start; gap: 0.4rem; margin: 0; padding: 0; list-style: none }

.chips > li {
  margin: 0;
  padding: 0.2rem 0.6rem;
  border: 1px solid color-mix(in srgb, var(--tint) 22%, transparent);
  border-radius: 7px;
  background: color-mix(in srgb, var(--tint) 7%, var(--sheet));
  overflow-wrap: anywhere;
}

.chips > li:has(> button:first-child) { gap: 0; min-height: 0; padding: 0.1rem 0.6rem 0.1rem 0 }
.chips > li > button:first-child { box-sizing: border-box; width: 24px; min-width: 0; height: 28px; min-height: 0; padding: 5px 6px; opacity: 0.6 }
.lesson .chips { min-height: 2.5rem }
.chips b { font-size: 1.08rem }

@media (max-width: 60rem) {
  .lesson { grid-template-columns: minmax(0, 1fr) }
}

/* Sentences */

.sentence {
  display: grid;
  gap: 0.5rem;
  margin: 0 0 0.75rem;
  padding: 0.9rem 1.1rem 0.7rem;
  border: 1px solid var(--border);
  border-radius: var(--radius);
  background: var(--sheet);
}

.sentence > * { margin: 0; min-width: 0 }
.sentences:focus { outline: none }
.sentence > footer { display: flex; flex-wrap: wrap; align-items: center; gap: 0.4rem 0.8rem }
.sentence .controls { display: flex; align-items: center; gap: 0.15rem; margin-inline-start: auto; min-width: 0 }
.sentence .controls select { width: 11.5rem; min-width: 0; font-size: 0.87rem; text-overflow: ellipsis }
.earliest { color: var(--muted-foreground); font-size: 0.87rem }
.translation { font-style: italic; overflow-wrap: anywhere }

.gloss { display: flex; flex-wrap: wrap; align-items: start; gap: 0.2rem 0.1rem; margin-inline: -0.35rem !important }

.word {
  display: grid;
  justify-items: start;
  gap: 0.2rem;
  width: auto;
  max-width: 100%;
  padding: 0.1rem 0.35rem 0.2rem;
  border-radius: 6px;
  text-align: start;
  white-space: normal;
  overflow-wrap: anywhere;
}

.word:hover, .word[aria-expanded="true"] { background: color-mix(in srgb, var(--tint) 11%, transparent) }
.word > [lang] { font-size: 1.55rem; line-height: 1.35 }
.word .letters { border-bottom: 2px solid var(--tint) }
.word small { max-width: 11rem; color: var(--muted-foreground); font-size: 0.8rem; line-height: 1.2 }
.word sup { margin-inline-start: 0.2em; color: var(--tint); font-weight: 700; line-height: 0 }
.word.too-soon { --tint: var(--trouble) }
.word.unlinked { --tint: var(--query) }
.word.unlinked .letters { border-bottom-style: dashed }
.word:is(.too-soon, .unlinked) { background: color-mix(in srgb, var(--tint) 10%, transparent) }
.word:is(.too-soon, .unlinked) :is(.letters, small) { color: var(--tint) }

.note {
  --tint: var(--muted-foreground);
  display: flex;
  flex-wrap: wrap;
  align-items: center;
  gap: 0.35rem 0.5rem;
  min-height: 2.5rem;
  padding: 0.35rem 0.75rem;
  border-radius: 7px;
  background: color-mix(in srgb, var(--tint) 9%, transparent);
  font-size: 0.93rem;
  overflow-wrap: anywhere;
}

.note:is(.too-soon, .comment) { --tint: var(--trouble) }
.note.unlinked, .word.unlinked { background: var(--query-wash) }
.note button { height: auto; padding-block: 0.15rem; border: 1px solid var(--border); background: var(--sheet); white-space: normal }
.note button:hover { border-color: var(--primary) }
.note button[aria-pressed="true"] { border-color: var(--primary); box-shadow: 0 0 0 1px var(--primary) }
.note button [lang] { font-size: 1.05rem }

/* Forms and their previews */

dialog.change { width: min(44rem, 100vw - 1.5rem); max-width: none; margin-top: min(8vh, 4rem); max-height: 88dvh }
dialog.change form { max-width: none; outline: none }
dialog.change h2 { font: 700 1.4rem/1.25 var(--font-heading); overflow-wrap: anywhere }
dialog.change form > p { margin: 0 }
dialog.change form > .similar { margin-top: -0.6rem }
dialog.change form:has(.effects li) > footer { padding-top: 0; border-top: 0 }
.effects { display: grid; gap: 0.5rem }
.effects:empty { display: none }
.effects > * { margin: 0 }
.effects .list { max-height: 36dvh; overflow-y: auto }
.effects li { flex-wrap: wrap; align-items: start; justify-content: space-between }
.effects li [lang] { margin: 0; font-size: 1.2rem; overflow-wrap: anywhere }
/* A line through the old text would hide the very marks that are being corrected. */
.effects del { color: var(--muted-foreground); background: none; text-decoration: none }
.effects del::after { content: " →" }
.effects li .outcomes { display: grid; flex: none; justify-items: end; gap: 0.2rem }

/* Bringing in a copy */

.bring-in h3 { margin: 0 0 0.4rem }
.bring-in .scrolled { max-height: 40dvh; margin: 0; overflow-y: auto; overflow-wrap: anywhere }
.bring-in ul.scrolled { padding: 0; list-style: none }
.bring-in ul.scrolled li { margin: 0; padding-block: 0.3rem }
.bring-in .clashes .scrolled { max-height: 55dvh }
dialog.bring-in { padding-bottom: 0; scroll-padding-bottom: 5rem }
dialog.bring-in form > footer { position: sticky; bottom: 0; padding-block: 0.75rem 1rem; background: inherit }
dialog.bring-in form { background: inherit }
.bring-in h2 { outline: none; scroll-margin-top: 2rem }
dialog.bring-in form > footer > .alert { flex: 1 0 100%; margin: 0 }
.clash { display: grid; gap: 0.3rem; min-width: 0; margin: 0 0 0.6rem; padding: 0.4rem 0.8rem 0.7rem; border: 1px solid var(--border); border-radius: var(--radius) }
.clash legend { margin: 0; padding-inline: 0.3rem; font-weight: 400 }
.clash label { align-items: baseline; font-weight: 400 }
.left-out { padding: 0.6rem 0.8rem; border-radius: var(--radius); background: var(--query-wash) }
.counts:empty { display: none }
.counts > * { margin: 0; padding-block: 0.45rem; border-top: 1px solid var(--border); border-bottom: 0 }
.counts summary { padding: 0 }

.samoan-field { display: grid; grid-template-columns: 1fr auto; align-items: end; gap: 0.35rem }
.samoan-field label { margin: 0 }
.samoan-field input { grid-column: 1 / -1; width: 100%; max-width: none; height: auto; padding-block: 0.4rem; font-size: 1.35rem }
.extra-keys { display: flex; gap: 0.2rem }
.extra-keys button { min-width: 2rem; padding-inline: 0; font-size: 1.1rem }

/* The word list */

.word-list {
  display: grid;
  grid-template-columns: minmax(0, 1fr);
  gap: 0.75rem;
  padding: 1rem 1.1rem;
  border: 1px solid var(--border);
  border-radius: var(--radius);
  background: var(--sheet);
}

input[type="search"] { flex: 1 1 14rem; max-width: 24rem }
.word-list td [lang] { font-size: 1.1rem }
.word-list table { --row-background: var(--sheet); background: var(--sheet) }
.word-list tbody tr:hover { --row-background: var(--paper) }
.word-list td a { color: inherit }
.headword { font-size: 3rem; line-height: 1.15; overflow-wrap: anywhere }
hgroup .definition { color: var(--foreground); font-size: 1.25rem; overflow-wrap: anywhere }
.entry-link { color: inherit; text-decoration: none }
.entry-link:hover b { text-decoration: underline }
#counterparts li { display: flex; align-items: center; gap: 0.2rem; padding-inline-end: 0.2rem }
#counterparts input { width: 100% }
#counterparts .chips { margin-bottom: 0.6rem }
.left-alone { margin: 0 }
.left-alone summary { font-size: 0.93rem; font-weight: 400 }
.containing ul { max-height: 24dvh; overflow-y: auto; overflow-wrap: anywhere }

/* A sentence that's being typed */

.reading { display: grid; gap: 0.5rem; grid-template-columns: minmax(0, 1fr) }
.track { display: flex; flex-wrap: wrap; align-items: center; gap: 0.4rem 0.8rem; margin-top: 0.25rem }
.track ol { display: flex; flex-wrap: wrap; gap: 0.3rem; margin: 0; padding: 0 }
.track ol:empty { display: none }
.track li { margin: 0; transition: background-color 0.2s, color 0.2s }
.track .too-early { background: transparent; color: var(--muted-foreground); box-shadow: inset 0 0 0 1px var(--border) }

.trial {
  display: grid;
  grid-template-columns: minmax(0, 1fr);
  gap: 0.75rem;
  max-width: none;
  padding: 1rem 1.1rem;
  border: 1px solid color-mix(in srgb, var(--bark) 35%, transparent);
  border-radius: var(--radius);
  background: color-mix(in srgb, var(--bark) 5%, var(--sheet));
}

.trial label { font: 700 1.3rem/1.3 var(--font-heading) }
.trial > .alert { margin: 0 }
.trial > button { justify-self: end }

@media (min-width: 60rem) {
  .trial > .reading + button { margin-top: -2.6rem }
  .trial .track { padding-inline-end: 11rem }
}

/* Review */

.shell nav .badge { padding-inline: 0.5em; border-radius: 1em; background: var(--bark); color: var(--sheet) }
.verdict { display: flex; flex-wrap: wrap; align-items: center; gap: 0.5rem 1rem; padding-top: 0.65rem; border-top: 1px solid var(--border) }
.verdict .row { margin-inline-start: auto }
.reasons { flex: 1 1 16rem; margin: 0; padding: 0; list-style: none; font-size: 0.93rem; overflow-wrap: anywhere }
.reasons li { margin: 0 }
.batch { display: flex; align-items: start; gap: 0.5rem 1rem; margin: 0 0 0.5rem; padding: 0.6rem 1.1rem; border: 1px solid var(--border); border-radius: var(--radius); background: var(--sheet) }
.batch details { flex: 1; min-width: 0; margin: 0; padding: 0; border: 0; overflow-wrap: anywhere }
.batch summary { padding: 0.2rem 0; font-weight: 400 }
.batch [lang] { font-size: 1.2rem }
.batch ul { max-height: 50dvh; margin: 0.4rem 0 0; padding: 0; overflow-y: auto; list-style: none }
.batch li { margin: 0; padding-block: 0.3rem; border-top: 1px solid var(--border) }
.batch p { margin: 0 }
.batch > button { flex: none }
:is(.batches, #waiting):focus { outline: none }
.commented { margin: 0; font-size: 1.4rem }

.sample-notice small { max-width: 14.5rem; color: var(--muted-foreground); line-height: 1.3 }

/* On a phone, the word list keeps the spelling, the meaning and the lesson. */
@media (max-width: 40rem) {
  .word-list :is(th, td):is(:nth-child(3), :nth-child(4), :nth-child(6)) { display: none }
  .word-list td { white-space: normal }
  .word-list input[type="search"] { flex-basis: 100%; max-width: none }
  .trial label { font-size: 1.05rem }
  .extra-keys { gap: 0.1rem }
  .extra-keys button { min-width: 1.85rem }
  .sample-notice small { flex: 1 }
  .batch { flex-direction: column; align-items: stretch }
  .effects li { flex-direction: column; gap: 0.3rem }
  .effects li .outcomes { display: flex; flex-wrap: wrap; align-items: center; gap: 0.3rem 0.5rem; max-width: 100% }
}
