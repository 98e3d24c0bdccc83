# Consistent Entity Labeller

Label people, places and products in short texts from the keyboard, while the page points out the
phrases that you've treated differently elsewhere. There's no server: your work is saved in the
browser. It's written in Stet, whose pages are experimental, and has been tried only in Chromium.

    stet run --watch    # serves the page
    stet test           # checks the code and runs its tests
    stet prove          # proves its claims
    stet release        # writes the site to site/dist

## Using it

It opens on a sample. Paste your own sentences anywhere on the page, one on each line, and give
your labels their names and keys under **Edit labels**.

| Key | What it does |
|-|-|
| ← →, and with Shift | Moves by word, and selects. You can also drag, or tap each end of a phrase |
| A label's letter or digit | Labels the selection, even with Shift still down |
| Space, Shift+Space | Accepts a proposal, or all that are showing |
| Backspace | Declines a proposal, or takes a label off |
| F2 | Corrects the selected words |
| ↑ ↓ | Opens the previous or next sentence, or result of a search |
| Enter | Marks the sentence as read, and opens the next unread one. It accepts nothing |
| Ctrl+Z, Ctrl+K, ? | Undoes, finds a command, and lists every key |

- **Consistency** lines up the contexts of each phrase that has been treated in more than one way.
  Use one way everywhere, or say that one differs on purpose.
- **Phrases** lists every known phrase, and can accept all of one phrase's proposals at once.
- **Export** writes positions as JSON Lines, counted in code points, UTF-16 units or bytes. Or it
  writes one B, I or O tag for each word, where nested phrases are joined, as in
  `I-Product|B-Place`, unless you choose to keep only the outermost. Backups are there too.

## Correcting a typo

F2, or **Correct** on the open sentence, opens a field that holds the selected words. Enter puts what
you typed in their place, without any spaces at its ends, and selects it. It may be more words or fewer.
Escape, or unchanged text, changes nothing, and typing there never labels.

- **What's kept.** No other sentence changes, and no text outside the selection. The sentence keeps its
  place and its read mark. One Undo takes a correction back exactly.
- **Labels** are never added or taken off. One on the selection, or around it, covers the corrected
  words. Those before and after it stay on their own words.
- **Declined and "on purpose" phrases** are carried in the same way. Where a label couldn't be carried,
  such a phrase is just forgotten.
- **It's refused** if it has no words, or if a label begins or ends between two of the selected words.
  A refusal says why, changes nothing, and leaves your typing in the field.
- **Other rules refuse it too.** It can't run into the next word so that a label would begin or end
  inside a word, as "le" for the "l'" before a labelled "Oréal" would. Nor can it have a line ending, or
  give the sentence exactly the text of another, since the export wouldn't come back as the same file.
- **It lapses** if another tab changes the project while the field is open.

## Bringing in labelled sentences

**Add sentences** also reads the positions export, pasted or from a file. It doesn't read tags.

    {"text":"Ada went home","entities":[{"start":0,"end":3,"label":"Person","text":"Ada"}]}

- **Records.** A line that begins with `{` and `"`, spaces aside, is a record, and any other is a
  plain sentence. A record's text is kept exactly, and with no "entities" it's a plain sentence.
  Other fields are ignored. A record is refused if it's malformed, or its text has no words or has a
  line ending. A malformed entity costs only itself.
- **Positions.** An entity fits if it runs from the start of a word to the end of that word or a later
  one, and picks out its own "text", if it has one. One that doesn't fit is left out, never moved.
- **The unit.** Until you choose one, it's the one in which most entities fit, with ties going to
  characters, then UTF-16. **This guess can be wrong,** above all when entities have no "text": after
  an emoji or an accent, the same numbers can fit other words in another unit.
- **Names.** A name means your label of exactly that name, with space and underscore alike. For any
  other, choose a new label, one of yours, or leaving it out. It starts as a new label, or as left out
  if the name isn't allowed or the keys have run out. A label is made only if an entity of it is taken.
- **Your work wins.** A record with exactly the text of a sentence that you're keeping, or of an
  earlier line, adds to that sentence, and leaves its read mark alone. Lines and entities go in order.
  An entity with the same words and label as one there is "already there". Otherwise it's left out if
  it would partly overlap a label, or those very words have another label, were declined or are "on
  purpose", or it would split a phrase that's unlabelled "on purpose". Unless you replace your
  sentences, no label or decision of yours is changed or removed.
- **Read marks.** New sentences from records arrive read, unless you untick "Mark them as read". Plain
  sentences arrive unread.
- **Before you add,** the dialog counts what will happen, and lists each refused record and each entity
  left out, with its line and the reason. One Undo takes it all back, new labels included.

An export that's brought into an empty project, in its own unit, exports again as the same file.

## The rules that it keeps

| Rule | Proved | Only tested |
|-|-|-|
| Labelled phrases may nest, but never partly overlap | No sentence can hold a partial overlap, or the same phrase twice. A sentence takes any phrase that crosses no other, with any of the project's labels | That the keys label what's selected, and that a refusal is explained |
| No label is lost by accident | A decision takes a label off only by relabelling or declining that phrase, or by deleting that label, and leaves other sentences as they were. Adding or deleting a sentence changes no other, and editing a label changes none. Settling a phrase changes labels only where it's compared, and only to the one chosen | That the page passes the right sentence and phrase |
| "Use everywhere" and "Remove everywhere" skip no place | After "Use everywhere", each compared place that was found has the label, unless it would partly overlap another there. After "Remove everywhere", none has a label | Finding the places, that the page passes them all, and the counts that it reports |
| Selections snap to whole words | Words are in order, and never cut a code point | Where words end. That an accented letter or a joined emoji stays whole, on drawn texts and on every four-character mix of stray accents and joiners |
| The open sentence reads as the list does | Nothing | Its order at three widths, and that each bracket is under just its own words, on drawn mixes of Latin, Hebrew, Arabic, numbers and signs |
| Phrases match whatever their case | Nothing | Every letter that has a case, and every four-character mix of apostrophes and the letters that split at one |
| Proposals prefer the longest known phrase | Only phrases with a label somewhere that isn't "on purpose" are proposed. Proposals never overlap each other, cross a label, offer a place that's already labelled or declined, appear in a read sentence, or lie inside a labelled phrase that they've never been labelled in. Any other run of words that repeats a phrase with such a label is proposed, or gives way to an overlapping proposal that's at least as long | Which words count as the same, which label is proposed, and which of two equal rivals wins |
| Proposals stay out of the export until accepted | A sentence gains a label only when that label is asked for, and its exported positions and tags are those of its labelled phrases and no others | That only labelling, accepting, settling a phrase or bringing in a record asks for one |
| Every exported position picks out exactly the marked text | In each of the three units, slicing a line's text at its positions gives the marked phrase, and the line's JSON reads back unchanged | That a sentence's JSON has no line break in it |
| Tags show where each phrase begins and continues | Each word has its line. Its tag names every labelled phrase over it from the outside in, or just the outermost, or is O if there's none. A phrase has B on its first word and I on the rest, at the same level in each | Parsing the text back, which needs words and names to hold no separator |
| An export has all that was asked for | The file is each sentence, or each read one, once and in order, and nothing else. Its counts of sentences, phrases and nested phrases left out are right | Its name, the other counts beside it, and that Download and Copy hand it over |
| Inconsistent phrases are listed | Of the phrases that were found, one is listed exactly when two of its compared occurrences were treated differently. A place is "on purpose" only from when that's asked for, until it's taken back, declined, treated another way or forgotten by a correction | Finding the occurrences, which are compared, and how each was treated |
| An entity that's brought in is placed exactly, or reported | Each entity that was read is reported as left out, or is a label in a sentence with its record's text, on words that start and end at its positions and match its own text. No phrase gains a label otherwise. An entity that's tried is taken if it fits, its name stands for a label, and nothing is in its way | Reading the lines and their JSON, that every entity is tried, which label a name stands for, new labels and their keys, guessing the unit, new sentences' order and read marks, and the dialog's counts and reasons |
| Bringing work in spares yours | Your labels stay as they are. Each sentence that you keep has the same place, text, read mark, declined phrases and "on purpose" phrases, and loses no label | That the page keeps your sentences unless Replace is ticked, and Undo |
| An export comes back as the same file | Nothing | On drawn projects in all three units, after drawn corrections, and on the sample through the page |
| A correction changes only the selection | The new text is the old one with the selected words replaced. Every other sentence, your labels, and the sentence's place and read mark stay as they are. A refusal or unchanged text changes nothing | Which spaces are trimmed, that the page passes the right words and selects the new ones, Undo, lapsing, and that proposals, Consistency, Phrases and the exports follow |
| A correction never adds a label or takes one off | Each labelled phrase keeps its label. One before or after the selection keeps exactly its own text, and one on or around it covers the corrected words. Declined and "on purpose" phrases are carried in the same way wherever they can be, and no others appear. A correction that has words is refused just when a label can't be carried, it has a line ending, or it would repeat a sentence | Telling whether it has words, and which reason is given |
| Labels are unambiguous | No two share a key or a tag, a label is refused only for such a clash, and no phrase has a label that was deleted. Adding, editing or deleting one keeps the others | The form that edits them |

The proposals, the occurrences and the inconsistent phrases are also compared with a plain model, in
survey_model.tests, on drawn projects that have declined phrases and exceptions. So are bringing work
in, in intake_model.tests, and corrections, in correction_model.tests.

Saving, backups, Undo and everything on the screen are only tested. A save or a backup is checked
each time that it's loaded. A proof says nothing about a call that panics, such as one that names a
sentence which isn't there.

## What was decided where the brief is silent

- Phrases match whatever their case or spacing, so "US" matches "us". "São" doesn't match "Sao".
  Turkish İ and ı both count as i. A space does matter where it changes the words, so "l' Oréal"
  doesn't match "l'Oréal", nor "O' Brien" "O'Brien".
- A phrase is proposed only while at least one of its labels isn't "on purpose". Otherwise it stands
  in the way of no shorter or overlapping proposal, though it keeps its labels, stays in Phrases and
  is still compared. "Compare again" on its label, or an ordinary label anywhere, brings its
  proposals back.
- A proposal takes the label that its phrase has most often, not counting "on purpose". A tie goes to
  the label in the earliest sentence, and there to the one given first. Of two rivals of one length,
  the leftmost is proposed.
- "York" inside a labelled "New York" is neither proposed nor counted as a miss, until it has been
  labelled inside that phrase somewhere.
- A missing label counts as a different treatment once its sentence is read, or it's declined.
- "On purpose" covers the places that were listed, so a later difference is pointed out again.
- "Use everywhere" reaches every compared place of the phrase, except those where the label would
  partly overlap another. "Remove everywhere" reaches them all.
- Two labels may differ only in case, as "Place" and "place" do, and they export as two.
- Punctuation, emoji, a final "'s" and a "d'" or "l'" that leads a word are words of their own, in
  either case, so "L'Oréal" is two. So is each character of a script that has no spaces, such as
  Chinese, Japanese or Thai.
- The open sentence has its words, numbers and punctuation in the list's order, whatever directions
  it mixes, and also when it wraps. A selection or a bracket covers exactly its own words, in several
  pieces if need be. A bracket is named once, under its first piece with room, or else its widest.
  The arrows go through the words in the text's own order, and the sentence's direction, which is
  that of its first letter, decides which goes forward. Drawing changes no word, label or export.
- A context lines its phrase up between what comes before and after it, so each of those three parts
  is ordered by itself.
- Neither the list nor the open sentence obeys invisible direction controls, so text that relies on
  them may be drawn in another order than where it came from.
- Characters that can't be seen, such as soft hyphens and direction marks, are never words, and are
  ignored in matching. A direction mark inside a word splits it, as a space does. They stay in the
  text, and count in its positions. A saved phrase with one as its first or last word comes back
  without it, and a saved phrase or line that has nothing else is dropped.
- "d's" and "l's" were once split after the apostrophe. A saved phrase with an edge there now has it
  before the apostrophe, so "vitamin d'" comes back as "vitamin d". No other saved phrase moves.
- Blank lines and repeated plain sentences are skipped. Others are kept exactly as they were pasted. A
  line ends at LF, CR, or Unicode's line or paragraph separator. But a separator doesn't cut a record
  that's valid JSON with it, so a record with one in its text is refused whole.
- In a record or an entity, a field that's read is malformed if it's null, is given twice, or has half a
  surrogate pair. A position may be written 4.0, but not "4". A refused record's entities aren't counted.
- New labels are made, and get their keys, in the order that their first entities are taken, so a name
  with none taken holds no key. Each is spelled as its name first was. A name with a space at either end
  isn't allowed, and isn't trimmed. A choice of one of your labels lapses if that's deleted or renamed.
- An entity that would split a phrase that's unlabelled "on purpose", as "York" would such a "New York",
  is left out, with its reason. A label there would end "on purpose", and bringing work in never removes
  a decision.
- An export needn't come back the same if it has what only an edited or very old backup can hold: a text
  that's there twice, a text with a line ending, or a label's name with a space at one end. Those are
  merged, refused or left out, as in any other paste.
- Adding opens the first new sentence, or else the first to gain a label.
- Cancel throws a paste away, with the choices about its records. Escape keeps both until a reload, and
  the next paste is added below it.
- A correction's field is in a dialog, with its text selected. Cancel or a click outside does what Escape
  does. If a correction runs into the next word and no label is in the way, it's taken, and the whole
  joined word is selected. Something invisible at an end of it stays in the text.
- Once one of the sample's sentences is corrected, they count as yours, so a paste no longer starts with
  Replace ticked.
- While "Find a sentence" has a search in it, ↓ goes to the nearest later result and ↑ to the nearest
  earlier one, whether or not the open sentence is a result. If there's none, it stays put. Enter
  still opens the next unread sentence.
- A damaged save or backup is refused whole. The warning about a refused save has a button that
  downloads its text exactly as it was stored. Export has the same button for as long as that text is
  set aside, which outlasts more work and a reload. If there are several, each has its button.
- A held key or a double click accepts, removes, finishes or deletes only once.
- Where Shift and a digit type one of the page's own keys, such as "/" on a German keyboard, they
  do that and don't label.
- A tab doesn't save over work that it hasn't seen. If it has changes of its own by then, it keeps
  them on the screen for a backup, and stops saving until it's reloaded. The browser asks before
  unsaved work is left.
- A yes to replacing sentences, deleting a label or restoring a backup lapses if another tab changes
  the project while the question is open.
- Undo goes back 200 steps, and starts over after a reload or a change in another tab.

## The code

site/src/rules has the types, functions and claims, with no vars or views. Start at sentence.stet.
A paste goes through records.stet, then fitting.stet and naming.stet, which intake.stet puts together.
A correction starts at `Project.correct`, and rewording.stet finds where each phrase goes.
site/src/state has the vars and what changes them, and site/src/views draws them. The browser lays
out the open sentence, and views/words.stet measures it to place the brackets.

The page uses Stet's look, icons, tabs, dialogs, toasts, tooltips, shortcuts, uploads, data table and
code view. The contexts of a phrase aren't a data table, since they're lines of text with nothing
to sort, and nor are a paste's names, which are fields of a form. The two columns aren't extra/panes,
since they need no resizing and have to become one scrolling column on a phone.
