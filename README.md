# Consistent Entity Labeller

Label people, places and products in short texts from the keyboard, while the page points out the
phrases that you've treated differently elsewhere. There's no server: your work is saved in the
browser. It's written in Stet, whose pages are experimental, and has been tried only in Chromium.

    stet run --watch    # serves the page
    stet test           # checks the code and runs its tests
    stet test --scripts # also runs test/, on the built page in Chromium
    stet prove          # proves its claims
    stet release        # writes the site to site/dist

## Using it

It opens on a sample. Paste your own sentences anywhere on the page, one on each line, and give
your labels their names and keys under **Edit labels**.

| Key | What it does |
|-|-|
| ← →, and with Shift | Moves by word, and selects. You can also drag, or tap each end of a phrase |
| A label's letter or digit | Labels the selection, even with Shift still down |
| Space, Shift+Space | Accepts a proposal, or all that are showing |
| Backspace | Declines a proposal, or takes a label off |
| F2 | Corrects the selected words |
| ↑ ↓ | Opens the previous or next sentence, or result of a search |
| Enter | Marks the sentence as read, and opens the next unread one. It accepts nothing |
| Ctrl+Z, Ctrl+K, ? | Undoes, finds a command, and lists every key |

Opening a sentence, a key that acts on it, Undo and Redo all leave the selection in view, or its moving
end if it can't all fit. Loading scrolls only if it must, and selecting with the pointer never does. The
list follows the open sentence within its own box.

- **Consistency** lines up the contexts of each phrase that has been treated in more than one way.
  Use one way everywhere, or say that one differs on purpose.
- **Phrases** lists every known phrase, and can accept all of one phrase's proposals at once.
- **Export** writes positions as JSON Lines, counted in code points, UTF-16 units or bytes. Or it
  writes one B, I or O tag for each word, where nested phrases are joined, as in
  `I-Product|B-Place`, unless you choose to keep only the outermost. Backups are there too.

## Two limits on a line

- **A sentence has at most 2,000 words,** plain or in a record. They're counted as the page selects them,
  so a full stop is one. A longer sentence in a save or a backup still loads, with its labels.
- **Records go one on each line.** A line that begins with `[`, `{` and `"`, spaces aside, is refused as a
  list of them.

**Add sentences** counts the lines that it refuses, lists each with its number and reason, and takes the rest.

## Correcting a typo

F2, or **Correct** on the open sentence, opens a field that holds the selected words. Enter puts what
you typed in their place, without any spaces at its ends, and selects it. It may be more words or fewer.
Escape, or unchanged text, changes nothing, and typing there never labels.

- **What's kept.** No other sentence changes, and no text outside the selection. The sentence keeps its
  place and its read mark. One Undo takes a correction back exactly, and selects the old words. Redo
  selects the corrected ones.
- **Labels** are never added or taken off. One on the selection, or around it, covers the corrected
  words. Those before and after it stay on their own words.
- **Declined and "on purpose" phrases** are carried in the same way. Where a label couldn't be carried,
  such a phrase is just forgotten.
- **It's refused** if it has no words, or if a label begins or ends between two of the selected words.
  So is one that would add words and leave the sentence with more than 2,000. A refusal says why, changes
  nothing, and leaves your typing in the field.
- **Other rules refuse it too.** It can't run into the next word so that a label would begin or end
  inside a word, as "le" for the "l'" before a labelled "Oréal" would. Nor can it have a line ending, or
  give the sentence exactly the text of another, since the export wouldn't come back as the same file.
- **It lapses** if another tab changes the project while the field is open.

## Bringing in labelled sentences

**Add sentences** also reads the positions export, pasted or from a file. It doesn't read tags.

    {"text":"Ada went home","entities":[{"start":0,"end":3,"label":"Person","text":"Ada"}]}

- **Records.** A line that begins with `{` and `"`, spaces aside, is a record, and any other but a
  list of records is a plain sentence. A record's text is kept exactly, and with no "entities" it's a
  plain sentence. Other fields are ignored. A record is refused if it's malformed, or its text has no
  words or has a line ending. A malformed entity costs only itself.
- **Positions.** An entity fits if it runs from the start of a word to the end of that word or a later
  one, and picks out its own "text", if it has one. One that doesn't fit is left out, never moved.
- **The unit.** Until you choose one, it's the one in which most entities fit, with ties going to
  characters, then UTF-16. **This guess can be wrong,** above all when entities have no "text": after
  an emoji or an accent, the same numbers can fit other words in another unit.
- **Names.** A name means your label of exactly that name, with space and underscore alike. For any
  other, choose a new label, one of yours, or leaving it out. It starts as a new label, or as left out
  if the name isn't allowed or the keys have run out. A label is made only if an entity of it is taken.
- **Your work wins.** A record with exactly the text of a sentence that you're keeping, or of an
  earlier line, adds to that sentence, and leaves its read mark alone. Lines and entities go in order.
  An entity with the same words and label as one there is "already there". Otherwise it's left out if
  it would partly overlap a label, or those very words have another label, were declined or are "on
  purpose", or it would split a phrase that's unlabelled "on purpose". Unless you replace your
  sentences, no label or decision of yours is changed or removed.
- **Read marks.** New sentences from records arrive read, unless you untick "Mark them as read". Plain
  sentences arrive unread.
- **Before you add,** the dialog counts what will happen, and lists each refused line and each entity
  left out, with its line and the reason. One Undo takes it all back, new labels included.

An export that's brought into an empty project, in its own unit, exports again as the same file.

## The rules that it keeps

What's proved holds for any text and any labels. But the proofs stop short of the screen, so these are
only tested, for every rule below:

- That each key and button acts on the right sentence and words, and all that the page shows.
- Saving, backups and Undo. A save or a backup is also checked each time that it's loaded.
- Where one word ends and the next begins, and which words count as the same.

A proof also says nothing about a step that stops with an internal error, such as one that names a
sentence which isn't there.

Below, a *place* is one occurrence of a phrase. Consistency *compares* the places that have a label,
were declined or are in a read sentence. It skips any that's "on purpose", or is only a part of a longer
labelled phrase, as "York" is of "New York".

| Rule | Proved | Only tested |
|-|-|-|
| Labelled phrases may nest, but never partly overlap | No sentence can hold a partial overlap, or two labels on the very same words. Any other phrase can be given any of your labels | |
| No label is lost by accident | Labelling, declining and marking as read or "on purpose" take no label off another phrase. Deleting a label takes off only that one, and editing a label takes off none. Adding or deleting a sentence changes no other | |
| "Use everywhere" and "Remove everywhere" skip no place | Of the places that were found, "Use everywhere" gives each compared one the chosen label, unless it would partly overlap another there. "Remove everywhere" leaves no compared one labelled. No other label changes | Finding the places, and the counts that are reported |
| Selections snap to whole words | Words are in order, don't overlap, and never cut a code point | That no visible text is left out of the words, and that an accented letter or a joined emoji stays whole |
| The open sentence reads as the list does | Nothing | Its order at three widths, that each bracket is under just its own words, and that each name is under just its own bracket, on random mixes of Latin, Hebrew, Arabic, numbers and signs |
| She can see what a label's key would act on | Nothing | After random keys and scrolling, at three sizes. With forced colours, light and dark, that the selection stands out and every word on each tab can be read. Those colours are emulated, and weren't tried on Windows |
| A long phrase wraps | Nothing | In each place that shows a phrase, at five widths |
| Phrases match whatever their case | Nothing | Every letter that has a case, and every four-character mix of apostrophes and the letters that split at one |
| Proposals prefer the longest known phrase | A phrase is proposed only if it has a label somewhere that isn't "on purpose". It's never proposed in a read sentence, where it's already labelled or declined, across a label's edge, or inside a labelled phrase that it has never been labelled in. Everywhere else it's proposed, unless an overlapping proposal is at least as long. Proposals never overlap | Which label is proposed, and which of two equal rivals wins |
| Proposals stay out of the export until accepted | A phrase gains a label only when that label is asked for, and only labelled phrases are exported | That only labelling, accepting, "Use everywhere" or bringing in a record asks for one |
| Every exported position picks out exactly the marked text | Each of a sentence's labelled phrases is exported. In all three units, the text between its positions is the marked text. Each line's JSON reads back unchanged | If the same text is in a sentence twice, that the positions are those of the one you marked. That a sentence's JSON has no line break in it |
| Tags show where each phrase begins and continues | Each word has its line. Its tag names every labelled phrase over it from the outside in, or just the outermost, or is O if there's none. A phrase has B on its first word and I on the rest, at the same level in each | That the file can be read back as the same phrases |
| An export has all that was asked for | The file is each sentence, or each read one, once and in order, and nothing else. Its counts of sentences, phrases and nested phrases left out are right | Its name, the other counts beside it, and that Download and Copy hand it over |
| Inconsistent phrases are listed | Of the phrases that were found, one is listed exactly when two of its compared places were treated differently. A place is "on purpose" only from when you say so, until you take that back, decline it or treat it another way, or a correction forgets it | Finding the places, choosing which to compare, and telling how each was treated |
| An entity that's brought in is placed exactly, or reported | Each entity that was read either counts as left out, or is a label in a sentence with its record's text. Its words then start and end at its positions, and match any text of its own. Nothing else gains a label. An entity that's tried is taken if it fits, its name stands for a label, and nothing is in its way | Reading the lines and their JSON, that every entity is tried, which label it gets, new labels and their keys, guessing the unit, new sentences' order and read marks, and the dialog's counts and reasons |
| Bringing work in spares yours | Your labels stay as they are. Each sentence that you keep stays where it is in the list, with the same text, read mark, declined phrases and "on purpose" phrases, and loses no label | That your sentences are kept unless Replace is ticked |
| No line is too long, or dropped as too long without a reason | No sentence that's read from a paste has over 2,000 words, and no correction lengthens one beyond that. Every line with words is either read or refused. A plain one is read whole, and refused only if it has over 2,000 | Splitting a paste into lines, telling a record or a list from a plain line, that a record within the limit is taken, and that the dialog lists each refusal. That a longer sentence in a save still loads |
| An export comes back as the same file | Nothing | On random projects in all three units, after random corrections, and on the sample through the page |
| A correction changes only the selection | The text before and after the selection stays as it is. So do every other sentence, your labels, and the sentence's read mark and place in the list. A refusal changes nothing | That the new words are just what you typed, less the spaces at its ends, so that unchanged text changes nothing. That it lapses, and that proposals, Consistency, Phrases and the exports follow it |
| A correction never adds a label or takes one off | Each labelled phrase keeps its label, and none is added. A label before or after the selection keeps exactly its own text, and one on or around it covers the corrected words. If a label can't be carried like that, the correction is refused. Declined and "on purpose" phrases are carried in the same way wherever they can be, and no others appear | |
| A correction is refused only for the reasons under "Correcting a typo" | It's always refused if it has a line ending, would repeat a sentence, or would lengthen one beyond 2,000 words | That it's refused if it has no words, that a good correction is never refused, and which reason is given |
| Labels are unambiguous | No two share a key or a name, with space and underscore alike. A label with an allowed name and key is refused only for such a clash. No phrase keeps a label that was deleted. Adding, editing or deleting one keeps the others | |

The tests also check the page's rules against simpler versions of them, on random projects: proposals
and Consistency in survey_model.tests, pasted records in intake_model.tests, and corrections in
correction_model.tests.

## What was decided where the brief is silent

- Phrases match whatever their case or spacing, so "US" matches "us", and "Use everywhere" reaches both.
  "São" doesn't match "Sao". The two apostrophes match, but hyphens that only look alike don't, so
  "Coca-Cola" isn't proposed where it has U+2010 or the non-breaking U+2011.
  Turkish İ and ı both count as i. A space does matter where it changes the words, so "l' Oréal"
  doesn't match "l'Oréal", nor "O' Brien" "O'Brien".
- A phrase is proposed only while at least one of its labels isn't "on purpose". Otherwise it stands
  in the way of no shorter or overlapping proposal, though it keeps its labels, stays in Phrases and
  is still compared. "Compare again" on its label, or an ordinary label anywhere, brings its
  proposals back.
- A proposal takes the label that its phrase has most often, not counting "on purpose". A tie goes to
  the label in the earliest sentence, and there to the one given first. For that, a label that's "on
  purpose" does count. Of two rivals of one length, the leftmost is proposed.
- "York" inside a labelled "New York" is neither proposed nor counted as a miss, until it has been
  labelled inside that phrase somewhere. So Consistency doesn't point out a label that takes in a word
  too many, even if that's only punctuation: "Paris." and "Paris" are two phrases.
- A missing label counts as a different treatment once its sentence is read, or it's declined.
- "On purpose" covers the places that were listed, so a later difference is pointed out again. It stays
  on a place whose words are corrected, even to another phrase. It doesn't stop a proposal: untick Read,
  and a phrase that was left unlabelled on purpose is proposed there. Accepting that ends "on purpose".
- "Use everywhere" reaches every compared place of the phrase, except those where the label would
  partly overlap another. "Remove everywhere" reaches them all.
- Two labels may differ only in case, as "Place" and "place" do, and they export as two.
- Punctuation, emoji, a final "'s" and a "d'" or "l'" that leads a word are words of their own, in
  either case, so "L'Oréal" is two. So is each character of a script that has no spaces, such as
  Chinese, Japanese or Thai. No other apostrophe splits a word, so "İstanbul'da", "dell'Italia",
  "qu'Emmanuel" and "Ada'll" are one each, and so is the "'S" of a quoted 'S Club 7'.
- The open sentence has its words, numbers and punctuation in the list's order, whatever directions
  it mixes, and also when it wraps. A selection or a bracket covers exactly its own words, in several
  pieces if need be. A bracket is named once, under its first piece with room. If none has room, the
  phrase is widened at its end.
  The arrows go through the words in the text's own order, and the sentence's direction, which is
  that of its first letter, decides which goes forward. Drawing changes no word, label or export.
- A context lines its phrase up between what comes before and after it, so each of those three parts
  is ordered by itself.
- Neither the list nor the open sentence obeys invisible direction controls, so text that relies on
  them may be drawn in another order than where it came from.
- Characters that can't be seen, such as soft hyphens and direction marks, are never words, and are
  ignored in matching. But a direction mark or a word joiner (U+2060) inside a word splits it, as a
  space does, so that word no longer matches and isn't proposed. They stay in the text, and count in its
  positions. A saved phrase with one as its first or last word comes back
  without it, and a saved phrase or line that has nothing else is dropped.
- "d's" and "l's" were once split after the apostrophe. A saved phrase with an edge there now has it
  before the apostrophe, so "vitamin d'" comes back as "vitamin d". No other saved phrase moves.
- Blank lines and repeated plain sentences are skipped. Others are kept exactly as they were pasted. A
  line ends at LF, CR, or Unicode's line or paragraph separator. But a separator doesn't cut a record,
  or a list of them, that's valid JSON with it, so a record with one in its text is refused whole.
- In a record or an entity, a field that's read is malformed if it's null, is given twice, or has half a
  surrogate pair. A position may be written 4.0, but not "4". A refused record's entities aren't counted.
- The dialog doesn't ask when two units fit equally well, even on different words. It takes the guess.
- A record's new sentence arrives read even if its entities were all left out. Only the dialog says that
  they were.
- New labels are made, and get their keys, in the order that their first entities are taken, so a name
  with none taken holds no key. Each is spelled as its name first was. A name with a space at either end
  isn't allowed, and isn't trimmed. A choice of one of your labels lapses if that's deleted or renamed.
- An entity that would split a phrase that's unlabelled "on purpose", as "York" would such a "New York",
  is left out, with its reason. A label there would end "on purpose", and bringing work in never removes
  a decision.
- An export needn't come back the same if it has what only an edited or very old backup can hold: a text
  that's there twice, a text with a line ending or over 2,000 words, or a label's name with a space at one
  end. Those are merged, refused or left out, as in any other paste.
- Adding opens the first new sentence, or else the first to gain a label.
- Cancel throws a paste away, with the choices about its records. Escape keeps both until a reload, and
  the next paste is added below it.
- A correction's field is in a dialog, with its text selected. Cancel or a click outside does what Escape
  does. If a correction runs into the next word and no label is in the way, it's taken, and the whole
  joined word is selected. Something invisible at an end of it stays in the text.
- Once one of the sample's sentences is corrected, they count as yours, so a paste no longer starts with
  Replace ticked.
- While "Find a sentence" has a search in it, ↓ goes to the nearest later result and ↑ to the nearest
  earlier one, whether or not the open sentence is a result. If there's none, it stays put. Enter
  still opens the next unread sentence.
- A damaged save or backup is refused whole. The warning about a refused save has a button that
  downloads its text exactly as it was stored. Export has the same button for as long as that text is
  set aside, which outlasts more work and a reload. If there are several, each has its button.
- If the save is damaged while a tab is open, that tab keeps what's on its screen. Unless that's the
  untouched sample, the warning says that your work is still there, and advises a backup. The tab
  doesn't save over the damage, and a reload shows the sample without asking.
- Clearing the site's data also turns an open tab into the sample, at once and with no message.
- Export's choices last until a reload, which goes back to characters and includes unread sentences. The
  positions file has the same name in every unit, and doesn't say which it's in.
- A label's key is a letter from A to Z or a digit, and goes by what's typed. So on a Russian layout, digits
  label and letters don't.
- A held key or a double click accepts, removes, finishes or deletes only once.
- Where Shift and a digit type one of the page's own keys, such as "/" on a German keyboard, they
  do that and don't label.
- A tab doesn't save over work that it hasn't seen. If it has changes of its own by then, it keeps
  them on the screen for a backup, and stops saving until it's reloaded. The browser asks before
  unsaved work is left.
- A yes to replacing sentences, deleting a label or restoring a backup lapses if another tab changes
  the project while the question is open.
- Undo goes back 200 steps, and starts over after a reload or a change in another tab.

## Known limits

- If the save is damaged while a tab is open, your next change there swaps the warning for "Another tab
  has saved different work". That names the wrong cause, though its advice to download a backup is right.
- Redo of a paste or a deletion selects by the word numbers that were selected before it, so it can land
  on arbitrary words. They're in view.
- A sentence of over 2,000 words in an old save or backup loads slowly: about 6 seconds at 6,000 words.
- With forced colours, the list and the contexts don't show which words are labelled, since that's only
  a tint.

## The code

site/src/rules has the types, functions and claims, with no vars or views. Start at sentence.stet.
A paste goes through records.stet, then fitting.stet and naming.stet, which intake.stet puts together.
A correction starts at `Project.correct`, and rewording.stet finds where each phrase goes.
site/src/state has the vars and what changes them, and site/src/views draws them. The browser lays
out the open sentence, and views/words.stet measures it to place the brackets. The scripts in test/
are for what a page test can't do: forced colours, and timing the largest lines.

The page uses Stet's look, icons, tabs, dialogs, toasts, tooltips, shortcuts, uploads, data table and
code view. The contexts of a phrase aren't a data table, since they're lines of text with nothing
to sort, and nor are a paste's names, which are fields of a form. The two columns aren't extra/panes,
since they need no resizing and have to become one scrolling column on a phone.
