# Consistent Entity Labeller

This page is for turning short texts into labelled examples, such as those that a search tool learns
from. You paste sentences, and mark the people, places and products in them from the keyboard. The
page proposes the same labels in other sentences, points out phrases that you've treated
differently, and exports the result. There's no server: your work is saved in the browser.

It's written in Stet, whose pages are experimental, and has been tried only in Chromium. To start
it, run this command in the project's folder, and open the address that it prints.

    stet run --watch

## From a paste to an export

A first visit opens on a sample, where the keys 1, 2 and 3 stand for Person, Place and Product.

1. **Paste** these two lines anywhere on the page, and click **Add 2 sentences**. They replace the
   sample.

       Zoë flew to New York
       ✈️ new york at night

2. **Label** the first sentence. "Zoë" is selected, so press 1 to make it a Person. Press End and
   then Shift+← to select "New York", and press 2 to make it a Place. Press Enter to mark the
   sentence as read.
3. **Accept** the proposal. The second sentence has opened with "new york" selected, and proposed as
   a Place. Press Space, and the page says `Accepted “new york” as Place.`
4. **Export** your work. Open the Export tab, and click **Download**. The file gives each phrase's
   position in characters.

       {"text":"Zoë flew to New York","entities":[{"start":0,"end":3,"label":"Person","text":"Zoë"},{"start":12,"end":20,"label":"Place","text":"New York"}]}
       {"text":"✈️ new york at night","entities":[{"start":3,"end":11,"label":"Place","text":"new york"}]}

   If you choose **Every level** first, the file has a tag for each word instead. The first
   sentence's tags are B-Person, O, O, B-Place and I-Place, and the second's are O, B-Place,
   I-Place, O and O.

## Keys and tabs

| Key | What it does |
|-|-|
| ← →, and with Shift | Moves by word, and selects. You can also drag, or tap each end of a phrase |
| A label's letter or digit | Labels the selection, even with Shift still down |
| Space, Shift+Space | Accepts a proposal, or all that are showing |
| Backspace | Declines a proposal, or takes a label off |
| F2 | Corrects the selected words |
| ↑ ↓ | Opens the previous or next sentence, or result of a search |
| Enter | Marks the sentence as read, and opens the next unread one. It accepts nothing |
| Ctrl+Z, Ctrl+K, ? | Undoes, finds a command, and lists every key |

- **Label** has the open sentence. Give your own labels their names and keys there, under **Edit
  labels**.
- **Consistency** lines up the contexts of each phrase that has been treated in more than one way.
  You can use one way everywhere, or say that one differs "on purpose".
- **Phrases** lists every known phrase, and can accept all of one phrase's proposals at once.
- **Export** also downloads and restores backups.

That's enough to use the page. The rest of this file says [what is
proved](#what-is-proved-and-what-is-only-tested), and gives [the rules in
detail](#the-rules-in-detail), [the known limits](#known-limits) and [a map of the code](#the-code).

## What is proved, and what is only tested

What's proved holds for any text and any labels. A proof says nothing about a step that stops with
an internal error, such as one that names a sentence which isn't there.

The proofs stop short of the screen, so these things are only tested, for every rule below:

- Each key and button acts on the right sentence and words, and the page shows the right thing.
- Saving, backups and Undo keep your work. A save or a backup is also checked each time that it's
  loaded.
- Words end in the right places, and the right ones count as the same.

### Words and labels

It's proved that:

- Words are in order, don't overlap, and never cut a code point.
- Labelled phrases may nest, but never partly overlap, and the very same words never have two
  labels. Any other phrase can be given any of your labels.
- Labelling, declining and marking as read or "on purpose" take no label off another phrase. Adding
  or deleting a sentence changes no other.
- No two labels share a key or a name, with space and underscore alike. A label with an allowed name
  and key is refused only for such a clash.
- Adding, editing or deleting a label keeps the others. Editing one takes it off no phrase. Deleting
  one takes it off every phrase, and takes off no other.

It's only tested that no visible text is left out of the words, and that an accented letter or a
joined emoji stays whole. Matching in any case is tested on every letter that has a case, and on
every four-character mix of apostrophes and the letters that split at one.

### Proposals and consistency

A *place* is one occurrence of a phrase. [Consistency](#consistency) says which places are
*compared*. It's proved that:

- A phrase is proposed only if it has a label somewhere that isn't "on purpose".
- It's never proposed in a read sentence, where it's already labelled or declined, across a label's
  edge, or inside a labelled phrase that it has never been labelled in.
- It's proposed everywhere else, unless an overlapping proposal is at least as long. Proposals never
  overlap.
- Of the phrases that were found, one is listed as inconsistent exactly when two of its compared
  places were treated differently.
- A place is "on purpose" only from when you say so, until you take that back, decline it or treat
  it another way, or a correction forgets it.
- Of the places that were found, "Use everywhere" gives each compared one the chosen label, unless
  it would partly overlap another there. "Remove everywhere" leaves no compared one labelled. No
  other label changes.

Which label is proposed, and which of two equal rivals wins, are only tested. So are finding a
phrase's places, choosing which to compare, telling how each was treated, and the counts that are
reported.

### Exports

It's proved that:

- A phrase gains a label only when that label is asked for, and only labelled phrases are exported.
  That keeps proposals out.
- The file is each sentence, or each read one, once and in order, and nothing else. Its counts of
  sentences, phrases and nested phrases left out are right.
- The positions file has each labelled phrase. In all three units, the text between its positions is
  the marked text. Each line's JSON reads back unchanged.
- In the tags file, each word has its line. Its tag names every labelled phrase over it from the
  outside in, or just the outermost, or is O if there's none. A phrase has B on its first word and I
  on the rest, at the same level in each.

It's only tested that:

- Only labelling, accepting, "Use everywhere" or bringing in a record asks for a label.
- If the same text is in a sentence twice, the positions are those of the one that you marked.
- A sentence's JSON has no line break in it, and tags can be read back as the same phrases.
- The file's name and the other counts beside it are right, and Download and Copy hand it over.
- An export comes back as the same file. That's tried on random projects in all three units, after
  random corrections, and on the sample through the page.

### Pastes

It's proved that:

- No sentence that's read from a paste has over 2,000 words. Every line with words is either read or
  refused. A plain one is read whole, and is refused only if it has over 2,000.
- Each entity that was read either counts as left out, or is a label in a sentence with its record's
  text. Its words then start and end at its positions, and match any text of its own. Nothing else
  gains a label.
- An entity that's tried is taken if it fits, its name stands for a label, and nothing is in its
  way.
- Your labels stay as they are. Each sentence that you keep stays where it is in the list, with the
  same text, read mark, declined phrases and "on purpose" phrases, and loses no label.

These are only tested:

- Splitting a paste into lines, telling a record or a list from a plain line, and reading the JSON.
- Taking a record that's within the limit, trying every entity, and guessing the unit.
- Which label an entity gets, new labels and their keys, and new sentences' order and read marks.
- The dialog's counts, refusals and reasons, and that your sentences are kept unless Replace is
  ticked.

### Corrections

It's proved that:

- The text before and after the selection stays as it is. So do every other sentence, your labels,
  and the sentence's read mark and position in the list. A refusal changes nothing.
- Each labelled phrase keeps its label, and none is added. A label before or after the selection
  keeps exactly its own text, and one on or around it covers the corrected words.
- Declined and "on purpose" phrases are carried in the same way wherever they can be, and no others
  appear.
- A correction is refused if a label can't be carried, if it has a line ending, or if it would
  repeat a sentence or lengthen one beyond 2,000 words.

It's only tested that:

- The new words are just what you typed, less the spaces at its ends, so unchanged text changes
  nothing.
- A correction with no words is refused, a good one never is, and the right reason is given.
- It lapses when it should, and proposals, Consistency, Phrases and the exports follow it.

### The screen

Nothing about the screen is proved. It's tested that:

- The open sentence reads as the list does, and each bracket and name is under just its own words.
  That's tried at up to three widths, on random mixes of Latin, Hebrew, Arabic, numbers and signs.
- The selection is in view after random keys and scrolling, at three sizes.
- A long phrase wraps wherever it's shown, at five widths.
- With forced colours, light and dark, the selection stands out and every word on each tab can be
  read. Those colours are emulated, and weren't tried on Windows.

## The rules in detail

These include what was decided where the brief, SPEC.md, is silent.

### Words

- Punctuation, emoji, a final "'s" and a "d'" or "l'" that leads a word are words of their own, in
  either case, so "L'Oréal" is two. So is each character of a script that has no spaces, such as
  Chinese, Japanese or Thai.
- No other apostrophe splits a word. "İstanbul'da", "dell'Italia", "qu'Emmanuel" and "Ada'll" are
  one each, and so is the "'S" of a quoted 'S Club 7'.
- Characters that can't be seen, such as soft hyphens and direction marks, are never words, and are
  ignored in matching. They stay in the text, and count in its positions. But a direction mark or a
  word joiner (U+2060) inside a word splits it, as a space does, so that word no longer matches and
  isn't proposed.
- Phrases match whatever their case or spacing, so "US" matches "us", and "Use everywhere" reaches
  both. Turkish İ and ı both count as i. A space does matter where it changes the words, so "l'
  Oréal" doesn't match "l'Oréal", nor "O' Brien" "O'Brien".
- "São" doesn't match "Sao". The two apostrophes match, but hyphens that only look alike don't, so
  "Coca-Cola" isn't proposed where it has U+2010 or the non-breaking U+2011.

### Labels and keys

- Two labels may differ only in case, as "Place" and "place" do, and they export as two.
- A label's key is a letter from A to Z or a digit, and goes by what's typed. So on a Russian
  layout, digits label and letters don't. Where Shift and a digit type one of the page's own keys,
  such as "/" on a German keyboard, they do that and don't label.
- A held key or a double click accepts, removes, finishes or deletes only once.
- While "Find a sentence" has a search in it, ↓ goes to the nearest later result and ↑ to the
  nearest earlier one, whether or not the open sentence is a result. If there's none, it stays put.
  Enter still opens the next unread sentence.

### Proposals

- A proposal takes the label that its phrase has most often, not counting "on purpose". A tie goes
  to the label in the earliest sentence, and there to the one given first. For that, a label that's
  "on purpose" does count. Of two rivals of one length, the leftmost is proposed.
- A phrase whose labels are all "on purpose" isn't proposed, and stands in the way of no shorter or
  overlapping proposal. It keeps its labels, stays in Phrases and is still compared. "Compare again"
  on its label, or an ordinary label anywhere, brings its proposals back.

### Consistency

- Consistency compares the places that have a label, were declined or are in a read sentence, and
  skips any that's "on purpose". So a missing label counts as a different treatment once its
  sentence is read, or it's declined.
- "York" inside a labelled "New York" is neither proposed nor compared, until it has been labelled
  inside that phrase somewhere. So Consistency doesn't point out a label that takes in a word too
  many, even if that's only punctuation: "Paris." and "Paris" are two phrases.
- "Use everywhere" reaches every compared place of the phrase, except those where the label would
  partly overlap another. "Remove everywhere" reaches them all.
- "On purpose" covers the places that were listed, so a later difference is pointed out again. It
  doesn't stop a proposal: untick Read, and a phrase that was left unlabelled on purpose is proposed
  there. Accepting that ends "on purpose".

### Adding sentences

- Each line is a sentence, and is kept exactly as it was pasted. Blank lines and repeated plain
  sentences are skipped. A line ends at LF, CR, or Unicode's line or paragraph separator.
- A sentence has at most 2,000 words, whether it's plain or in a record. They're counted as the page
  selects them, so a full stop is one.
- Before you add, the dialog counts what will happen. It lists each refused line and each entity
  that's left out, with its line number and the reason, and takes the rest.
- Adding opens the first new sentence, or else the first to gain a label. One Undo takes it all
  back, new labels included.
- Cancel throws a paste away, with the choices about its records. Escape keeps both until a reload,
  and the next paste is added below it.
- Replace starts ticked while you have just the sample's sentences. Once one of them is corrected,
  they count as yours.

### Bringing in labelled sentences

**Add sentences** also reads the positions export, pasted or from a file. It doesn't read tags. Each
line of that export is a *record*, and each labelled phrase in it is an *entity*.

- **Records.** A line that begins with `{` and `"`, spaces aside, is a record. One that begins with
  `[`, `{` and `"` is refused as a list of records, and any other is a plain sentence. A record's
  text is kept exactly, and with no "entities" it's a plain sentence. Other fields are ignored.
- **Refusals.** A record is refused if it's malformed, or its text has no words or has a line
  ending, and its entities then aren't counted. A Unicode separator doesn't cut a record or a list
  that's valid JSON with it, so a record with one in its text is refused whole. A malformed entity
  costs only itself.
- **Malformed fields.** A field that's read is malformed if it's null, is given twice, or has half a
  surrogate pair. A position may be written 4.0, but not "4".
- **Positions.** An entity fits if it runs from the start of a word to the end of that word or a
  later one, and picks out its own "text", if it has one. One that doesn't fit is left out, and is
  never moved.
- **The unit.** Until you choose one, it's the one in which most entities fit, with ties going to
  characters, then UTF-16. The dialog doesn't ask about a tie, even on different words. **This guess
  can be wrong,** above all when entities have no "text": after an emoji or an accent, the same
  numbers can fit other words in another unit.
- **Names.** A name means your label of exactly that name, with space and underscore alike. For any
  other, choose a new label, one of yours, or leaving it out. It starts as a new label, or as left
  out if the name isn't allowed or the keys have run out. A name with a space at either end isn't
  allowed, and isn't trimmed. A choice of one of your labels lapses if that's deleted or renamed.
- **New labels.** They're made, and get their keys, in the order that their first entities are
  taken, so a name with none taken gets no label and holds no key. Each is spelled as its name first
  was.
- **Known sentences.** Lines and entities go in order. A record with exactly the text of a sentence
  that you're keeping, or of an earlier line, adds to that sentence. An entity with the same words
  and label as one there is "already there".
- **Your work wins.** Unless you replace your sentences, no label or decision of yours is changed or
  removed. So an entity is left out if it would partly overlap a label, or if those very words have
  another label, were declined or are "on purpose". It's also left out if it would split a phrase
  that's unlabelled "on purpose", as "York" would such a "New York", since that would end "on
  purpose".
- **Read marks.** A sentence that's there already keeps its read mark, and a new plain one arrives
  unread. A new one from a record arrives read, unless you untick "Mark them as read". That's so
  even if its entities were all left out, which only the dialog says.

### Correcting a typo

F2, or **Correct** on the open sentence, opens a dialog whose field holds the selected words, with
its text selected. Typing there never labels. Enter puts what you typed in their place, without any
spaces at its ends, and selects it. It may be more words or fewer. Escape, Cancel, a click outside
or unchanged text changes nothing.

- Labels are never added or taken off. One on the selection, or around it, covers the corrected
  words, and the rest stay on their own words.
- Declined and "on purpose" phrases are carried in the same way, even if they're corrected to
  another phrase. Where a label couldn't be carried, such a phrase is just forgotten.
- If a correction runs into the next word and no label is in the way, it's taken, and the whole
  joined word is selected. Something invisible at an end of it stays in the text.
- One Undo takes a correction back exactly, and selects the old words. Redo selects the corrected
  ones.

A refusal says why, changes nothing, and leaves your typing in the field. A correction is refused
for these reasons, and no others:

- It has no words, or it would add words and leave the sentence with more than 2,000.
- A label begins or ends between two of the selected words.
- It runs into the next word so that a label would begin or end inside a word, as "le" for the "l'"
  before a labelled "Oréal" would.
- It has a line ending, or gives the sentence exactly the text of another. The export wouldn't then
  come back as the same file.

### Exporting

- Positions are written as JSON Lines, and are counted in characters (code points), UTF-16 units or
  bytes. The file has the same name in every unit, and doesn't say which it's in.
- Tags are B, I or O. Nested phrases are joined, as in `I-Product|B-Place`, unless you keep only the
  outermost.
- Export's choices last until a reload, which goes back to characters and includes unread sentences.
- An export that's brought into an empty project, in its own unit, exports again as the same file.

### Drawing and scrolling

- The open sentence has its words, numbers and punctuation in the list's order, whatever directions
  it mixes, and also when it wraps. Neither obeys invisible direction controls, so text that relies
  on them may be drawn in another order than where it came from. Drawing changes no word, label or
  export.
- A context lines its phrase up between what comes before and after it, so each of those three parts
  is ordered by itself.
- A selection or a bracket covers exactly its own words, in several pieces if need be. A bracket is
  named once, under its first piece with room. If none has room, the phrase is widened at its end.
- The arrows go through the words in the text's own order. The sentence's direction, which is that
  of its first letter, decides which arrow goes forward.
- Opening a sentence, a key that acts on it, Undo and Redo all leave the selection in view, or its
  moving end if it can't all fit. Loading scrolls only if it must, and selecting with the pointer
  never does. The list follows the open sentence within its own box.

### Saving, other tabs and Undo

- Undo goes back 200 steps, and starts over after a reload or a change in another tab.
- A tab doesn't save over work that it hasn't seen. If it has changes of its own by then, it keeps
  them on the screen for a backup, and stops saving until it's reloaded. The browser asks before
  unsaved work is left.
- An open correction lapses if another tab changes the project. So does a yes to replacing
  sentences, deleting a label or restoring a backup, if that happens while the question is open.
- A damaged save or backup is refused whole. The warning about a refused save has a button that
  downloads its text exactly as it was stored. Export has such a button for each text that's set
  aside, which outlasts more work and a reload.
- If the save is damaged while a tab is open, that tab keeps what's on its screen, and doesn't save
  over the damage. Unless that's the untouched sample, the warning says that your work is still
  there, and advises a backup. A reload shows the sample without asking.
- Clearing the site's data turns an open tab into the sample, at once and with no message.

## Known limits

- If the save is damaged while a tab is open, your next change there swaps the warning for "Another
  tab has saved different work". That names the wrong cause, though its advice to download a backup
  is right.
- Redo of a paste or a deletion selects by the word numbers that were selected before it, so it can
  land on arbitrary words. They're in view.
- A sentence of over 2,000 words in an old save or backup loads slowly: about 6 seconds at 6,000
  words.
- With forced colours, the list and the contexts don't show which words are labelled, since that's
  only a tint.

## The code

    stet test           # checks the code and runs its tests
    stet test --scripts # also runs test/, on the built page in Chromium
    stet prove          # proves its claims
    stet release        # writes the site to site/dist

The program is in site/src, and app.stet puts the page together.

**rules/** has the types, functions and claims, with no vars or views.

- Start at sentence.stet. line.stet finds a text's words, and sentence_text.stet says what a
  sentence may hold.
- survey.stet finds the proposals and the inconsistent phrases, and export_file.stet writes an
  export.
- A paste goes through records.stet, then fitting.stet and naming.stet, which intake.stet puts
  together. The dialog's account of it is in preview.stet.
- A correction starts at `Project.correct`, and rewording.stet finds where each phrase goes.

**state/** has the vars, and what changes them. Every change to the project goes through
workspace.stet, which has Undo. saving.stet decides when a tab may save, cursor.stet has the open
sentence and the selection, and commands.stet has the keys.

**views/** draws them. The browser lays out the open sentence, which words.stet draws with three
helpers. word_pointer.stet selects by dragging and tapping, word_layout.stet measures the words to
place the brackets, and word_scrolling.stet keeps the selection in view.

**Tests** are beside the file that they're about, and those that cross the whole page are beside
app.stet. Page tests share driving.tests, and the rules' tests share rules/helpers.tests. The three
files named `*_model.tests` check proposals and Consistency, pasted records, and corrections against
simpler versions, on random projects. Those models and the spec functions repeat the code on
purpose, so don't merge them with it. The scripts in test/ are for what a page test can't do: forced
colours, and timing the largest lines.

The page uses Stet's look, icons, tabs, dialogs, toasts, tooltips, shortcuts, uploads, data table
and code view. The contexts of a phrase aren't a data table, since they're lines of text with
nothing to sort, and nor are a paste's names, which are fields of a form. The two columns aren't
extra/panes, since they need no resizing and have to become one scrolling column on a phone.

## Old saves and backups

These rules matter only for work that an earlier version saved, or a backup that was edited by hand.
They're only tested.

- A sentence of over 2,000 words still loads, with its labels.
- A saved phrase with an invisible character as its first or last word comes back without it. A
  saved phrase or line that has nothing else is dropped.
- "d's" and "l's" were once split after the apostrophe. A saved phrase with an edge there now has it
  before the apostrophe, so "vitamin d'" comes back as "vitamin d". No other saved phrase moves.
- Such work may have a text that's there twice, a text with a line ending or over 2,000 words, or a
  label's name with a space at one end. Its export then needn't come back the same, since those are
  merged, refused or left out, as in any other paste.
