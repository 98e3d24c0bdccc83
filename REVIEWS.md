# Reviews

## 2027-01-08, at 9e3c843

One small bug, in the layout on a phone. I saw no lost work, wrong export or panic.

**What I tried,** on the built page in Chromium, with real key, mouse and touch events:

- Corrections beside apostrophes, flags, stray accents and invisible marks, and in Hebrew and Chinese.
  Then 3,600 random steps with 490 corrections, checking the save after each one, its Undo and its Redo.
- Doing things twice: double clicks and taps on Save correction, Cancel, Use everywhere, Remove
  everywhere, Accept and a label's Delete. Keys with no pause between them, and keys inside the dialog.
- Records with odd numbers, control characters and JSON inside their text. Their export came back as
  the same file in all three units.
- Backups that were cut short or edited, restoring one and undoing that, two tabs, and full storage.
- Size. Among 10,000 sentences, bringing them in takes under 5 s, and a label or a correction 0.5 s.
  The slowest thing was "Show all" on a phrase with thousands of places, at 8 s. One sentence of 5,000
  words works too.

### Bug

1. **At 390 pixels, a long phrase with no spaces runs off the screen.**
   - Input: on the sample, at that width, tap "storm", then Correct. Enter
     `https://en.wikipedia.org/wiki/List_of_tropical_storms_in_Brazil`, and save it.
   - Right: it all wraps, as the sentence itself does. Case 7 of the ticket says that nothing overflows.
   - Seen: the notice "Corrected “storm” to …" runs out of its card and off the screen, which then
     scrolls sideways by 21 pixels. Label the selection as Place, and that's 133 pixels. Labelling the
     44-letter "Rindfleischetikettierungsüberwachungsaufgabe" overflows too, by 23. It goes when the
     selection moves off the phrase, and the work itself is right.

### For the owner to decide

README.md or the ticket allows each of these, but each could hurt or surprise the analyst.

1. **A wrong guess at the unit labels other words.** Paste
   `{"text":"😀😀 我在北京工作","entities":[{"start":7,"end":9,"label":"Place"}]}`, which means "北京" in
   UTF-16. "工作" is labelled, nothing is left out, and the sentence arrives read. The only warning is
   the small print that every guess has. Should it ask when two units fit equally well, on other words?
2. **A sentence arrives read even if its entity was left out.** Paste
   `{"text":"서울에서 만나요","entities":[{"start":0,"end":2,"label":"Place","text":"서울"}]}`. The dialog
   says that the entity ends inside a word. After Add, nothing does: it's a read sentence with no
   labels, and Export has no warning. Should such a sentence arrive unread?
3. **"On purpose" outlasts a correction to another phrase.** Label "Jordan scored" as Person, "Jordan is
   hot" as Place and "Paris is big" as Place, each on its first word, and say that the Person is on
   purpose. Correct that "Jordan" to "Paris". Consistency says "Nothing disagrees", though she never
   compared the two Parises. Should "on purpose" end when its own words change?
4. **"US" matches "us".** With "US" labelled as Place and "Call us today" read, "Use everywhere" makes
   "us" a Place. She can see it in the list first, and can say that it differs on purpose.
5. **An "on purpose" label breaks ties between proposals.** With "Jordan" as Person on purpose in
   sentence 1, Place in 2 and Person in 3, sentence 4 is offered Person. If "on purpose" didn't count
   here either, it would be Place. README.md can be read both ways.
6. **An invisible mark inside a word hides it from proposals.** "London" with a direction mark (U+200E)
   or a word joiner (U+2060) after "Lon" is drawn as "Lon don", and isn't proposed. README.md names only
   the direction mark.
7. **Redo of a correction selects too little.** Correct "Lodnon" to "São Paulo", then Undo and Redo. Only
   "São" is selected, so a label's key would label half of the name.

## 2027-01-08, a second look, at dc07dfa

Three bugs, and the first shows on the untouched sample. None loses work or makes a wrong export.

**What I tried,** on the release build in Chromium, keeping to what the review above left out:

- Whether the selection stays in view, from 390 to 1,366 pixels wide, by key and by touch. Overflow at
  320 pixels, dark mode and forced colours.
- Twelve commands through Find a command, searches, Phrases with 300 entries, and double clicks on
  "On purpose" and on contexts. Russian, French and keypad keys, and an input method in the search.
- Odd label names, and renaming and deleting a label and undoing both.
- Files in UTF-16 and Latin-1, cut short, empty, with CR endings, dropped, and all on one line.
- The tags export, downloaded and copied, with each of 1,391 emoji between two letters.
- Killing the browser 0.3 s after a change, blocked storage, cleared storage, and full storage while a
  second tab saves. Only clearing it lost anything (point 3 below).

### Bugs

1. **Below 832 pixels wide, opening a sentence scrolls it off the screen.**
   - Input: open the sample at 390 by 844. Scroll up, and tap "Done, next", or tap a row of the list.
     Or, in a window of 800 by 900, press Enter and then Space.
   - Right: the sentence that was opened is in view, as it is from 832 pixels up. She has to read it to
     label it, and README.md says that the page becomes one column on a phone.
   - Seen: the page scrolls down to the sentence's row in the list. On the phone, the first screen has
     none of the open sentence's card, nor the note that this is a sample. After "Done, next", the
     selected word is 566 pixels above the window, and she has to scroll back each time. At 800 by 900,
     Enter and ↓ do the same, and Space then labels "Pixel 9" with the open sentence still out of sight.
     With 300 short sentences of her own on the phone, it's out of sight from the fifth on.
2. **Records in one JSON list freeze the page for over a minute, and again on a reload.**
   - Input: in Add sentences, choose a 125 KB text file with one line, `[{…}, {…}, …]`, and add it. It has
     1,000 records like this, with the town's number counting up:
     `{"text": "Ada flew to town 0 on Monday and came back on Friday", "entities": [{"start": 0, "end": 3, "label": "Person"}]}`
   - Right: an answer in seconds, whether it's taken or refused. A list is a common way to save such
     records, and the same ones on a line each come in within 1 s.
   - Seen: the dialog offers "Add 1 sentence", as README.md says it will, with no warning. Adding took
     78 s, and a reload 97 s, before the sentence could be deleted. A like file took 66 s and 68 s, and
     one with 300 records 8 s.
3. **With forced colours, as in Windows' contrast themes, the selection can't be seen.**
   - Input: on the sample, with Chromium emulating `forced-colors: active`, press → → Shift+→.
   - Right: "the New" is marked in some way, since a label's key acts on it.
   - Seen: those words look just like the rest, in light and in dark. The open sentence's row in the list
     is unreadable too, being white on white or black on near black.

### For the owner to decide

1. **Consistency misses a label that takes in a word too many.** Label "Paris" in "We flew to Paris
   today", and "Paris." with its full stop in "She lives in Paris.", both as Place and both read. It says
   "Nothing disagrees". So it does for "Guardian" and "the Guardian". README.md skips any part of a longer
   labelled phrase, but this is an easy slip. Should it be listed when only punctuation differs?
2. **Unticking Read lets a proposal override "on purpose".** Label "Jordan" in "Jordan is hot" as Place,
   read "Air Jordan shoes", and say that its lack of a label is on purpose. Untick its Read. "Jordan" is
   proposed there with no sign of her decision, and "Accept 1" in Phrases labels it and ends that decision.
3. **Clearing the site's data also wipes an open tab.** Its work gives way to the sample at once, with no
   message, though that tab had the last copy. Should it stay on the screen for a backup?
4. **Some names can't be labelled apart from an apostrophe.** "İstanbul'da", "dell'Italia", "qu'Emmanuel"
   and "Ada'll" are each one word, and so is the "'S" of a quoted 'S Club 7'.
5. **Hyphens that look alike don't match.** With "Coca-Cola" labelled, it isn't proposed where it has
   U+2010 or the non-breaking U+2011, though the two apostrophes do match.
6. **A reload resets Export's choices.** UTF-16 goes back to characters, and unread sentences are
   included again. The file has the same name in every unit, and doesn't say which it's in.
7. **In a long text, the view doesn't follow the selection.** At 1,366 by 650, in a paragraph of 110
   words, End and ← select a word below the window. A label's key labels it there, and the notice is out
   of sight too. The brief is for short texts.
8. **A letter key doesn't label on a Russian layout.** A label can't have "г" as its key, and with "g",
   that key does nothing until she switches layouts. Digits and Ctrl+Z work.
