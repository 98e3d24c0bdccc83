# Reviews

## 2027-01-08, at 9e3c843

One small bug, in the layout on a phone. I saw no lost work, wrong export or panic.

**What I tried,** on the built page in Chromium, with real key, mouse and touch events:

- Corrections beside apostrophes, flags, stray accents and invisible marks, and in Hebrew and Chinese.
  Then 3,600 random steps with 490 corrections, checking the save after each one, its Undo and its Redo.
- Doing things twice: double clicks and taps on Save correction, Cancel, Use everywhere, Remove
  everywhere, Accept and a label's Delete. Keys with no pause between them, and keys inside the dialog.
- Records with odd numbers, control characters and JSON inside their text. Their export came back as
  the same file in all three units.
- Backups that were cut short or edited, restoring one and undoing that, two tabs, and full storage.
- Size. Among 10,000 sentences, bringing them in takes under 5 s, and a label or a correction 0.5 s.
  The slowest thing was "Show all" on a phrase with thousands of places, at 8 s. One sentence of 5,000
  words works too.

### Bug

1. **At 390 pixels, a long phrase with no spaces runs off the screen.**
   - Input: on the sample, at that width, tap "storm", then Correct. Enter
     `https://en.wikipedia.org/wiki/List_of_tropical_storms_in_Brazil`, and save it.
   - Right: it all wraps, as the sentence itself does. Case 7 of the ticket says that nothing overflows.
   - Seen: the notice "Corrected “storm” to …" runs out of its card and off the screen, which then
     scrolls sideways by 21 pixels. Label the selection as Place, and that's 133 pixels. Labelling the
     44-letter "Rindfleischetikettierungsüberwachungsaufgabe" overflows too, by 23. It goes when the
     selection moves off the phrase, and the work itself is right.

### For the owner to decide

README.md or the ticket allows each of these, but each could hurt or surprise the analyst.

1. **A wrong guess at the unit labels other words.** Paste
   `{"text":"😀😀 我在北京工作","entities":[{"start":7,"end":9,"label":"Place"}]}`, which means "北京" in
   UTF-16. "工作" is labelled, nothing is left out, and the sentence arrives read. The only warning is
   the small print that every guess has. Should it ask when two units fit equally well, on other words?
2. **A sentence arrives read even if its entity was left out.** Paste
   `{"text":"서울에서 만나요","entities":[{"start":0,"end":2,"label":"Place","text":"서울"}]}`. The dialog
   says that the entity ends inside a word. After Add, nothing does: it's a read sentence with no
   labels, and Export has no warning. Should such a sentence arrive unread?
3. **"On purpose" outlasts a correction to another phrase.** Label "Jordan scored" as Person, "Jordan is
   hot" as Place and "Paris is big" as Place, each on its first word, and say that the Person is on
   purpose. Correct that "Jordan" to "Paris". Consistency says "Nothing disagrees", though she never
   compared the two Parises. Should "on purpose" end when its own words change?
4. **"US" matches "us".** With "US" labelled as Place and "Call us today" read, "Use everywhere" makes
   "us" a Place. She can see it in the list first, and can say that it differs on purpose.
5. **An "on purpose" label breaks ties between proposals.** With "Jordan" as Person on purpose in
   sentence 1, Place in 2 and Person in 3, sentence 4 is offered Person. If "on purpose" didn't count
   here either, it would be Place. README.md can be read both ways.
6. **An invisible mark inside a word hides it from proposals.** "London" with a direction mark (U+200E)
   or a word joiner (U+2060) after "Lon" is drawn as "Lon don", and isn't proposed. README.md names only
   the direction mark.
7. **Redo of a correction selects too little.** Correct "Lodnon" to "São Paulo", then Undo and Redo. Only
   "São" is selected, so a label's key would label half of the name.
