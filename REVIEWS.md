# Reviews

## 2027-01-09, a second look, of 5bcc4ab

One more bug, in listening. The code is the same as in the review below, so its two bugs still stand.

**Tried,** on the released page in Chromium, where that review didn't look. The voice was a fake, but
in the bug's tabs the browser's own voice was asked until the tab had been touched.
- A second tab on the same worker's drill, and a worker who's removed in the middle of a scene.
- 320 records that three older builds saved in real play. All were read, and the 27 that I opened kept
  their stars and played on. A tab that still ran the previous build overwrote nothing, and said that
  it couldn't save.
- Hosting in a folder and over plain HTTP. Back with a question open, or before the voice had begun.
- Heaps of five, drops on the landmarks, wide and unsteady fingers, two fingers, a phone turned in the
  middle of a drag, and held keys. Dark mode, high contrast, and windows down to 300 high.
- Sorting and searching 61 workers while editing them. Spreadsheets that were saved and opened again
  with odd languages and hints, and ones in other encodings, cut short, or edited by hand.

Not tried: a real voice, another browser, or a tab that's hidden for more than a few minutes. Nor could
I try the browser's Translate, which a worker may well have on. The sentence isn't marked to be left in
English, so that's worth a try on a real phone.

### Bug

**A forgotten tab opens the blanks of every scene, so the worker never earns an ear credit.**
- Input: enroll "Jomar", reload that tab, and leave it alone. Open the page in a new tab, tap "Jomar",
  and do 50 scenes right, with listening on and a voice that works. It's the same if the first tab was
  opened at the drill's address, as by a bookmark, and never touched.
- Right answer: blanks for the starred words, and ear credits for them, as README.md says under
  Listening. The worker opened no blank, the sound wasn't muted, and the voice in their tab began
  every instruction and reported no failure. README.md allows for one scene's blanks to open after a
  reload, and this is every scene. With the first tab closed, the same play had blanks in 43 scenes,
  and ended with 106 ear credits and 18 words known by ear.
- What it did: each of those 43 sentences was written out whole, with no tap. Jomar ended with 27
  stars, no ear credit and 0 known by ear. Listening was still on, and nothing said why, so the office
  would take Jomar for someone who can read but can't follow a foreman. The hidden tab tried to say
  each instruction too, and Chromium refused it with "not-allowed". Closing it brought blanks back from
  the next scene. A hidden tab that has been touched leaves the blanks alone, but still gives each
  instruction to the voice a second time.

### For the owner to decide

Each of these was seen, and none breaks a rule.

1. **A drop on the scaffold's top rail can count as "behind".** For "on the scaffold", a pipe that's
   let go on the rail's upper half lands behind it, and Check then blames "on". On the rail's lower
   half, it lands nowhere.
2. **An unsteady tap picks nothing up.** A press on a pile that slips 3 pixels across and 3 down is
   lost, by mouse or by simulated touch, so the tap on a patch does nothing either. A real phone may
   smooth that out.
3. **Enter pressed twice on Check skips a hedge's correction,** even 0.1 seconds apart, since the
   second press is Next. The "Remember" scene still comes, but it doesn't show what the word was taken
   for.
4. **An older spreadsheet brings back a hint that the office erased,** and a language that it removed,
   without asking.
5. **A row with too many cells gives hints to the wrong language.** Under `word,French,Spanish`, the
   hand-typed row `ladder,échelle, escabeau,escalera` made "escabeau" the Spanish hint, and the page
   said only "Read 2 hints".
6. **Small screens hide part of a correction.** At 640 by 300, the "Not" card has to be scrolled to.
   At 320 by 568, the Tagalog hint for "mixer" shows as "panghalo ng" until it's scrolled, and Check's
   label spills out of its button. Both cards fit at 800 by 360 and 360 by 640.

## 2027-01-09, of 01c9ae4

Two small bugs, and neither is in the drill's rules or in Teach next.

**Tried,** on the built page in Chromium, with a fake voice:
- 962 scenes for two workers, with slips, hedges, look-ups, mutes and reloads, while the office chose
  words in a second tab. New words, owed scenes, blanks, covers, blame, credits, the praise and the
  office's figures all matched a separate tally of README.md's rules.
- Mouse, touch and keys, in windows from 320 to 1366 wide. Check and Start pressed twice.
- An office tab that was frozen or came back by Back, a crew of 500, odd names, odd spreadsheets,
  hints typed through an input method, full and blocked storage, and a killed browser.

Not tried: a real voice, or another browser. This machine has no fonts for some of the hints' scripts.

### Bugs

**1. When the browser won't read what's saved, the office is told that there's nothing.**
- Input: enroll some workers, and change the Tagalog hint for "one" from "isa" to "ISA". Set Chromium
  to block sites from saving data, and open the office.
- Right answer: a warning that the workers and hints couldn't be read, as for a damaged record.
  README.md promised that for "saved hints that can't be read", and the workers are still there.
- What it did: it said "Nobody has started the drill on this device yet" and "No word has been
  misunderstood yet", and showed "isa", with no warning. The first screen let "Jomar" enroll again,
  and only then said that changes couldn't be saved. With the block lifted, everything came back. An
  office that believes the page would think that its crew's progress is gone.

**2. A taken name is accepted if it has an extra space inside.**
- Input: enroll "Ali Khan". Then enroll it with two spaces between the words, or a no-break space.
- Right answer: "That name is here already". README.md says that a name can't be taken, though it
  doesn't mention inner spaces, and the owner has called it a fault when a second name "looks just
  like the first" (the ticket in 5a2aa5c).
- What it did: it started a new worker with no stars. The first screen and the office then show
  "Ali Khan" twice, exactly alike, so a worker may tap the wrong one, or the office remove it. New
  languages do the same: "Sri Lankan Tamil" was listed twice.

### For the owner to decide

Each of these was seen, and none breaks a rule.

1. **Looking words up can hold a chosen word back for good.** A worker got "one" and "bucket" wrong
   once, and the office chose "scaffold". They then did 40 scenes right, tapping each word for help.
   All 40 were owed scenes, and "scaffold" came only two scenes after they stopped tapping. The office
   isn't told why it's waiting.
2. **A double tap on a blank costs both of its credits.** Two taps 0.1 seconds apart open it and look
   it up. The second tap of a double tap on Check is ignored.
3. **A spreadsheet can give a wrong hint unremarked,** where there was none to replace. With two rows
   for "pipe", the last wins and both are counted as read. A hint of "?????", as a spreadsheet saved
   in the wrong encoding has, is taken as it is.
4. **Teach next is out of view on a tablet.** At 800 or 820 wide the table has to be scrolled sideways
   to find it. At 1280 it's in view, but Remove can be partly cut off.
5. **Mute doesn't stop an instruction that's being said.**
6. **Two tabs that save one worker at the same moment lose a change,** as README.md says. With a move
   and a choice up to 5 ms apart, one of them was lost every time, and at 20 ms never.
7. **A killed browser lost a hint** that had been typed a second before, and kept a choice of word.
   The owner has already left this as built, along with having no backup and no passcode.
