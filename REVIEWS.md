# Reviews

## 2027-01-09, of 01c9ae4

Two small bugs, and neither is in the drill's rules or in Teach next.

**Tried,** on the built page in Chromium, with a fake voice:
- 962 scenes for two workers, with slips, hedges, look-ups, mutes and reloads, while the office chose
  words in a second tab. New words, owed scenes, blanks, covers, blame, credits, the praise and the
  office's figures all matched a separate tally of README.md's rules.
- Mouse, touch and keys, in windows from 320 to 1366 wide. Check and Start pressed twice.
- An office tab that was frozen or came back by Back, a crew of 500, odd names, odd spreadsheets,
  hints typed through an input method, full and blocked storage, and a killed browser.

Not tried: a real voice, or another browser. This machine has no fonts for some of the hints' scripts.

### Bugs

**1. When the browser won't read what's saved, the office is told that there's nothing.**
- Input: enroll some workers, and change the Tagalog hint for "one" from "isa" to "ISA". Set Chromium
  to block sites from saving data, and open the office.
- Right answer: a warning that the workers and hints couldn't be read, as for a damaged record.
  README.md promised that for "saved hints that can't be read", and the workers are still there.
- What it did: it said "Nobody has started the drill on this device yet" and "No word has been
  misunderstood yet", and showed "isa", with no warning. The first screen let "Jomar" enroll again,
  and only then said that changes couldn't be saved. With the block lifted, everything came back. An
  office that believes the page would think that its crew's progress is gone.

**2. A taken name is accepted if it has an extra space inside.**
- Input: enroll "Ali Khan". Then enroll it with two spaces between the words, or a no-break space.
- Right answer: "That name is here already". README.md says that a name can't be taken, though it
  doesn't mention inner spaces, and the owner has called it a fault when a second name "looks just
  like the first" (the ticket in 5a2aa5c).
- What it did: it started a new worker with no stars. The first screen and the office then show
  "Ali Khan" twice, exactly alike, so a worker may tap the wrong one, or the office remove it. New
  languages do the same: "Sri Lankan Tamil" was listed twice.

### For the owner to decide

Each of these was seen, and none breaks a rule.

1. **Looking words up can hold a chosen word back for good.** A worker got "one" and "bucket" wrong
   once, and the office chose "scaffold". They then did 40 scenes right, tapping each word for help.
   All 40 were owed scenes, and "scaffold" came only two scenes after they stopped tapping. The office
   isn't told why it's waiting.
2. **A double tap on a blank costs both of its credits.** Two taps 0.1 seconds apart open it and look
   it up. The second tap of a double tap on Check is ignored.
3. **A spreadsheet can give a wrong hint unremarked,** where there was none to replace. With two rows
   for "pipe", the last wins and both are counted as read. A hint of "?????", as a spreadsheet saved
   in the wrong encoding has, is taken as it is.
4. **Teach next is out of view on a tablet.** At 800 or 820 wide the table has to be scrolled sideways
   to find it. At 1280 it's in view, but Remove can be partly cut off.
5. **Mute doesn't stop an instruction that's being said.**
6. **Two tabs that save one worker at the same moment lose a change,** as README.md says. With a move
   and a choice up to 5 ms apart, one of them was lost every time, and at 20 ms never.
7. **A killed browser lost a hint** that had been typed a second before, and kept a choice of word.
   The owner has already left this as built, along with having no backup and no passcode.
