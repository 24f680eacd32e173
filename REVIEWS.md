# Reviews

## 2027-01-09, at 29bca8d

One small bug, in which input a pin follows. No wrong fold, shortfall or figure was found, and no
input on a dead channel. Each case below was seen in Chromium, and starts from the sample.

### Bug: a pin passes to another input that was on its list, once that takes its name

1. Give The Old Granary 32 channels. Piano is on 19–20, and Synth on 21–22. Pin Piano to 1.
2. Cut Harbour Lights, Slow Thaw and Last Ferry Home, or else delete the instrument Piano. The pin is
   rightly listed as not met: "It isn’t on the input list."
3. Rename the instrument Synth to "Piano".

**The right answer:** the pin is still not met, and no channel changes. README.md says that a pin
follows its input from the list as it was when the pin was made, "as if that had been played. So it
doesn't pass to a like input that was on that list too". The synth was on that list, and is followed
through its rename.

**What it did:** the warning went, the synth took 1–2, and Kick and Snare went from 1 and 2 to 18 and
19. If Piano was deleted, the changes themselves tell the two apart: they unplug "Piano (DI, Theo)
from 19–20", and move "Piano (DI, Theo) 21–22 → 1–2".

### For the owner to decide

README.md gives or implies each of these, so none is counted as a bug.

- **Correcting a mic or an input's name loses its pins, in every show.** Give The Old Granary 32
  channels and pin Trumpet to 1. From another show, change its mic from "MD 421" to "MD421". The
  Granary's Trumpet goes back to 24, and the crew is told to unplug it from 24 and plug it in on 24.
  Only the Granary's own screen says that the pin isn't met, and the tour list doesn't.
- **A crash loses recent changes without a word.** With the browser killed 3 seconds after 5 was made
  dead and The Old Granary was marked as played, it came back unplayed, with Bass DI on 5.
- **A played show's changes aren't kept with its list.** Mark The Ferry Inn as played, and then make 5
  dead at The Old Granary. The Ferry Inn's "Bass DI 5 → 3" becomes "16 → 3".
- **A dead channel that's off the desk can add to a shortfall,** though the ticket says that it has no
  effect. Give Spindle Records 8 channels, make 7 dead, and give it 6. It's 2 short, and not 1. That's
  exact, since 7 channels wouldn't do, so I'd keep it.
- **An old played list can hide a change.** I played The Old Granary in the old format, renamed Lap
  steel, gave its name to Banjo, and put that on the shared amp and in the songs in its place. The
  next show, on the same desk and set, said "Nothing changes."
- **Typing lags on a very long tour** with every switch on. At the last show, a key in the outline took
  0.6 s with 128 inputs and 200 shows, and 4 s with 256 inputs and 365 shows.

### What was tried

- 5,178 random shows on desks of up to 9 channels, read from the page and compared with a separate
  model that tries every fold and every numbering. They had dead channels, bands of mostly pairs, pins
  and the switch, but no two inputs with one name. The figures, chart, hint, channels, count of unmet
  pins, and inputs to unplug, plug in, rewire and move all agreed.
- Odd entries for Channels, Dead channel, dates and names. An entry left unfinished before a click or
  a tap on another show, a branch, Copy or Print. Double clicks, and Ctrl+Z in fields and dialogs.
- Opening a file twice, a file cut short, Undo after Open, an unreadable saved tour, full storage, and
  a second tab that marks the show as played during an entry.
- Printing to PDF, in dark mode and with 128 channels over four pages.

## 2027-01-09, a second look, at bf0cfd2

Two small bugs, both in how inputs of one name are paired between shows. Neither gives a wrong fold or
a patch that wouldn't work. The code hasn't changed since the review above, so its bug is still open.
Each case was seen in Chromium, in the released build.

Both bugs use this tour:

1. Start with your own band, and add the player Theo, with the instruments Piano and then Synth. Name
   each one's input "Keys", and make it stereo, with a sacrifice in mono of 1 for Piano and 5 for Synth.
2. Give Theo a fallback, and name its one mono input "Keys" too.
3. Give First show 3 channels. The synth is on 1–2, and the piano is summed on 3. Turn its switch on
   for bug 1, or leave it off for bug 2, which gives the same list. Mark it as played.
4. Add the player June, with the instruments Voice and Bass. Add a show with 3 channels, and have its
   switch on. It takes Theo's fallback.

### Bug 1: the changes unplug an input that keeps its channel, and move a like one there

With First show's switch on, the second show is 1 Voice, 2 Bass, 3 Keys.

**The right answer:** unplug Keys from 1–2, and "Keys (Theo) 3 → 3, now plain mono". README.md says
that of several alike inputs, "those that keep their channel are paired first". Keys is on 3 tonight
just because that's its home.

**What it did:** it said to unplug "Keys (Theo) from 3", and then "Keys (Theo) 1–2 → 3, now plain mono".

### Bug 2: alike inputs get their homes by channel, and not in the outline's order

**The right answer:** with First show's switch off, the second show is still 1 Voice, 2 Bass, 3 Keys.
Both of the earlier Keys differ from tonight's in form and instruments, so README.md has them "paired
in the outline's order". Piano is first, and was on 3.

**What it did:** 1 Keys, 2 Voice, 3 Bass. So one and the same earlier list numbers the next show in two
ways, according to a switch that made no difference to that list.

### For the owner to decide

Each starts from the sample. Nothing rules these out, so none is counted as a bug.

- **The warning that saving has failed comes only once.** With the browser's storage full, I changed
  the desk and dismissed "Your changes couldn't be saved on this device". A minute later I made 5 dead
  and marked The Old Granary as played. Nothing more was said, and a reload lost both.
- **Save drops an instrument that's typed but not picked.** Edit Slow Thaw, type "Trumpet" under
  Instruments, and click Save. The dialog closes without a word, and the song has no trumpet.
- **The slider can't reach a big desk's size.** Give The Old Granary 48 channels. The slider stops at
  32, so one press of its left arrow books a desk of 31.
- **Shows on one date can't be reordered.** A matinee added on March 12 goes after The Old Granary, so
  its changes are from that evening's show.
- **Redo can change a show out of sight.** Resize The Old Granary, and go to The Ferry Inn. Undo goes
  back to the Granary, but Redo resizes it while showing The Ferry Inn.

### What was tried

- 1,140 random shows on desks of up to 128 channels, in bands where many inputs share a name. They had
  2,585 pins made in the dialog, and then their desks and sets were changed. The sacrifice, shortfall,
  channels and count of unmet pins agreed with a separate model, and Mark as played changed nothing on
  any list. The model took the outline's order from the played lists, so it couldn't see bug 2.
- About 3,000 random clicks and entries over the outline, songs, shows and desk. Nothing panicked, the
  page matched a fresh load, and undoing and redoing everything gave back the same tours.
- Odd and unfinished scores, dragging a branch onto itself or into itself, moving one by keys, IME
  typing, control characters in names, three time zones, and a show on the last day of 9999.
- Files of up to 20 MB with a byte order mark, blocked storage, Back after another tab had saved,
  printing with a warning up, a phone's width, and a band of 32 players with 100 songs.
