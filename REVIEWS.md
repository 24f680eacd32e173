# Reviews

## 2027-01-09, at 29bca8d

One small bug, in which input a pin follows. No wrong fold, shortfall or figure was found, and no
input on a dead channel. Each case below was seen in Chromium, and starts from the sample.

### Bug: a pin passes to another input that was on its list, once that takes its name

1. Give The Old Granary 32 channels. Piano is on 19–20, and Synth on 21–22. Pin Piano to 1.
2. Cut Harbour Lights, Slow Thaw and Last Ferry Home, or else delete the instrument Piano. The pin is
   rightly listed as not met: "It isn’t on the input list."
3. Rename the instrument Synth to "Piano".

**The right answer:** the pin is still not met, and no channel changes. README.md says that a pin
follows its input from the list as it was when the pin was made, "as if that had been played. So it
doesn't pass to a like input that was on that list too". The synth was on that list, and is followed
through its rename.

**What it did:** the warning went, the synth took 1–2, and Kick and Snare went from 1 and 2 to 18 and
19. If Piano was deleted, the changes themselves tell the two apart: they unplug "Piano (DI, Theo)
from 19–20", and move "Piano (DI, Theo) 21–22 → 1–2".

### For the owner to decide

README.md gives or implies each of these, so none is counted as a bug.

- **Correcting a mic or an input's name loses its pins, in every show.** Give The Old Granary 32
  channels and pin Trumpet to 1. From another show, change its mic from "MD 421" to "MD421". The
  Granary's Trumpet goes back to 24, and the crew is told to unplug it from 24 and plug it in on 24.
  Only the Granary's own screen says that the pin isn't met, and the tour list doesn't.
- **A crash loses recent changes without a word.** With the browser killed 3 seconds after 5 was made
  dead and The Old Granary was marked as played, it came back unplayed, with Bass DI on 5.
- **A played show's changes aren't kept with its list.** Mark The Ferry Inn as played, and then make 5
  dead at The Old Granary. The Ferry Inn's "Bass DI 5 → 3" becomes "16 → 3".
- **A dead channel that's off the desk can add to a shortfall,** though the ticket says that it has no
  effect. Give Spindle Records 8 channels, make 7 dead, and give it 6. It's 2 short, and not 1. That's
  exact, since 7 channels wouldn't do, so I'd keep it.
- **An old played list can hide a change.** I played The Old Granary in the old format, renamed Lap
  steel, gave its name to Banjo, and put that on the shared amp and in the songs in its place. The
  next show, on the same desk and set, said "Nothing changes."
- **Typing lags on a very long tour** with every switch on. At the last show, a key in the outline took
  0.6 s with 128 inputs and 200 shows, and 4 s with 256 inputs and 365 shows.

### What was tried

- 5,178 random shows on desks of up to 9 channels, read from the page and compared with a separate
  model that tries every fold and every numbering. They had dead channels, bands of mostly pairs, pins
  and the switch, but no two inputs with one name. The figures, chart, hint, channels, count of unmet
  pins, and inputs to unplug, plug in, rewire and move all agreed.
- Odd entries for Channels, Dead channel, dates and names. An entry left unfinished before a click or
  a tap on another show, a branch, Copy or Print. Double clicks, and Ctrl+Z in fields and dialogs.
- Opening a file twice, a file cut short, Undo after Open, an unreadable saved tour, full storage, and
  a second tab that marks the show as played during an entry.
- Printing to PDF, in dark mode and with 128 channels over four pages.
