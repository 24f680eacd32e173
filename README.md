# Fold-down

Fold-down is a web page for a touring band's sound engineer. One night the mixing desk has 32
channels, and the next it has 10. You write down the band's instruments and microphones once, along
with simpler setups that would do, such as three drum mics in place of eight, and a score for how much
each would hurt. For every show, the page *folds* that outline until it fits the desk, and gives up as
little as it can. It prints a numbered input list, with the changes from the show before.

The page has no server, and keeps your tour in the browser. It's written in Stet, whose pages are
experimental, and it has only been tried in Chromium.

## Try it

Run `stet run --watch`, which needs Node 22.15 or later, and open http://127.0.0.1:8080. The page
starts on a sample tour. Suppose that The Ferry Inn has just told you that its desk has 12 channels.

1. Click **The Ferry Inn** in the tour list. Its desk has 10 channels, and the sacrifice is 82.
2. Type 12 in **Channels**, and press Enter. In use is 12 of 12, and the sacrifice falls to 61, since
   the snare and the glockenspiel get their own mics back.
3. Open the **Input list** tab, and click **Print**. **Copy as text** gives the same list and changes
   for a message to the venue:

```text
Low Tide Radio at The Ferry Inn, March 13, 2027

1. Kick (Beta 52, Marta)
2. Snare (SM57, Marta)
3. Overhead (KM 184, Marta)
4. Bass DI (DI, Dev)
5. Lead amp (SM57, Ines) for Lead guitar, Lap steel
6. Ines vocal (SM58, Ines)
7. Keys mix (mono) (DI, Theo) for Piano, Synth
8. Glock (SM81, Theo) for Glockenspiel
9. Theo vocal (SM58, Theo) for Trumpet, Low harmony
10. Acoustic DI (DI, June)
11. Rhythm amp (e906, June)
12. June vocal (Beta 58, June) for Lead vocal, Harmonica

Changes from The Old Granary
Unplug:
- Pad (DI, Marta) from 4
- Bass synth (DI, Dev) from 6
- Trumpet (MD 421, Theo) from 12
Mono and stereo:
- Keys mix (DI, Theo) 9–10 → 7, now mono
Move:
- Bass DI (DI, Dev) 5 → 4
- Lead amp (SM57, Ines) 7 → 5
- Ines vocal (SM58, Ines) 8 → 6
- Glock (SM81, Theo) 11 → 8
- Theo vocal (SM58, Theo) 13 → 9
- Acoustic DI (DI, June) 14 → 10
- Rhythm amp (e906, June) 15 → 11
- June vocal (Beta 58, June) 16 → 12
Instruments:
- Theo vocal (SM58, Theo) on 9, now for Trumpet, Low harmony
```

After the show, click **Mark as played**, so that the next one is compared with what was really
patched. To begin a band of your own, click **New tour**, and fill in the **Outline** and **Set list**
tabs.

## What's proved, and what's only tested

In short, it's proved that a show's list covers every instrument, fits the desk, keeps stereo pairs
together and has the lowest sacrifice, or else that its shortfall is exact, and that the changes miss
nothing. `stet prove` checks that for every tour that the page will open. The page itself and its
saving are mostly only tested, by `stet test`, which needs Chromium. The details follow, in terms that
[the rules](#the-rules) explain.

The proofs share three gaps:

- They stop at what the views are given. What's drawn, printed and copied is only tested.
- They don't say that the code never panics. In particular, it's only tested that a fold that fits can
  always be numbered.
- With a dead channel, whether a fold of nothing but stereo pairs fits comes from a formula that's only
  tested, and the sacrifice, the shortfall, the chart and the advice all rely on it. Any other fold is
  proved to fit just when enough channels work.

### Proved

**The input list** of every show that's still to be played keeps these promises (verdict.stet and
show_plan.stet).

- Every instrument in the set is covered, by an input of its own or by a shared one that picks it up.
- The desk's channels are never exceeded, counting any that are left empty. Every input is on the desk
  once, alone on its channel.
- A stereo pair is on two adjacent channels, left and then right, or is summed to one as a whole. No
  input is on a dead channel. These two hold of a played list as well.
- If any fold fits the desk, the show has a list, and no fold that fits has a lower sacrifice, or the
  same one on fewer channels. The sacrifices on the list add up to the show's.
- If no fold fits, the shortfall is exact. That many more channels would do, and no fewer.
- Pairs start on odd channels if the desk asks for it. With the switch off, no pins and no dead
  channel, the channels follow the outline's order, except that a pair may skip one channel, or on a
  full desk go ahead of one single input. Otherwise as many pins as possible are met, and with those
  met, as many inputs as possible get their homes, and the list ends at an input.
- The switch and the pins never change which inputs a show has, its sacrifice or its shortfall.
- Each row has its input's name, mic and player, and just the instruments of the set that it picks up,
  of which there's at least one.

**The changes** compare a show with the latest one before it that has a list. The rest holds of any two
lists, where a pair is judged by its left channel (changes.stet).

- None is left out, and none is needless. Each input that doesn't keep its channel and form is taken
  off its old channel once, and put on its new one once. No other channel is touched, and no input is
  both unplugged and plugged in. Where several inputs of one name leave their channels, the crew isn't
  told to take one off its instruments and then put another on them.
- An input that keeps its channel is never unplugged or moved, even if its form changes.
- Each change names the input that's really on that channel, and a move is of one and the same input.
- An input of both shows is listed under Instruments just when its instruments differ. So there are no
  changes only if every channel has the same input, in the same form, for the same instruments. An
  [old list](#tours-from-earlier-versions) may not know its instruments, though.
- An unchanged patch never looks changed because instruments were renamed, so long as each input has
  kept its name or has followed its instrument's.

**The other figures** agree with the input list (advice.stet).

- The tour list has each unplayed show's sacrifice or shortfall, and the chart has the lowest sacrifice
  on each size of desk.
- The channels that the hint names would save just that much, and fewer would save nothing.
- A song is offered for cutting just when that would lessen the shortfall, and the shortfall that would
  be left is exact.

**Edits** leave alone what they aren't about. Undo and Redo don't count as edits here, and are only
tested.

- Only a well-formed tour is read, a new band is one, and every edit that the page makes keeps it so.
- No edit changes a played show's input list, desk, dead channel, switch or pins, except reopening or
  deleting that show.
- A dead channel that isn't on the desk is refused, and so is a new pin on the dead channel. A refusal
  changes nothing.
- A pin never passes to an input that had another name on the pin's list, and is followed through its
  instrument's rename. That leaves out an old pin.
- Deleting a branch removes just that branch and what's in it, even if a group is left empty. No song
  loses an instrument that's still in the outline.
- Adding, moving or changing a branch leaves the rest of the outline as it was, and a branch that's
  moved is itself unchanged. No edit to a song or a show alters the outline.
- Editing a song adds and removes just the instruments that were changed in its dialog, whatever
  another tab has done to the song meanwhile.
- On Stet's experimental model of a page, the tour is replaced, a played show reopened or deleted, or an
  unread tour discarded, only after a yes. On that model, the page also reads storage again before it
  saves.

### Checked as it runs

The tour is checked after every edit, and one that spoils it is stopped before it's saved. That covers
an edit that's added later, and has no claim yet. A new pin is tried before it's kept, and is refused
unless it's met and every other that was met still is.

### Only tested

- Tests read back the page for the sample, some random bands and the largest desk, to see that the
  views pass the right show to the rules and show what they're given. They check that the printout
  fits the paper's width, and the changes a phone's. The printout's page breaks have no test.
- The definition of a fold is compared with a separate model that tries every combination. The formula
  for pairs beside a dead channel is compared with laying them down on every desk.
- The numbering's ties and its third step are compared with a model that tries every legal numbering on
  desks of up to 8 channels. A digest of 5,000 random tours holds which of two equal folds is taken.
- On random pairs of shows, following the text of the changes turns one patch into the other, and each
  line has the right name, mic and player.
- It's only tested which input a home or a pin belongs to, that a pin is made from the list that's
  shown, that a list records the outline's order, and that the page's renaming leaves an unchanged
  patch unchanged.
- So is the rest of what edits do. That includes which pins are accepted or met and why not, that a
  valid dead channel is accepted and that one off the desk changes no list, where a branch lands and
  what's changed inside it, the song dialog's refusal, and that a yes is applied to what it named.
- So is the rest of saving: that a tour reads back as it was saved, that the sample is well formed,
  Undo and Redo, two open tabs, the unsaved warning, unread tours, and old lists and pins.
- So are the names in the list of sacrifices, the order of an input's instruments, which pairs get the
  spare channels when there are too few, the chart's scale, and the figures beside the outline's rows.

## The rules

### The outline and the songs

- Instruments nest under players, and in groups. Any branch can have *fallbacks*, each with its inputs
  and a *sacrifice* from 1 to 100. A stereo input says what it would cost in mono, or that it's stereo
  only.
- An instrument's own input picks up that instrument. An input of a group's fallback is shared, and
  picks up those in the group that it's marked with and the set needs. Renaming or reordering
  instruments doesn't change which they are.
- Renaming an instrument renames its input too, if it has no fallbacks and just one input, of the same
  name when the typing starts.
- Each song names its instruments, and a new instrument starts out in every song. A song isn't saved
  while its Instruments field holds anything but spaces. The dialog stays, and says to pick the
  instrument or clear the text.
- After Cut or Play, the focus is on that song's button in its new list.

### Folding

A *fold* is one choice of fallbacks and mono pairs that covers the set. It's chosen before any input
has its number.

- A show takes the fold with the lowest sacrifice that fits its desk, and of two that tie, the one with
  fewer channels. If none fits, the show is *short*, and has no input list.
- A group's fallback replaces everything in the group, and only its own score counts. It may leave an
  instrument out, and is then used only on nights that don't need that one.
- An input that picks up nothing in tonight's songs gets no channel, and that isn't a sacrifice.
- Channels and the slider under the desk both change the desk that's booked for that show.

### A dead channel

**Dead channel** takes the number of one channel that doesn't work, for that show alone. Blank means
none, as in a new show. Anything else that isn't a channel of the desk is refused, with the reason.

- No input goes on it, nor either side of a pair, and the other channels keep their numbers. The desk
  shows it as dead.
- The show folds to fit the channels that work, which are all that *In use* and the list's heading
  count. *Needs at least* and the tour list give the desk's whole size.
- A pair needs two working channels side by side. So a fold with nothing but pairs may not fit though
  the count is right, and then another is chosen, or the show is short.
- If the desk becomes too small to have it, the number is kept, and has no effect on the show's list or
  sacrifice. A bigger desk has it again, so the chart, its hint and a shortfall allow for it. A set that
  needs 7 channels is 2 short on a desk of 6 whose dead channel is 7.

### Numbering

A pair's channel is its left one. An input's *usual* channel follows the outline's order, as if every
channel worked. With **Pairs start on odd channels**, a pair skips a channel if the desk has any to
spare, and otherwise goes ahead of the input before it. That costs no sacrifice, except as above for a
dead channel.

Each show has a *switch*, **Keep the last show's channels**, which a new show takes from the one that
gives it its set list. With it on, an input's *home* is its channel on the list that the changes compare
with, and a new input has none. With it off, or with no earlier list, its home is its usual channel.

The inputs are numbered in three steps, which always leave every pair a legal place:

1. As many pins as possible are met.
2. As many other inputs as possible get their homes.
3. The rest, in the outline's order, each take the lowest free channel.

In a tie at step 1 or 2, the lowest channel on which the choices differ gets its input.

### Pins

The button beside a channel of the input list *pins* its input to a number, for that show alone.

- A new pin is refused if its number isn't a working channel of the desk, if another input's pin has
  that number, met or not, or if it can't be met along with the pins that are. So a pin that's accepted
  is met, and costs no other pin its channel.
- A pin that later can't be met, or whose input leaves the list, is kept but has no effect. It's listed
  under the desk with the reason, as are all the pins of a show that's short.
- For a pin on the dead channel, new or not, that's the reason that's given, whatever else is in its
  way.

### The same input

The changes, homes and pins all have to know an input from one list to another.

- An input is the same one if its player, name and mic are.
- It's also the same one, with the same player and mic, if it has followed its instrument's name. On
  both lists it has to be that instrument's only input, pick up no other, and bear the instrument's name
  as it was that night.
- Any other input that's renamed, or whose mic is retyped, is a different one, and is unplugged and
  plugged in. That includes one that's renamed along with its instrument, if their names didn't yet
  match when the earlier show was played.
- Several inputs may be *alike* by those rules. The changes first pair those that keep their channel,
  even if their form (mono, stereo or summed) changes, and then those that keep their instruments. Homes
  and pins pair them in the outline's order: first those that keep their instruments and their form,
  then just their instruments, then just their form, and then the rest.
- A pin follows its input from the list as it was when the pin was made, as if that had been played. So
  it never passes to another input that can be followed from that list, even one that has taken its
  name. If two pins come to mean one input, the one that's more like it counts, or else the lower, and
  the other isn't met.

### The input list and its changes

- The list ends at its last input. Two or more empty channels in a row share one line, and a dead
  channel has a line of its own. Pins aren't printed or copied.
- The changes are from the latest earlier show that has a list. They say what to unplug, plug in, make
  mono or stereo, and move. Last, under *Instruments*, come the inputs that are in both shows but pick
  up different instruments, each with all of tonight's.
- Each line has the input's mic, if it has one, and its player. *Unplug* uses the earlier show's names,
  and the rest use tonight's.
- In the changes, "mono" alone is the sum of what's a stereo pair in the other show. An input that isn't
  a pair at all is "plain mono", and beside that a summed pair is "summed to mono".

### Played shows

- **Mark as played** keeps a show's list as a record, with its names and numbers, however the outline
  changes. The rules held when it was made, and aren't applied to it again.
- The show's desk, dead channel, switch, pins and set list are locked until **Reopen**, though the set
  loses a song that's deleted.
- Its changes aren't kept, and are worked out afresh from the show before. But it isn't said to have
  changed just because an earlier show's channels have.
- Reopening or deleting it loses its list, so the page asks first.
- The focus goes from Mark as played to Reopen, and back, or to Channels if the reopened show is short.

### Saving and Undo

- Every change is saved in the browser. The tour can be downloaded and opened again, and Open and New
  tour ask before they replace it.
- The last 200 changes can be undone, until the page is reloaded or another tab saves. Undo and Redo
  bring back a whole tour without asking, so Undo can take back Mark as played.
- If a save fails, as when storage is full, a warning stays at the foot of the window and says to
  download the tour. It can't be dismissed, isn't printed, and goes once a save works. Each later change
  tries again.
- If another tab saves meanwhile, the unsaved one keeps its own tour and its warning, and doesn't save
  over the other's. To keep its changes, download the tour, reload the page and open the file.
- If the saved tour can't be read, the page starts again from the sample, with a warning that stays
  through edits and reloads, and isn't printed. **Download it** gives the text exactly as it was saved.
  **Discard it** asks first, and is the only thing that ends the warning. If it happens again meanwhile,
  each text has its own warning.

A saved tour or a file is read only if it's *well formed*:

- No two things share an id, the next id is free, and nothing is past [its limit](#limits).
- The band is a group, songs and sets name only things that are there, no set has a song twice, and the
  shows are in order of date.
- Pins and dead channels are from 1 to 128, and no show has two pins on one number.
- A played list fits its desk, and has nothing on its dead channel. Each left side on it is followed at
  once by its own right side, and each right side follows its left. A played pair may start on an even
  channel.

### Tours from earlier versions

- An old played list may not say exactly which instruments its inputs had. They're looked up among that
  player's instruments when the tour is opened: for a shared input by the names on the list, and for
  any other by the input's name and mic.
- If that finds none or several, as after a rename, the list keeps just the name, which matches only the
  same name on another old list, and the input isn't followed through a rename. The next show may then
  list it under Instruments though nothing changed. A change can be missed if the name has since passed
  to another instrument, or if two old lists use it for different ones.
- An old list that was played with the switch off, no pins and no dead channel doesn't record the
  outline's order. So its like inputs give their homes in the order of their channels, which differs
  only where a pair went ahead of a like input on a full desk.
- An old pin records only the inputs that were like its own. So while its input is off the list, it
  passes to another that has been renamed to match. If it was made on a list with no order, it has its
  like inputs by channel too. Unpinning its input and pinning it again mends both.

## Limits

- A desk has up to 128 channels, and the outline up to six levels, counting the band.
- A tour's `next_id` may be at most 9,000,000,000,000,000,000. Each new branch, song or show takes an
  id, so a tour at that limit opens, but says that nothing more can be added to it.
- The slider stops at a size that depends on the set, which is 32 for the sample, even on a bigger desk.
- Redo can change a show that isn't on screen.
- Shows on one date can't be reordered, and a new one goes last.
- Retyping a mic leaves that input's pins unmet in every show, and the tour list doesn't say so.
- A browser that crashes can lose up to a minute of changes.
- If the site's storage is wiped after a failed save, edits can go on failing to save, with the warning
  up.
- Very many pins can nearly fill the browser's storage.
- Typing in the outline lags on a long tour, since each key plans every show again, and numbers those
  that tonight's channels come from. With 128 inputs and 60 shows, a key took about 50 ms. At the last
  show it took 110 ms with every switch on, and 170 ms with every input pinned too.

## The code

`stet release` writes the site to site/dist. Tests are beside what they test, and share the helpers in
the two helpers.tests. site/src/limits.tests tests several of the limits above.

**site/src/rules** has no page in it. Each claim is on the function that it's about, and proofs/ has the
longer lemmas and invariants.

| Job | Files |
|-|-|
| What's saved | `tour`, `outline`, `sheet` (an input list), `pins` |
| Folding | `fold` defines a fold, `knapsack` and `search` find the best, `patch` gives it its usual channels, and `plan` and `show_plan` put those together |
| Numbering | `best_channels` searches, and `renumbered_sheet` applies that to a list |
| A show's list | `verdict` makes it, and `looking_back` finds the one before |
| Comparing lists | `same_input`, `changes`, `wording` |
| Checking pins | `obstacles` has the reasons in order, `pin_status` says which pins are met, and `new_pin` adds one |
| Other figures | `advice`, `standing` |
| Edits | `outline_edits`, `tour_edits` |
| Reading and writing | `saving`, `well_formed`, `old_lists` |

In **site/src/state**, `state` has the tour and the only ways to change it. `store` saves it, `history`
has the steps to undo, `unread` keeps tours that can't be read, and `tonight` has the figures of the
show that's on the page. **site/src/views** draws them, and **site/src/sample** is the sample.

The page uses Stet's look, tree_view and its movable, data_table, sortable, undo, uploads, icons,
dialog, toasts, tabs, menus, tooltips, shortcuts and MultiSelect. It leaves out panes, since the
outline and its editor scroll with the page and stack on a phone, where panes fill a box of a fixed
size. The desk and the chart are drawn by hand, since no part draws either.
