# Fold-down

One night the band has 32 channels, and the next it has 10. Fold-down keeps an outline of the band's
players, instruments and microphones, and folds its branches into simpler setups until the show fits
tonight's desk. It gives up as little as it can, and prints a numbered input list with the changes
from the show before.

It's a web page with no server, written in Stet. Stet's pages are experimental, and this one has only
been tried in Chromium.

    stet run --watch    # serves it at http://127.0.0.1:8080, and needs Node 22.15 or later
    stet test           # runs the tests, of which the page's need Chromium
    stet prove          # proves the claims
    stet release        # writes the site to site/dist

## Using it

It opens on a sample tour. Drag the slider under the desk, which changes the desk that's booked for
that show, and watch the outline fold.

- **Outline.** Nest instruments under players, and in groups. Give any branch *fallbacks*, each with
  its inputs and a *sacrifice* from 1 to 100. A group's fallback says which instruments each of its
  inputs picks up. A stereo input says what it would cost in mono, or that it's stereo only.
- **Set list.** Each song names its instruments. Only those in tonight's songs get channels. After
  Cut or Play, the focus is on that song's button in its new list. A song isn't saved while its
  Instruments field holds anything but spaces: the dialog stays, and says to pick it or clear it.
- **Input list.** Print it, or copy it as text for the venue. Its changes say what to unplug, plug in,
  make mono or stereo, and move. Last, under *Instruments*, come the inputs that are in both shows
  but pick up different instruments, each with all of tonight's. Each line has the input's mic, if it
  has one, and its player, as in "Trumpet (MD 421, Theo) from 12". *Unplug* uses the previous show's
  names, and the rest use tonight's.
- **Mark as played** keeps a show's list as it is, so that the next show is compared with what was
  really patched, however the outline changes. Reopening or deleting a played show loses that list,
  so the page asks first. The focus goes from Mark as played to Reopen, and back, or to Channels if
  the reopened show is short.

The tour is saved in the browser, and can be downloaded and opened again. **New tour** starts a band
of your own. The last 200 changes can be undone, until the page is reloaded or another tab
saves. A browser that crashes can lose up to a minute of changes.

If a save fails, as when the browser's storage is full, a warning stays at the foot of the window and
says to download the tour. It can't be dismissed, isn't printed, and goes once a save works. Each
later change tries again. If another tab saves meanwhile, this one keeps its own tour and its
warning, and its changes aren't saved over the other's. To keep them, download the tour, reload the
page and open the file.

If the saved tour can't be read, the page starts again from the sample, with a warning that stays
through edits and reloads, and isn't printed. **Download it** gives the text exactly as it was saved.
**Discard it** asks first, and is the only thing that ends the warning. If it happens again meanwhile,
each text has its own warning.

## Keeping channels, and pins

Each show has a switch, **Keep the last show's channels**, which a new show takes from the one that
gives it its set list. With it on, an input's *home* is its channel on the list that the changes
compare with, and a new input has none. With it off, or with no earlier list, its home is its *usual*
channel, which follows the outline's order. A pair's channel is its left one.

The button beside a channel of the input list **pins** its input, for that show alone. Fallbacks and
mono pairs are chosen first, whatever the switch and the pins. Then, always leaving every pair a legal
place:

1. As many pins as possible are met.
2. As many other inputs as possible get their homes.
3. The rest, in the outline's order, each take the lowest free channel.

In a tie at step 1 or 2, the lowest channel on which the choices differ gets its input.

- A new pin is refused if its number isn't a channel of the desk, if another input's pin has that
  number, met or not, or if it can't be met along with the pins that are. So a pin that's accepted is
  met, and costs no other pin its channel.
- A pin that later can't be met, or whose input leaves the list, is kept but has no effect. It's listed
  under the desk with the reason, as are all the pins of a show that's short. Pins aren't printed or
  copied.
- Homes and pins know an input as the changes do. **Inputs that are alike are paired in the outline's
  order,** first those that keep their instruments and their form (mono, stereo or summed), then just
  their instruments, then just their form, and then the rest.
- A pin follows its input from the list as it was when the pin was made, as if that had been played.
  So it never passes to another input that can be followed from that list, even one that has taken its
  name, and it survives just the renames that are given below. If two pins come to mean one input, the
  one that's more like it counts, or else the lower, and the other is listed as not met.
- Mark as played keeps the numbers, and locks the switch and the pins until Reopen. A played show
  isn't said to have changed just because an earlier show's channels have.
- A file with a pin outside 1 to 128, or two of a show's pins on one number, is refused.
- Two or more empty channels in a row share one line of the list, which ends at its last input.

## A dead channel

**Dead channel**, beside Channels, takes the number of one channel that doesn't work, for that show
alone. Blank means none, as in a new show. Anything else that isn't a channel of the desk is refused,
with the reason. No input goes on it, and the other channels keep their numbers.

- The show folds to fit the channels that work, which are all that *In use* and the list's heading
  count. A pair needs two of them side by side. So a fold with nothing but pairs may not fit though
  the count is right, and then another is chosen, or the show is short.
- Numbering goes by the three steps above. An input's usual channel is where tonight's inputs would
  put it if every channel worked.
- A new pin on it is refused, and one that was there is kept and listed as not met. Both say that the
  channel is dead, whatever else is in the way. A pair can't have its right side there either.
- The desk shows it as dead. The list gives it a line of its own, unless it's past the last input.
- *Needs at least* and the tour list give a desk's whole size, counting the dead channel.
- If the desk becomes too small to have it, the number is kept, and has no effect on the show's list
  or sacrifice. A bigger desk has it again, so the chart and its hint allow for it. **So does a
  shortfall,** which has to be exact: a set that needs 7 channels is 2 short on a desk of 6 whose dead
  channel is 7.
- Mark as played locks it until Reopen.
- A file is refused if a dead channel is outside 1 to 128, or a played list has an input on one.

## The rules that it keeps

A *fold* is one choice of fallbacks and mono pairs that covers the set. The claims are in
site/src/rules, where fold.stet defines a fold and what it costs.

The proofs share three gaps:

- They don't say that the code never panics. In particular, it's only tested that a fold that fits
  can always be numbered.
- With a dead channel, whether a fold of nothing but stereo pairs fits comes from a formula that's
  only tested. The sacrifice, the shortfall, the chart and the advice all rely on it. For any other
  fold, it's proved that it fits just when there are enough channels that work.
- They stop at what the views are given. What's drawn, printed and copied is only tested.

### Proved of the input list

These hold for every show that's still to be played, on its own desk and for its own set list, in any
tour that the page will open (`plan_for` and `verdict_after` in tour.stet).

- **Every instrument in the set is covered.** Some channel has one of the instrument's own inputs, or
  a shared one from a group that it's in, which is marked as picking it up.
- **The desk's channels are never exceeded,** counting any that are left empty.
- **No input is on a dead channel,** whatever the switch and the pins. That holds of a played list too.
- **A stereo pair is on two adjacent channels, left and then right, or is summed to one as a whole.**
  That holds of a played list too. On any other, if the desk asks for it, every pair starts on an odd
  channel.
- **The sacrifice is the lowest that fits.** If any fold fits the desk, the show has a list, and no
  fold that fits has a lower total. The list's sacrifices add up to that total, and a tie goes to the
  fewer channels.
- **If no fold fits, the shortfall is exact.** That many more channels would do, and no fewer.
- **Every input is on the desk once, alone on its channel.**
- **With the switch off, no pins and no dead channel, channels follow the outline's order.** Where pairs
  must start on odd channels, a pair may skip one channel, or on a full desk go ahead of one single
  input. No other channel is skipped.
- **With the switch, a pin or a dead channel, as many pins as possible are met.** With those pins met,
  as many inputs as possible get their homes, and the list ends at an input (numbering.stet). The ties
  and step 3 are only tested.
- **A pin never passes to an input that had another name on the pin's list, and is followed through
  its instrument's rename** (pins.stet). That leaves out an old pin, as below. Otherwise, **which input
  a pin or a home belongs to is only tested,** as is that a pin is made from the list that's shown.
- **The switch and the pins never change which inputs a show has, its sacrifice or its shortfall.**
- **Each row has its input's name, mic and player, and just the instruments of the set that it picks
  up,** of which there's at least one.

### Proved of the changes

A show is compared with the latest one before it that has a list. The rest holds of any two lists
(changes.stet). A pair is judged by its left channel. An input is known by its player, name and mic,
so one whose mic is retyped counts as a different input. "Where the brief was silent" says which
renames are followed, and "Old played lists and pins" how such a list can hide a change.

- **None is left out, and none is needless.** Each input that doesn't keep its channel and form is
  taken off its old channel once, and put on its new one once. No other channel is touched, and no
  input is both unplugged and plugged in. Where several inputs of one name leave their channels, the
  crew isn't told to take one off its instruments and then put another on them.
- **An input that keeps its channel is never unplugged or moved,** even if its form changes and others
  are like it.
- **Each names the input that's really on that channel,** and a move is of one and the same input.
- **An input of both shows is listed under Instruments just when its instruments differ.**
- So **there are no changes only if every channel has the same input, in the same form, for the same
  instruments.**
- **Renaming instruments never makes an unchanged patch look changed,** if each input has kept its
  name, or is named on both lists after the one instrument that it alone picks up. That the page's
  renaming gives such lists is only tested.

### Proved of the other figures

- **The tour list and the chart agree with the input list** (advice.stet). The tour list has each
  unplayed show's sacrifice or shortfall, and the chart the lowest sacrifice on each size of desk.
- The channels that the hint names would save just that much, and fewer would save nothing.
- A song is offered for cutting just when that would lessen the shortfall, and the shortfall that
  would be left is exact.

### Proved of the tour

A tour is *well formed* if no two things share an id, the next id is free and within its limit, the
band is a group of at most six levels, its songs and sets name only things that are there, no set has
a song twice, no show has two pins on one number, a played list fits its desk and has nothing on
its dead channel and no split pair, and the shows are in order of date (`holds_together` in
saving.stet).

**Undo and Redo aren't edits here, and are only tested.** They bring back a whole tour without asking,
so Undo can take back Mark as played.

- **Only a well-formed tour is read, a new band is one, and every edit that the page makes keeps it
  so.** Except as below, that the edit also does what was asked is only tested.
- **No edit changes a played show's input list, desk, dead channel, switch or pins,** except reopening
  or deleting that show. That doesn't cover its set list, which loses a song that's deleted, or its
  changes, which are worked out afresh from the show before.
- A dead channel that isn't on the desk is refused, and so is a new pin on the dead channel. A refusal
  changes nothing. That valid pins and dead channels are accepted is only tested.
- **Deleting a branch removes just that branch and what's in it.** Every other keeps its place, name,
  inputs and fallbacks, even a group that's left empty. No song loses an instrument that's still in
  the outline.
- Adding, moving or changing a branch leaves the rest of the outline as it was, and a branch that's
  moved is itself unchanged. No edit to a song or a show alters the outline. Where a branch lands, and
  what's changed inside one, are only tested.
- Editing a song adds and removes just the instruments that were changed in its dialog, whatever
  another tab has done to the song meanwhile.
- On Stet's experimental model of a page, Open and New tour replace the tour only after a yes, and a
  played show is reopened or deleted, or an unread tour discarded, only after one. That the yes is
  applied to what it named is only tested.

### Checked as it runs

An edit that's added later has no proof until it's given a claim. So the tour is also checked after
every edit, and one that spoils it is stopped before it's saved.

A new pin is tried before it's kept, and is refused unless it's met and every other that was met
still is.

### Only tested

- The views: that they pass the right show to the rules, and draw, print and copy what they're given.
  Page tests read back the sample, some random bands and the largest desk.
- That the page warns just while its tour isn't saved, and that a song isn't saved with an instrument
  typed but not picked.
- The wording of the changes. On random pairs of shows, following their text turns one patch into the
  other, including which pairs are summed and which instruments each input picks up, and each line has
  the right name, mic and player.
- The numbering's ties and its third step, against a model that tries every legal numbering on desks
  of up to 8 channels. Which input a pin or a home belongs to, that a list records the outline's
  order, and that an unchanged patch stays unchanged. Which pins are refused or listed as not met, and
  why.
- The formula for pairs on a desk with a dead channel (`Desk.fits`), against laying them down on every
  desk. That a dead channel which the desk hasn't got changes no list.
- That a tour with no dead channel has the lists that it had before there were any. Its figures are
  proved, but not which of two equal folds it takes, so a test keeps a digest of 5,000 random tours.
- The names in the list of sacrifices, the order of an input's instruments, which pairs get the spare
  channels when there are too few, the chart's scale, and the figures beside the outline's rows.
- That a well-formed tour reads back as it was saved, that the sample is one, and Undo, two open tabs,
  old played lists and pins, and keeping a tour that can't be read.
- That the definition of a fold says what's meant. A test compares the search with a separate model
  that tries every combination.

Tests check that the printout fits the paper's width, and the changes a phone's, with long names too.
The printout's page breaks have no test.

## Where the brief was silent

- A group's fallback replaces everything in the group, and only its own score counts. It may leave an
  instrument out, and is then used only on nights that don't need that one.
- An input that picks up nothing in the set gets no channel, and that isn't a sacrifice.
- Of two plans with the same sacrifice, the one with fewer channels wins.
- The usual channels follow the outline's order. To start on an odd channel, a pair skips one if the
  desk has any to spare, and otherwise goes ahead of the input before it. It never costs a sacrifice,
  unless a dead channel leaves a fold of nothing but pairs too few places.
- A show that's short has no input list, so the next is compared with the latest one that has.
- From one show to the next, an input is the same one if its player, name and mic are. Where
  several are alike, those that keep their channel are paired first, even if their form changes, and
  then those that keep their instruments.
- It's also the same one, with the same player and mic, if on both nights' lists it's the only input
  of one and the same instrument, picks up no other, and bears that instrument's name as it was that
  night. A played list keeps the name that it had. **Any other renamed input counts as a different
  one,** and is unplugged and plugged in. That includes one that's renamed along with its instrument,
  if their names didn't yet match when the previous show was played.
- In the changes, "mono" alone is the sum of what's a stereo pair in the other show. An input that
  isn't a pair at all is "plain mono", and beside that a summed pair is "summed to mono".
- An instrument's own input picks up that instrument, and a shared one those that it's marked with
  and the set needs. Renaming or reordering instruments doesn't change which they are. But an
  instrument with no fallbacks and just one input, of the same name when the typing starts, renames
  that input too.
- A played show's list is a record. The rules held when it was made, and aren't applied to it again.
  But a tour is refused as damaged unless each left side on such a list is followed at once by its own
  right side, and each right side follows its left.
- A new instrument starts out in every song.
- A desk has up to 128 channels, and the outline up to six levels, counting the band.
- A tour's `next_id` may be at most 9,000,000,000,000,000,000, and a file with a larger one is refused.
  Each new branch, song or show takes an id, so a tour at that limit opens, but says that nothing more
  can be added to it.

Every edit to the outline plans the whole tour again, and numbers the earlier shows whose channels
tonight's come from. With 128 inputs and 60 shows, a key took about 50 ms. With every switch on it took
110 ms at the last show, and 170 ms with every input pinned too, which makes typing lag. Dead channels
add little to that.

## Old played lists and pins

A list that was marked as played before the changes had an Instruments heading doesn't say exactly
which instruments its inputs had. So **they're looked up by name when the tour is opened,** among that
player's instruments: for a shared input by the names on the list, and for any other by the input's
name and mic.

If that finds none or several, as after a rename, the list keeps just the name that it has, which
matches only the same name on another old list. The next show may then list that input under
Instruments though nothing changed. A change can be missed if the name has since passed to another
instrument, or if two old lists use it for different ones. An input whose instrument wasn't found
isn't followed through a rename.

An old list that was played with the switch off, no pins and no dead channel doesn't record the
outline's order. So **its like inputs give their homes in the order of their channels,** which differs
only where a pair went ahead of a like input on a full desk.

An old pin records only the inputs that were like its own, and not the rest of its list. So while its
input is off the list, **it passes to another that has been renamed to match.** If it was made on a
list with no order, it has its like inputs by channel too. Unpinning its input and pinning it again
mends both.

## The code

- site/src/rules has no page in it. knapsack, search, patch, plan, sheet, numbering, renumbering and
  tour are the proved path, in order, and its proofs/ folder has the longer lemmas and invariants.
  pairing and pins find each input's home and pin, and pinning says why a pin isn't met.
- site/src/state.stet has the saved tour and Undo, and unread.stet keeps tours that can't be read.
  site/src/views draws them, and site/src/sample is the sample.

The page uses Stet's look, tree_view and its movable, data_table, sortable, undo, uploads, icons,
dialog, toasts, tabs, menus, tooltips, shortcuts and MultiSelect. It leaves out panes, since the
outline and its editor scroll with the page and stack on a phone, where panes fill a box of a fixed
size. The desk and the chart are drawn by hand, since no part draws either.
