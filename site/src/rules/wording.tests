import random
import ../sample/band { bass_synth, lap_steel, synth }
import ../sample/sample { sample_tour }
import ./changes { changes }
import ./helpers {
  brass_weather, changes_at, ferry, granary, harbour_lights, paper_boats, saltmarsh, static_bloom,
  stereo, two_shows,
}
import ./looking_back { previous_sheet, verdict_on }
import ./outline { Branch, Id, Input }
import ./outline_edits { add_instrument, change_inputs, remove_branch, rename }
import ./patch { DeskSize }
import ./show_plan { plan_for }
import ./tour { Show, Tour, needed_by }
import ./tour_edits { add_to_set, mark_played }

// A crew follows the written changes between two random shows. What they should end up with is
// taken from the plan, so it owes nothing to the sheet or to the comparison.
data Plug { player: Id, name: Text, is_pair: Bool, is_summed: Bool, instruments: List<Id> }

// What's plugged in, by its first channel, under the names that the inputs had before any rename.
// It's none if the show is short.
fn patch_of(tour: Tour, show: Show) -> Map<Int, Plug>? {
  :fits(channels) = plan_for(tour.band, tour.songs, show).outcome else return none
  var patch = Map<Int, Plug>()
  for index, channel in channels {
    if channel is :single(line) | :left(line) {
      heard = needed_by(tour.songs, show.set_list)
        .filter(id => id == line.owner or line.input.hears.has(id))
      patch[index + 1] = Plug {
        player: tour.band.player_of(line.owner).id,
        name: line.input.name.strip_prefix("New ") else line.input.name,
        is_pair: line.is_pair(),
        is_summed: line.is_summed,
        instruments: heard.sorted(),
      }
    }
  }

  patch
}

// Reads "3" or "3–4" as its first channel, and whether it's a pair.
fn read_channels(text: Str) -> (Int, Bool) {
  (first, second) = text.cut_text("–")
  (first.to_int() else panic("it's a channel"), second is not none)
}

// Told to make a pair mono, the crew sums it. Anything else that's on one channel is mono already.
fn is_summed_after(plug: Plug, form: Str) -> Bool {
  match form {
    "" => plug.is_summed
    "mono" => plug.is_pair or plug.is_summed
    "summed to mono" => true
    "plain mono" | "stereo" => false
    else => panic("the crew doesn't know this form")
  }
}

// The crew looks at tonight's `list` only for an input that they're told to plug in.
fn follow(text: Str, before: Map<Int, Plug>, list: Map<Int, Plug>, band: Branch) -> Map<Int, Plug> {
  var desk = copy before, plugged = Map<Int, Plug>()
  var told = List<(Int, List<Id>)>()
  for line in text.lines().filter(it => it.starts_with("- ")) {
    (step, names) = (line.cut_text(") ").1 else "").cut_text(", now for ")
    match step.replace(",", "").words().list() {
      ["from", at] => expect desk.swap_remove(read_channels(at).0) is not none
      ["on", at] => {
        channel = read_channels(at).0
        if names is some(listed) {
          heard = band.instruments().filter(it => listed.split_text(", ").list().has(it.name))
          expect heard.map(it => it.name).join(", ") == listed
          told.push((channel, heard.map(it => it.id).sorted()))
        } else {
          plugged[channel] = list.get(channel) else panic("it's on tonight's list")
        }
      }
      [from, "→", to, ..] => {
        plug = desk.swap_remove(read_channels(from).0) else panic("it was plugged in")
        (channel, is_pair) = read_channels(to)
        is_summed = is_summed_after(plug, step.cut_text(", now ").1 else "")
        plugged[channel] = Plug { ..plug, is_pair, is_summed }
      }
      else => panic("the crew can't read this line")
    }
  }

  for channel, plug in plugged {
    expect not desk.has(channel)
    desk[channel] = plug
  }

  // The instruments go by channel, and no line says what's already so.
  expect told == told.sorted()
  for (channel, instruments) in told {
    edit plug = desk.get(channel) else panic("it's plugged in")
    expect plug.instruments != instruments
    plug.instruments = instruments
  }

  desk
}

// What happens to the outline once the first show has been played.
type Edit = nothing | rename | reorder

fn apply(edit branch: Branch, change: Edit) {
  if change is :rename { rename(edit branch, "New {branch.name}") }
  :group(children) = edit branch.content else return
  if change is :reorder { children.reverse() }
  for edit child in children { apply(edit child, change) }
}

test "a crew that follows the changes has every instrument on tonight's input" (
  seed: u32,
  change: Edit,
  has_namesakes: Bool,
) {
  for (first, second) in [(2, 2), (3, 3), (5, 5), (3, 8), (8, 3), (40, 40)] {
    var tour = two_shows(seed, first, second)
    if has_namesakes { name_inputs_after_instruments(edit tour.band) }
    before = patch_of(tour, tour.shows[0]) else continue
    mark_played(edit tour, tour.shows[0].id)
    apply(edit tour.band, change)
    tonight = patch_of(tour, tour.shows[1]) else continue

    (_, previous) = previous_sheet(tour, tour.shows[1].id) else panic("the first show fits")
    :fits(sheet) = verdict_on(tour, tour.shows[1]) else panic("the second show fits")
    text = changes_text(changes(previous, sheet))
    if text == "Nothing changes.\n" { expect before == tonight }
    expect follow(text, before, tonight, tour.band) == tonight
  }
}

// Gives each input a mic, except that every other one has none.
fn fit_mics(edit branch: Branch, make: Str) {
  mic = "{make} {branch.id}"
  for fallback in [none] + List.filled_by(branch.fallbacks.size, at => Size.of(at)) {
    change_inputs(edit branch, fallback, inputs => {
      for at in 0..inputs.size by 2 { inputs[at].mic = mic }
    })
  }

  :group(children) = edit branch.content else return
  for edit child in children { fit_mics(edit child, make) }
}

// What each input should be called, by its first channel. This too is taken from the plan.
fn names_at(tour: Tour, show: Show) -> Map<Int, Text>? {
  :fits(channels) = plan_for(tour.band, tour.songs, show).outcome else return none
  var names = Map<Int, Text>()
  for index, channel in channels {
    if channel is :single(line) | :left(line) {
      details = [line.input.mic, tour.band.player_of(line.owner).name]
      names[index + 1] = "{line.input.name} ({details.filter(it => it != "").join(", ")})"
    }
  }

  names
}

test "each line has the name, mic and player of the input that it's about, as of that night" (
  seed: u32,
  change: Edit,
  has_new_mics: Bool,
) {
  for (first, second) in [(3, 8), (8, 3), (40, 40)] {
    var tour = two_shows(seed, first, second)
    fit_mics(edit tour.band, "Old")
    before = names_at(tour, tour.shows[0]) else continue
    mark_played(edit tour, tour.shows[0].id)
    apply(edit tour.band, change)
    if has_new_mics { fit_mics(edit tour.band, "New") }
    tonight = names_at(tour, tour.shows[1]) else continue

    text = changes_text(changes_at(tour, tour.shows[1].id))
    for line in text.lines().filter(it => it.starts_with("- ")) {
      (name, step) = line[2..].cut_text(") ")
      expect "{name})" == match (step else "").replace(",", "").words().list() {
        ["from", at] => before.get(read_channels(at).0)
        ["on", at, ..] | [_, "→", at, ..] => tonight.get(read_channels(at).0)
        else => none
      }
    }
  }
}

// Leaves each instrument that has no fallbacks with just its first input, under the same name.
fn name_inputs_after_instruments(edit band: Branch) {
  for id in band.instruments().filter(it => it.fallbacks.is_empty()).map(it => it.id) {
    band.change_at(id, it => {
      name = copy it.name
      change_inputs(edit it, none, inputs => inputs = [Input { ..inputs[0], name }])
    })
  }
}

test "whatever instruments are renamed to, an unchanged patch has no changes" (seed: u32) {
  var rng = random.new(seed)
  for size in [3, 8, 40] {
    var tour = two_shows(seed, size, size)
    tour.shows[1].set_list = tour.shows[0].set_list
    name_inputs_after_instruments(edit tour.band)
    mark_played(edit tour, tour.shows[0].id)
    if tour.shows[0].played is none { continue }

    // They may end up with each other's names, or with another input's.
    names = tour.band.instruments().map(it => copy it.name) + ["", " Cornet ", "Input 0"]
    for id in tour.band.instruments().map(it => it.id) {
      name = names[rng.below(names.size)]
      tour.band.change_at(id, it => rename(edit it, name))
      expect changes_text(changes_at(tour, tour.shows[1].id)) == "Nothing changes.\n"
    }
  }
}

// Each change as its kind and its channels.
fn steps_at(tour: Tour, id: Id) -> List<(Kind, Text)> {
  changes_at(tour, id).map(it => (kind_of(it), "{instruction(it).cut_text(", now for ").0}"))
}

test "new names for the instruments leave the crew with the same steps" (seed: u32) {
  for (first, second) in [(3, 8), (8, 3), (40, 40)] {
    var tour = two_shows(seed, first, second)
    name_inputs_after_instruments(edit tour.band)
    mark_played(edit tour, tour.shows[0].id)
    if tour.shows.any(show => verdict_on(tour, show) is :short(_)) { continue }

    steps = steps_at(tour, tour.shows[1].id)
    for id in tour.band.instruments().map(it => it.id) {
      tour.band.change_at(id, it => rename(edit it, "New {id}"))
    }

    expect steps_at(tour, tour.shows[1].id) == steps
  }
}

// The rest are changes on the sample tour, worked out by hand.
const keyboards = 7

fn instrument_lines(tour: Tour, id: Id) -> List<Text> {
  text = changes_text(changes_at(tour, id))
  (text.cut_text("Instruments:\n").1 else "").lines().map(line => "{line}")
}

fn with_static_bloom_at_the_ferry(size: DeskSize) -> Tour {
  var tour = sample_tour()
  tour.change_show(ferry, show => show.desk.size = size)
  add_to_set(edit tour, ferry, static_bloom)
  tour
}

test "instruments that leave an input are a change too" {
  var tour = sample_tour()
  for id in [granary, ferry] {
    tour.change_show(id, show => {
      show.desk.size = 10
      show.set_list = [harbour_lights, static_bloom, brass_weather]
    })
  }

  add_to_set(edit tour, granary, paper_boats)
  expect changes_text(changes_at(tour, ferry)).lines() == [
    "Instruments:",
    "- Lead amp (SM57, Ines) on 5, now for Lead guitar",
    "- Theo vocal (SM58, Theo) on 8, now for Trumpet, Low harmony",
    "- Rhythm amp (e906, June) on 9, now for Rhythm guitar",
  ]
}

test "an input that moves keeps that line, and a new one is only plugged in" {
  tour = sample_tour()
  expect changes_text(changes_at(tour, ferry)).lines().has("- Theo vocal (SM58, Theo) 13 → 7")
  expect instrument_lines(tour, ferry)
    == ["- Theo vocal (SM58, Theo) on 7, now for Glockenspiel, Trumpet, Low harmony"]
  expect instrument_lines(tour, granary) == [
    "- Lead amp (SM57, Ines) on 7, now for Lead guitar, Lap steel",
    "- June vocal (Beta 58, June) on 16, now for Lead vocal, Harmonica",
  ]
  expect changes_text(changes_at(tour, granary)).lines().filter(it => it.contains("Keys mix"))
    == ["- Keys mix (DI, Theo) on 9–10"]
}

test "an input that joins a group's fallback for the same instrument only moves" {
  tour = with_static_bloom_at_the_ferry(13)
  expect instrument_lines(tour, ferry) == [
    "- Bass DI (DI, Dev) on 5, now for Bass, Bass synth",
    "- Theo vocal (SM58, Theo) on 10, now for Trumpet, Low harmony",
  ]
  expect changes_text(changes_at(tour, ferry)).lines().filter(it => it.contains("Glock"))
    == ["- Glock (SM81, Theo) 11 → 9"]
}

test "an input that's an instrument's own again names that instrument" {
  expect instrument_lines(sample_tour(), saltmarsh)
    .has("- Theo vocal (SM58, Theo) on 18, now for Low harmony")
}

test "renaming an instrument changes nothing, but adding one to a pair does" {
  var tour = with_static_bloom_at_the_ferry(16)
  mark_played(edit tour, granary)
  expect changes_text(changes_at(tour, ferry)) == "Nothing changes.\n"
  tour.band.change_at(lap_steel, it => rename(edit it, "Pedal steel"))
  expect changes_text(changes_at(tour, ferry)) == "Nothing changes.\n"

  organ = add_instrument(edit tour, keyboards) else panic("there's room")
  tour.band.change_at(organ, it => rename(edit it, "Organ"))
  tour.band.change_at(keyboards, it => it.fallbacks[0].inputs[0].hears.push(organ))
  changed = changes_at(tour, ferry)
  expect changes_text(changed)
    == "Instruments:\n- Keys mix (DI, Theo) on 9–10, now for Piano, Synth, Organ\n"
  expect [8, 9, 10, 11].map(channel => note_on(channel, changed))
    == ["", "instruments changed", "instruments changed", ""]

  tour.change_show(ferry, show => show.desk.size = 10)
  expect note_on(7, changes_at(tour, ferry)) == "was 9–10, stereo; instruments changed"
}

test "another instrument of the same name is a change" {
  var tour = with_static_bloom_at_the_ferry(16)
  mark_played(edit tour, granary)
  remove_branch(edit tour, synth)
  other = add_instrument(edit tour, keyboards) else panic("there's room")
  tour.band.change_at(other, it => rename(edit it, "Synth"))
  tour.band.change_at(keyboards, it => it.fallbacks[0].inputs[0].hears.push(other))
  tour.band.change_at(other, it => it.content = :instrument([stereo("Synth", 7)]))
  expect instrument_lines(tour, ferry) == ["- Keys mix (DI, Theo) on 9–10, now for Piano, Synth"]
}

test "a mono input that becomes a summed pair is said to be summed" {
  var tour = with_static_bloom_at_the_ferry(16)
  mark_played(edit tour, granary)
  tour.band.change_at(
    bass_synth,
    it => change_inputs(edit it, none, inputs => inputs[0].signal = :stereo(1)),
  )
  changed = changes_at(tour, ferry)
  expect changes_text(changed)
    == "Mono and stereo:\n- Bass synth (DI, Dev) 6 → 6, now summed to mono\n"
  expect note_on(6, changed) == "was 6, plain mono"
}
