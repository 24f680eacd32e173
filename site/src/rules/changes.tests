import ./outline { Player }
import ./sheet { Feed, Form, Instrument }

fn feed(name: Str, form: Form = :mono, mic: Str = "", player: Int = 1) -> Feed? {
  Feed { player: Player { id: player, number: player, name: "Player" }, name, mic, form }
}

fn between(before: List<Feed?>, after: List<Feed?>) -> List<Text> {
  changes(Sheet { feeds: before, compromises: [] }, Sheet { feeds: after, compromises: [] })
    .map(change => match change {
      :removed(spot) => "-{spot.feed.name} {spot.channels()}"
      :added(spot) => "+{spot.feed.name} {spot.channels()}"
      :moved(from, to) => "{to.feed.name} {from.channels()} to {to.channels()}"
      :rewired(from, to) => "{to.feed.name} {from.channels()} rewired {to.channels()}"
      :reassigned(spot) => "{spot.feed.name} {spot.channels()} reassigned"
    })
}

test "inputs are removed, added and moved, and those that stay aren't listed" {
  before = [feed("Kick"), feed("Snare"), feed("Bass")]
  expect between(before, before).is_empty()
  expect between(before, [feed("Kick"), feed("Bass"), none, feed("Horn")])
    == ["-Snare 2", "Bass 3 to 2", "+Horn 4"]
}

test "a pair changes as one input" {
  pair = [feed("Piano", form: :left), feed("Piano", form: :right)]
  expect between(pair, [feed("Piano", form: :summed)]) == ["Piano 1–2 rewired 1"]
  expect between(pair, [none, none, pair[0], pair[1]]) == ["Piano 1–2 to 3–4"]
  expect between(pair, []) == ["-Piano 1–2"]
}

test "another mic, or another player's, is another input" {
  expect between([feed("Kick", mic: "D6")], [feed("Kick", mic: "D112")]) == ["-Kick 1", "+Kick 1"]
  expect between([feed("Vocal")], [feed("Vocal", player: 2)]) == ["-Vocal 1", "+Vocal 1"]
}

test "of two toms, the one that keeps its channel isn't said to move" {
  expect between([feed("Tom"), feed("Tom")], [feed("Kick"), feed("Tom")]) == ["-Tom 1", "+Kick 1"]
}

fn direct_box_for(id: Int) -> Feed? {
  feed("DI").map(it => Feed { ..it, instruments: [Instrument { id, name: "Instrument" }] })
}

test "of a player's two DIs, the one whose instrument isn't played is unplugged" {
  (guitar, banjo) = (direct_box_for(1), direct_box_for(2))
  expect between([feed("Kick"), guitar, banjo], [banjo]) == ["-Kick 1", "-DI 2", "DI 3 to 1"]
  expect between([banjo], [feed("Kick"), guitar, banjo]) == ["+Kick 1", "+DI 2", "DI 1 to 3"]
}

// An input that picks up these instruments, each given by its id and its name.
fn heard_on(
  name: Str,
  heard: List<(Int?, Text)>,
  form: Form = :mono,
  mic: Str = "",
  player: Int = 1,
) -> Feed? {
  instruments = heard.map(((id, called)) => Instrument { id, name: called })
  feed(name, form: form, mic: mic, player: player).map(it => Feed { ..it, instruments })
}

fn horn(name: Str, id: Int? = 1, form: Form = :mono, mic: Str = "", player: Int = 1) -> Feed? {
  heard_on(name, [(id, "{name}")], form: form, mic: mic, player: player)
}

test "an input that's named after its instrument is followed through a rename, even as a pair" {
  pair = [horn("Trumpet", form: :left), horn("Trumpet", form: :right)]
  expect between(pair, [horn("Cornet", form: :left), horn("Cornet", form: :right)]).is_empty()
  expect between(pair, [horn("Cornet", form: :summed)]) == ["Cornet 1–2 rewired 1"]
  expect between([horn("Trumpet")], [none, horn("Cornet")]) == ["Cornet 1 to 2"]
  expect between([horn("Sax"), horn("Tuba", id: 2)], [horn("Tuba"), horn("Sax", id: 2)]).is_empty()
}

test "any other renamed input is another input" {
  others: List<Feed?> = [
    horn("Cornet", id: 2),
    horn("Cornet", id: none),
    horn("Cornet", mic: "SM57"),
    horn("Cornet", player: 2),
    heard_on("Cornet", [(1, "Trumpet")]),
    heard_on("Cornet", [(1, "Cornet"), (2, "Voice")]),
  ]
  for other in others {
    expect between([horn("Trumpet")], [other]) == ["-Trumpet 1", "+Cornet 1"]
    expect between([other], [horn("Trumpet")]) == ["-Cornet 1", "+Trumpet 1"]
  }

  expect between([horn("Sax", id: none)], [horn("Tuba", id: none)]) == ["-Sax 1", "+Tuba 1"]
  with_room = [horn("Cornet"), heard_on("Room", [(2, "Voice"), (1, "Cornet")])]
  expect between([horn("Trumpet")], with_room) == ["-Trumpet 1", "+Cornet 1", "+Room 2"]
  expect between(with_room, [horn("Trumpet")]) == ["-Cornet 1", "-Room 2", "+Trumpet 1"]
}

// With so few names, two random sheets have many inputs in common.
type Name = kick | tom | piano
type Entry = gap | single(Name) | summed(Name) | pair(Name)

fn sheet_of(entries: [Entry]) -> Sheet {
  var feeds = List<Feed?>()
  for entry in entries {
    match entry {
      :gap => feeds.push(none)
      :single(it) => feeds.push(feed(it.name))
      :summed(it) => feeds.push(feed(it.name, form: :summed))
      :pair(it) => feeds += [feed(it.name, form: :left), feed(it.name, form: :right)]
    }
  }

  Sheet { feeds, compromises: [] }
}

fn plugged(sheet: Sheet) -> Map<Int, Feed> {
  var desk = Map<Int, Feed>()
  for index, channel in sheet.feeds {
    if channel is some(it) and it.form != :right { desk[index + 1] = it }
  }

  desk
}

test "following the changes turns one patch into the other" (
  first: List<Entry>,
  second: List<Entry>,
) {
  (before, after) = (sheet_of(first), sheet_of(second))
  var desk = plugged(before)
  for change in changes(before, after) {
    if change is :removed(from) | :moved(from, _) | :rewired(from, _) {
      expect desk.swap_remove(from.channel) == from.feed
    }
  }

  for change in changes(before, after) {
    if change is :added(to) | :moved(_, to) | :rewired(_, to) {
      expect not desk.has(to.channel)
      desk[to.channel] = to.feed
    }
  }

  expect desk == plugged(after)
}

test "an input that keeps its channel is at most rewired there" (
  first: List<Entry>,
  second: List<Entry>,
) {
  (before, after) = (sheet_of(first), sheet_of(second))
  for channel, was in plugged(before) {
    now = plugged(after).get(channel) else continue
    if was.name != now.name { continue }
    there = changes(before, after).filter(it => spot_of(it).channel == channel)
    expect there.map(it => it is :rewired(from, _) and from.channel == channel)
      == if was.form == now.form { [] } else { [true] }
  }
}
