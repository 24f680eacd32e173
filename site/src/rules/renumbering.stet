// Moves a sheet's inputs from their usual channels to those that the show asks for.
import ./changes { Spot }
import ./numbering { Request, number }
import ./pairing { inputs_of, old_channels }
import ./patch { Desk }
import ./pins { Pin, pinned_channels }
import ./sheet { Feed, Sheet }

// The inputs' homes are on the `kept` sheet, or are their usual channels if there's none.
pub fn renumber(usual: Sheet, desk: Desk, pins: [Pin], kept: read Sheet?) -> Sheet {
  inputs = inputs_of(usual)
  channels = number(requests_for(inputs, pins, kept), desk)
  Sheet { feeds: lay_out(inputs, channels), compromises: usual.compromises, order: channels }
}

fn requests_for(inputs: [Spot], pins: [Pin], kept: read Sheet?) -> List<Request> {
  pinned = pinned_channels(pins, inputs)
  homes = if kept is some(sheet) {
    old_channels(inputs_of(sheet), inputs)
  } else {
    inputs.map(input => some(input.channel))
  }

  List.filled_by(inputs.size, at => Request {
    is_pair: inputs[at].feed.form is :left,
    pin: pinned[at],
    home: homes[at],
  })
}

fn lay_out(inputs: [Spot], channels: [Int]) -> List<Feed?> {
  var feeds = List<Feed?>()
  for at, input in inputs {
    (channel, is_pair) = (channels[at], input.feed.form is :left)
    feeds.grow_by(max(0, channel + Int(is_pair) - feeds.size), none)
    feeds[channel - 1] = input.feed
    if is_pair { feeds[channel] = Feed { ..input.feed, form: :right } }
  }

  feeds
}
