// Moves a sheet's inputs from their usual channels to those that the show asks for. It finds each
// input's pin and home, has ./best_channels choose, and lays the sheet out again.
part proofs/renumbered_sheet

import ./best_channels { Request, is_best, is_legal, number }
import ./patch { Desk }
import ./pins { Pin, pinned_channels }
import ./same_input { Spot, old_channels, spots_in_outline_order }
import ./sheet { Feed, Sheet, avoids_dead, has_same_inputs, keeps_pairs, plugged_into }

// Each input is on the channel that `order` gives it, and no legal numbering is better.
pub spec fn is_best_sheet(
  usual: Sheet,
  sheet: Sheet,
  desk: Desk,
  pins: [Pin],
  kept: read Sheet?,
) -> Bool {
  inputs = spots_in_outline_order(usual)
  requests = requests_for(inputs, pins, kept)
  is_legal(requests, sheet.order, desk)
    and is_best(requests, sheet.order, desk)
    and has_laid_out(sheet.feeds, inputs, sheet.order, inputs.size)
}

spec fn has_laid_out(feeds: [Feed?], inputs: [Spot], channels: [Int], done: Int) -> Bool {
  every at in 0..done {
    (channel, feed) = (channels[at], inputs[at].feed)
    1 <= channel
      and channel + Int(feed.form is :left) <= feeds.size
      and feeds[channel - 1] == feed
      and if feed.form is :left { feeds[channel] == Feed { ..feed, form: :right } }
  }
}

pub spec fn ends_at_an_input(feeds: [Feed?]) -> Bool {
  feeds.is_empty() or feeds[feeds.size - 1] is not none
}

// The inputs' homes are on the `kept` sheet, or are their usual channels if there's none.
pub fn renumber(usual: Sheet, desk: Desk, pins: [Pin], kept: read Sheet?) -> Sheet {
  claim has_same_inputs(result, usual)
  claim result.feeds.size <= desk.size
    and keeps_pairs(result, desk)
    and ends_at_an_input(result.feeds)
  claim avoids_dead(result, desk)
  claim is_best_sheet(usual, result, desk, pins, kept)
  claim if keeps_pairs(usual, desk) { result.channels_used() == usual.channels_used() }

  inputs = spots_in_outline_order(usual)
  requests = requests_for(inputs, pins, kept)
  channels = number(requests, desk)
  feeds = lay_out(inputs, requests, channels, desk)
  sheet = Sheet { feeds, compromises: usual.compromises, order: channels }
  prove has_same_inputs(sheet, usual)
  prove if keeps_pairs(usual, desk) { sheet.channels_used() == usual.channels_used() } by {
    counts_channels(usual, desk, usual.feeds.size)
    counts_channels(sheet, desk, sheet.feeds.size)
  }

  sheet
}

fn requests_for(inputs: [Spot], pins: [Pin], kept: read Sheet?) -> List<Request> {
  claim result.size == inputs.size
  claim every at, input in inputs { result[at].is_pair == (input.feed.form is :left) }

  pinned = pinned_channels(pins, inputs)
  homes = if kept is some(sheet) {
    old_channels(spots_in_outline_order(sheet), inputs)
  } else {
    inputs.map(input => some(input.channel))
  }

  List.filled_by(inputs.size, at => Request {
    is_pair: inputs[at].feed.form is :left,
    pin: pinned[at],
    home: homes[at],
  })
}

// Returns what's on each channel, as far as the last that has an input.
fn lay_out(inputs: [Spot], requests: [Request], channels: [Int], desk: Desk) -> List<Feed?> {
  proved require is_legal(requests, channels, desk) and requests.size == inputs.size
  proved require every at, input in inputs {
    input.feed.form != :right and requests[at].is_pair == (input.feed.form is :left)
  }

  claim result.size <= desk.size and ends_at_an_input(result)
  claim has_laid_out(result, inputs, channels, inputs.size)
  claim has_no_more(result, inputs, channels, inputs.size)
  claim every feed: Feed {
    plugged_into(result).count_of(feed) == inputs.map(it => it.feed).count_of(feed)
  } by {
    counts_plugged(result, feed)
  }

  var feeds: List<Feed?> = List.filled(desk.size, none)
  for at, input in inputs {
    invariant has_laid_out(feeds, inputs, channels, at) and has_no_more(feeds, inputs, channels, at)
    invariant every feed: Feed {
      if feed.form != :right {
        feeds.count_of(some(feed)) == inputs[..at].map(it => it.feed).count_of(feed)
      }
    }

    channel = channels[at]
    prove feeds[channel - 1] is none and (not requests[at].is_pair or feeds[channel] is none)
    feeds[channel - 1] = input.feed
    if requests[at].is_pair { feeds[channel] = Feed { ..input.feed, form: :right } }
  }

  spec whole = feeds
  feeds.truncate(feeds.find_last_where(it => it is not none).map(last => last + 1) else 0)
  prove every feed: Feed { feeds.count_of(some(feed)) == whole.count_of(some(feed)) } by {
    prove whole == feeds + whole[feeds.size..] and whole[feeds.size..].count_of(some(feed)) == 0
  }

  feeds
}
