// What can be in the way of a pin or a dead channel. Where several things are, the reason that's
// given is the first that the functions here come to, from the top down.
import ./patch { Desk, DeskSize }
import ./same_input { Spot }
import ./sheet { Feed }

// Why a pin isn't met, or why it or a dead channel is refused. An edit has already tested that
// the show isn't locked, and for a new pin that it has a list.
pub type Obstacle =
  | locked  // Another tab has marked the show as played, or deleted it.
  | no_list
  | off_desk(size: Int)
  | dead(channel: Int)
  | off_list
  | has_other_pin
  | number_taken(by: Feed)
  | even_channel
  | last_channel
  | overlap(Spot)
  | crowds_a_pair

// Reads what was typed for a new pin or a dead channel. What isn't a whole number is refused like
// any other that isn't a channel.
pub fn read_channel(typed: Str, desk: Desk) -> DeskSize fails Obstacle {
  claim succeeds == (typed.trim().to_int() is some(number) and 1 <= number <= desk.size)
  claim if succeeds { typed.trim().to_int() == result }

  if typed.trim().to_int() is some(number) and 1 <= number <= desk.size { return number }
  fail Obstacle.off_desk(desk.size)
}

// What's known of a pin, new or not, before the inputs have their numbers.
pub data PinFacts {
  channel: Int,
  has_list: Bool = true,
  input: Size?,  // Its input's position on the list, if it's there.
  has_other_pin: Bool = false,
  number_taken_by: read Feed? = none,
}

// Returns the position of the pin's input, unless something rules the pin out from the start.
pub fn check_pin(pin: PinFacts, desk: Desk) -> Size fails Obstacle {
  if desk.dead_channel() == pin.channel { fail Obstacle.dead(pin.channel) }
  if not pin.has_list { fail Obstacle.no_list }
  input = pin.input else fail Obstacle.off_list
  if pin.has_other_pin { fail Obstacle.has_other_pin }
  if pin.number_taken_by is some(feed) { fail Obstacle.number_taken(feed) }
  input
}

// Says why the numbering can't meet a pin that has passed that check, where the inputs that are
// `met` are on their pins.
pub fn why_missed(input: Spot, channel: Int, met: [Spot], desk: Desk) -> Obstacle {
  is_pair = input.feed.form is :left
  if channel > desk.size { return :off_desk(desk.size) }
  if is_pair and desk.pairs_start_odd and channel % 2 == 0 { return :even_channel }
  if is_pair and channel == desk.size { return :last_channel }
  if is_pair and desk.dead_channel() == channel + 1 { return :dead(channel + 1) }
  in_the_way: read Spot? = met.first_where(
    it => it.channel <= channel + Int(is_pair)
      and channel <= it.channel + Int(it.feed.form is :left)
  )
  if in_the_way is some(other) { :overlap(other) } else { :crowds_a_pair }
}
