// The desk's channel strips, each with its name on a piece of tape in its player's color.
import ../rules/patch { Desk }
import ../rules/sheet { Feed }
import ../rules/verdict { Verdict }
import ./player { hue_of }

const strips_in_a_row = 32

pub view Strips(verdict: Verdict, desk: Desk) {
  live feeds: List<Feed?> = if verdict is :fits(sheet) { sheet.feeds } else { [] }
  live count = if verdict is :short(by) { desk.size + by } else { desk.size }

  <ol
    class="strips"
    aria-label="Channels on the desk"
    style.--columns={min(@count, strips_in_a_row)}
  >
    for index in 0..@count {
      <Strip
        number={index + 1}
        feed={@feeds.get(index) else none}
        is_missing={index >= desk.size}
        is_dead={desk.dead_channel() == index + 1}
      />
    }
  </ol>
}

view Strip(number: Int, feed: Feed?, is_missing: Bool, is_dead: Bool) {
  <li
    class="strip"
    class.missing={is_missing}
    class.dead={is_dead}
    data-form={feed?.form}
    data-hue={feed.map(it => hue_of(it.player))}
  >
    <span class="number">{number}</span>
    <span class="knob"></span>
    <span class="track"><span class="fader" style.--level={fader_level(feed)}></span></span>
    <span class="tape">
      if feed is some(it) {
        <span key={it.label()} title="{it.player.name}: {it.label()}">{it.label()}</span>
      } else if is_missing {
        <span>"missing"</span>
      } else if is_dead {
        <span>"dead"</span>
      }
    </span>
  </li>
}

// The faders are only for show. A level comes from the input's name, so that a pair's two match.
fn fader_level(feed: Feed?) -> Int {
  it = feed else return 0
  45 + it.name.bytes.sum(byte => Int(byte)) % 50
}
