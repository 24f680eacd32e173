// The controls for the desk's size, over a chart of what each size would cost tonight.
import ../rules/advice { Point, curve, full_size, next_gain }
import ../rules/patch { DeskSize, largest_desk }
import ../rules/tour_edits { keep_channels }
import ../state/state
import ../state/tonight
import ./dead_channel { DeadChannel }

const usual_desk = 32

pub view SizeControls() {
  live desk = state.show.desk

  // The scale doesn't depend on the desk's own size, or it would shift under the slider's thumb.
  // Nor do the points, which then aren't worked out again as it's dragged.
  live largest = @desk.resized(largest_desk)
  live widest =
    full_size(state.band, tonight.needed, @largest).round_up(8).clamp(usual_desk, largest_desk)
  live points = curve(state.band, tonight.needed, @largest, @widest)

  <div class="controls">
    <label class="size">
      "Channels"
      <input
        id="channels"
        type="number"
        min="1"
        max={largest_desk}
        value={@desk.size}
        on.change={resize(value)}
      />
    </label>
    <DeadChannel/>
    <div class="scale" style.--steps={@widest}>
      <small aria-hidden="true">"Sacrifice on each size of desk"</small>
      <Bars points={@points} size={@desk.size}/>
      <input
        type="range"
        aria-label="Desk size"
        min="1"
        max={@widest}
        value={@desk.size}
        on.input={resize(value)}
      />
    </div>
    <div class="aside">
      <p class="hint">{hint(@points, @desk.size)}</p>
      <label>
        <input
          type="checkbox"
          role="switch"
          checked={@desk.pairs_start_odd}
          on.change={set_pairs_start_odd(checked)}
        />
        "Pairs start on odd channels"
      </label>
      <KeepSwitch/>
    </div>
  </div>
}

pub view KeepSwitch() {
  <label>
    <input
      type="checkbox"
      role="switch"
      checked={state.show.keeps_channels}
      disabled={state.show.played is not none}
      on.change={set_keeps_channels(checked)}
    />
    "Keep the last show’s channels"
  </label>
}

// The slider does all that a click on a bar does, so the bars are hidden from screen readers.
view Bars(points: List<Point>, size: Int) {
  live worst = max(1, points.filter_map(point => point.sacrifice).max() else 0)

  <div class="bars" aria-hidden="true">
    for point in points {
      <div
        class="bar"
        role="presentation"
        class.chosen={point.size == size}
        class.too-small={point.sacrifice is none}
        data-tip={describe(point)}
        on.click={resize(point.size)}
      >
        <span style.height="{(point.sacrifice else @worst) * 100 / @worst}%"></span>
      </div>
    }
  </div>
}

fn describe(point: Point) -> Text {
  desk = point.size.with_noun("channel", "channels")
  if point.sacrifice is some(sacrifice) {
    "{desk}: sacrifice {sacrifice}"
  } else {
    "{desk}: too few"
  }
}

fn hint(points: [Point], size: Int) -> Text {
  if next_gain(points, size) is some(gain) {
    "{gain.more_channels.with_noun("more channel", "more channels")} would save {gain.saving}."
  } else {
    "The slider changes the booked desk."
  }
}

fn resize(size: DeskSize) {
  state.change_desk(desk => desk.size = size, in_burst: "desk size")
}

fn set_pairs_start_odd(is_on: Bool) { state.change_desk(desk => desk.pairs_start_odd = is_on) }

fn set_keeps_channels(is_on: Bool) {
  show = state.show.id
  state.change(tour => keep_channels(edit tour, show, is_on))
}
