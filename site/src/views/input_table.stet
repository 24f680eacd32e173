// The numbered input list.
import fields
import icons { Icon }
import extra/data_table
import ../rules/changes { Change }
import ../rules/patch { Desk, largest_desk }
import ../rules/same_input { Pick, spots_in_outline_order }
import ../rules/sheet { Sheet }
import ../rules/wording { entries, note_on }
import ../state/state
import ../state/tonight
import ./pin_dialog { PinDialog, Pinning }
import ./player { hue_of }

pub data Row {
  channel: Text,
  input: Text = "",
  carries: Text = "",
  mic: Text = "",
  player: Text = "",
  note: Text = "",
  hue: Int? = none,
  pinnable: Int? = none,  // The channel, if an input starts on it.
}

pub Row is fields.Fields

fn rows_of(sheet: Sheet, desk: Desk, changes: [Change]) -> List<Row> {
  entries(sheet, desk).map(entry => {
    feed = entry.feed else return Row { channel: entry.channels, input: entry.vacancy() }
    Row {
      channel: entry.channels,
      input: feed.label(),
      carries: feed.carries.join(", "),
      mic: feed.mic,
      player: feed.player.name,
      note: note_on(entry.first, changes),
      hue: hue_of(feed.player),
      pinnable: if feed.form is :right { none } else { entry.first },
    }
  })
}

pub view InputTable(sheet: Sheet, desk: Desk, changes: List<Change>) {
  var pinning: Pinning? = none

  fn start_pinning(channel: Int) {
    inputs = spots_in_outline_order(sheet)
    at = inputs.find_where(it => it.channel == channel) else panic("an input starts there")
    @pinning = Pinning { show: state.show.id, input: Pick(inputs, at), pin: pin_of(channel) }
  }

  // One page holds the largest desk, so that every row is drawn for the printer.
  live query = data_table.Query { page_size: largest_desk }
  live columns = [
    data_table.column("channel", "Ch", sortable: false),
    data_table.column("input", "Input", sortable: false),
    data_table.column("mic", "Mic or DI", sortable: false),
    data_table.column("player", "Player", sortable: false),
    data_table.column("note", "Change", sortable: false),
  ]
  live table =
    data_table.table(rows_of(sheet, desk, changes), row => "{row.channel}", @columns, @query)

  <data_table.Table
    table={@table}
    label="Input list"
    class="input-list"
    cards={false}
    empty="Nothing in the set list needs a channel."
  >
    view cell(row, field) {
      match field {
        "channel" => <span class="place">
          <span class="channel" data-hue={row.hue}>{row.channel}</span>
          if row.pinnable is some(channel) {
            <PinButton name={row.input} channel={channel} on.press={start_pinning(channel)}/>
          }
        </span>
        "input" if row.hue is none => <span class="muted">{row.input}</span>
        "input" => {
          <b>{row.input}</b>
          if not row.carries.is_empty() { <small>" ({row.carries})"</small> }
        }
        "note" => <span class="muted">{row.note}</span>
        else => "{@table.cell_text(row, field)}"
      }
    }
  </data_table.Table>
  if @pinning is some(seen) { <PinDialog seen={seen} on.close={@pinning = none}/> }
}

// Returns the channel that the input on this one is pinned to, whether or not that's met.
fn pin_of(channel: Int) -> Int? {
  tonight.pins.first_where(pin => pin.input?.channel == channel)?.channel
}

view PinButton(name: Str, channel: Int, on.press) {
  live pin = pin_of(channel)
  live label = match @pin {
    none => "Pin {name}, now on {channel}"
    some(wanted) if wanted == channel => "{name} is pinned to {channel}"
    some(wanted) => "{name} is pinned to {wanted}, which isn’t met"
  }

  <button
    id="pin-{channel}"
    class="ghost icon pin screen-only"
    class.met={@pin == channel}
    class.missed={@pin is not none and @pin != channel}
    aria-label={@label}
    data-tip={if @pin is some(wanted) { "Pinned to {wanted}" } else { "Pin to a channel" }}
    disabled={state.show.played is not none}
    on.click={on.press()}
  >
    <Icon name={if @pin is none or @pin == channel { icons.pin } else { icons.pin_off }}/>
  </button>
}
