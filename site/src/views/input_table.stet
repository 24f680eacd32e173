// The numbered input list.
import fields
import extra/data_table
import ../rules/changes { Change }
import ../rules/patch { largest_desk }
import ../rules/sheet { Sheet }
import ../rules/wording { entries, note_on }
import ./player { hue_of }

pub data Row {
  channel: Text,
  input: Text = "",
  carries: Text = "",
  mic: Text = "",
  player: Text = "",
  note: Text = "",
  hue: Int? = none,
}

pub Row is fields.Fields

fn rows_of(sheet: Sheet, changes: [Change]) -> List<Row> {
  entries(sheet).map(entry => {
    feed = entry.feed else return Row { channel: entry.channels }
    Row {
      channel: entry.channels,
      input: feed.label(),
      carries: feed.carries.join(", "),
      mic: feed.mic,
      player: feed.player.name,
      note: note_on(entry.first, changes),
      hue: hue_of(feed.player),
    }
  })
}

pub view InputTable(sheet: Sheet, changes: List<Change>) {
  // One page holds the largest desk, so that every row is drawn for the printer.
  live query = data_table.Query { page_size: largest_desk }
  live columns = [
    data_table.column("channel", "Ch", sortable: false),
    data_table.column("input", "Input", sortable: false),
    data_table.column("mic", "Mic or DI", sortable: false),
    data_table.column("player", "Player", sortable: false),
    data_table.column("note", "Change", sortable: false),
  ]
  live table = data_table.table(rows_of(sheet, changes), row => "{row.channel}", @columns, @query)

  <data_table.Table
    table={@table}
    label="Input list"
    class="input-list"
    cards={false}
    empty="Nothing in the set list needs a channel."
  >
    view cell(row, field) {
      match field {
        "channel" => <span class="channel" data-hue={row.hue}>{row.channel}</span>
        "input" if row.hue is none => <span class="muted">"Empty"</span>
        "input" => {
          <b>{row.input}</b>
          if not row.carries.is_empty() { <small>" ({row.carries})"</small> }
        }
        "note" => <span class="muted">{row.note}</span>
        else => "{@table.cell_text(row, field)}"
      }
    }
  </data_table.Table>
}
