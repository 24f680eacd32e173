// The outline, whose groups fold shut as they fall back and open again when there's room.
import icons { Icon }
import extra/tree_view
import extra/tree_view/movable { Movable, Move }
import extra/viewers/trees
import widgets/toasts
import ../rules/outline { Branch, Id, or_unnamed }
import ../rules/outline_edits { move_branch }
import ../state/state
import ../state/tonight
import ./branch_editor { add_player }
import ./outline_row { OutlineRow }

pub view OutlineTree() {
  // A group that someone opens or closes by hand stays so until the show or its desk changes.
  var by_hand = Map<Text, Bool>()

  live groups = state.band.branches().filter(branch => branch.is_group()).map(branch => branch.id)
  live open = @groups.filter(id => @by_hand.get("{id}") else is_unfolded(id)).map(id => "{id}")
  live items = trees.from_items(state.band.children().map(child => item_for(child)))
  live tree = tree_view.tree(
    @items,
    selected: "{state.branch.id}",
    open: @open,
    selects_branches: true,
    on.select: choose(id_from(value)),
    on.open: keep_open(value),
  )

  task follow_the_desk {
    restart on state.show.id, state.show.desk.size, state.show.desk.dead_channel()

    @by_hand.clear()
  }

  fn keep_open(ids: [Text]) {
    toggled = @groups.map(id => "{id}").filter(id => ids.has(id) != @open.has(id))
    for id in toggled { @by_hand[id] = ids.has(id) }
  }

  <div class="outline">
    <div class="legend" aria-hidden="true"><span>"Channels"</span><span>"Sacrifice"</span></div>
    <button
      class="plain band"
      aria-current={state.branch.id == state.band.id}
      on.click={choose(state.band.id)}
    >
      <OutlineRow id={state.band.id}/>
    </button>
    <Movable tree={@tree} label="Outline" on.move={move(value)}>
      view text(row) { <OutlineRow id={id_from(row.id)}/> }
    </Movable>
    <footer>
      <button class="small" on.click={add_player()}>
        <Icon name={icons.plus}/>"Add a player"
      </button>
      if state.band.children().is_empty() {
        <small class="muted">
          "Each player then gets instruments, and each of those its mics."
        </small>
      } else {
        <small class="muted wide-only">
          "Drag a row to move it, or press Alt, Shift and an arrow."
        </small>
      }
    </footer>
  </div>
}

fn is_unfolded(id: Id) -> Bool { tonight.standings[id].state is :unfolded }

fn item_for(branch: Branch) -> trees.Item {
  trees.Item {
    id: "{branch.id}",
    label: or_unnamed(branch.name),
    children: branch.children().map(child => item_for(child)),
    is_branch: branch.is_group(),
  }
}

fn id_from(text: Str) -> Id { text.to_int() else panic("an item's id is its branch's") }

// On a narrow screen the editor is below the outline, and would change out of sight.
fn choose(id: Id) {
  state.choose_branch(id)
  if Window.matches_media("(max-width: 50rem)") { Window.scroll_into_view("editor") }
}

fn move(request: Move) {
  id = id_from(request.id)
  parent = request.parent.map(it => id_from(it)) else state.band.id
  before = request.before.map(it => id_from(it))
  if not state.change(tour => move_branch(edit tour, id, parent, before)) {
    toasts.show("That would nest the outline too deeply.", kind: :warning)
  }
}
