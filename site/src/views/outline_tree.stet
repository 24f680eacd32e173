// The outline, whose groups fold shut as they fall back and open again when there's room.
import extra/tree_view
import extra/viewers/trees
import ../rules/outline { Branch, Id, or_unnamed }
import ../state
import ./outline_row { OutlineRow }

pub view OutlineTree() {
  // A group that someone opens or closes by hand stays so until the show or its desk changes.
  var by_hand = Map<Text, Bool>()

  live groups = state.band.branches().filter(branch => branch.is_group()).map(branch => branch.id)
  live open = @groups.filter(id => @by_hand.get("{id}") else is_unfolded(id)).map(id => "{id}")
  live items = trees.from_items(state.band.children().map(child => item_for(child)))
  live tree = tree_view.tree(
    @items,
    selected: "{state.branch.id}",
    open: @open,
    selects_branches: true,
    on.select: select(value),
    on.open: keep_open(value),
  )

  task follow_the_desk {
    restart on state.show.id, state.show.desk.size

    @by_hand.clear()
  }

  fn keep_open(ids: [Text]) {
    toggled = @groups.map(id => "{id}").filter(id => ids.has(id) != @open.has(id))
    for id in toggled { @by_hand[id] = ids.has(id) }
  }

  <div class="outline">
    <div class="legend" aria-hidden="true"><span>"Channels"</span><span>"Sacrifice"</span></div>
    <button
      class="plain band"
      aria-current={state.branch.id == state.band.id}
      on.click={state.choose_branch(state.band.id)}
    >
      <OutlineRow id={state.band.id}/>
    </button>
    <tree_view.Rows tree={@tree} label="Outline" class="branches">
      view row(it) {
        <tree_view.TreeRow tree={@tree} row={it}>
          <OutlineRow id={id_from(it.id)}/>
        </tree_view.TreeRow>
      }
    </tree_view.Rows>
  </div>
}

fn is_unfolded(id: Id) -> Bool { state.standings[id].state is :unfolded }

fn item_for(branch: Branch) -> trees.Item {
  trees.Item {
    id: "{branch.id}",
    label: or_unnamed(branch.name),
    children: branch.children().map(child => item_for(child)),
    is_branch: branch.is_group(),
  }
}

fn id_from(text: Str) -> Id { text.to_int() else panic("an item's id is its branch's") }

fn select(id: Str) { state.choose_branch(id_from(id)) }
