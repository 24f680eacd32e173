// A branch's setups, from its full one down through its fallbacks. One at a time opens for editing.
import icons { Icon }
import ../rules/outline { Branch, Fallback, Input, Score, or_unnamed }
import ../rules/outline_edits { add_fallback }
import ../rules/search { missed_by }
import ../state/state
import ../state/tonight
import ./input_fields { InputFields }

type Opened = nothing | own | fallback(Size)

pub view Setups(branch: Branch) {
  var opened: Opened = if branch.fallbacks.is_empty() { :own } else { :nothing }

  live standing = tonight.standings.get(branch.id)?.state

  fn toggle(setup: Opened) {
    @opened = if @opened == setup { :nothing } else { setup }
  }

  fn add() {
    state.change_branch(it => add_fallback(edit it))
    @opened = :fallback(state.branch.fallbacks.size - 1)
    Window.focus("fallback-name")
  }

  fn delete(index: Size) {
    state.change_branch(it => if index < it.fallbacks.size { _ = it.fallbacks.remove(index) })
    @opened = :nothing
  }

  if @standing is some(:absorbed(by)) {
    <p class="muted">
      "Tonight a fallback of {or_unnamed(state.band.find(by)?.name else "")} takes its place."
    </p>
  }
  <ul class="setups">
    if branch.content is :instrument(inputs) {
      <Card
        name="Full setup"
        inputs={inputs}
        sacrifice={0}
        is_tonight={@standing == :unfolded}
        is_open={@opened == :own}
        on.toggle_open={toggle(:own)}
      >
        <InputFields branch={branch} fallback={none} inputs={inputs}/>
      </Card>
    }
    for index, fallback in branch.fallbacks key index {
      <Card
        name={or_unnamed(fallback.name)}
        inputs={fallback.inputs}
        sacrifice={fallback.sacrifice}
        caveat={caveat(branch, fallback)}
        is_tonight={@standing == :folded(index)}
        is_open={@opened == :fallback(index)}
        on.toggle_open={toggle(:fallback(index))}
      >
        <FallbackFields index={index} fallback={fallback} on.delete={delete(index)}/>
        <InputFields branch={branch} fallback={index} inputs={fallback.inputs}/>
      </Card>
    }
  </ul>
  <footer>
    <button on.click={add()}><Icon name={icons.plus}/>"Add a fallback"</button>
    <small class="muted">
      if branch.is_group() {
        "A simpler setup for all that’s in here, such as one shared mic."
      } else {
        "A simpler setup for when channels are scarce."
      }
    </small>
  </footer>
}

view Card(
  name: Str,
  inputs: List<Input>,
  sacrifice: Int,
  caveat: Text? = none,
  is_tonight: Bool,
  is_open: Bool,
  on.toggle_open,
  children: view(),
) {
  <li class="setup" class.tonight={is_tonight}>
    <button class="plain summary" aria-expanded={is_open} on.click={on.toggle_open()}>
      <span class="title">
        <b>{name}</b> if is_tonight { <span class="tag">"Tonight"</span> }
      </span>
      <span class="price">
        "{inputs.sum(input => input.width())} ch"
        if sacrifice > 0 { " · " <b>"sacrifice {sacrifice}"</b> }
      </span>
      <Icon name={if is_open { icons.chevron_up } else { icons.pencil }}/>
      <small class="inputs">{inputs.map(input => describe(input)).join(", ")}</small>
      if caveat is some(text) { <small class="caveat">{text}</small> }
    </button>
    if is_open { <div class="fields">children()</div> }
  </li>
}

view FallbackFields(index: Size, fallback: Fallback, on.delete) {
  <div class="fallback">
    <label>
      "Fallback name"
      <input
        id="fallback-name"
        placeholder="Three mics"
        autocomplete="off"
        value={fallback.name}
        on.input={set_name(index, value)}
      />
    </label>
    <label>
      "Sacrifice"
      <input
        type="number"
        min="1"
        max="100"
        value={fallback.sacrifice}
        on.change={set_sacrifice(index, value)}
      />
    </label>
    <button
      class="ghost icon"
      aria-label="Delete this fallback"
      data-tip="Delete this fallback"
      on.click={on.delete()}
    >
      <Icon name={icons.trash_2}/>
    </button>
  </div>
}

fn describe(input: Input) -> Text {
  if input.signal is :mono { or_unnamed(input.name) } else { "{or_unnamed(input.name)} L/R" }
}

// Warns of the instruments that a group's fallback doesn't pick up.
fn caveat(branch: Branch, fallback: Fallback) -> Text? {
  instruments = branch.instruments()
  missed = missed_by(branch, instruments.map(it => it.id), fallback.inputs)
  if missed.is_empty() { return none }

  names = instruments.filter(it => missed.has(it.id)).map(it => or_unnamed(it.name)).join(", ")
  if missed.any(id => tonight.needed.has(id)) {
    "Leaves out {names}, so it can’t be used with tonight’s set."
  } else {
    "Leaves out {names}, which tonight’s set doesn’t need."
  }
}

fn set_name(index: Size, name: Str) {
  state.change_branch(
    it => if edit it.fallbacks.get(index) is some(fallback) { fallback.name = name },
    in_burst: "fallback name {index}",
  )
}

fn set_sacrifice(index: Size, score: Score) {
  state.change_branch(
    it => if edit it.fallbacks.get(index) is some(fallback) { fallback.sacrifice = score },
    in_burst: "sacrifice {index}",
  )
}
