// The fields for the inputs of one setup, which is a fallback or else an instrument's own.
import icons { Icon }
import ../rules/outline { Branch, Input, Signal }
import ../rules/outline_edits { change_inputs }
import ../state/state
import ./picker { Picker, instruments_of }

const first_mono_score = 3

table Kind    | label: Str {
  mono        | "Mono"
  stereo      | "Stereo"
  stereo_only | "Stereo only"
}

// An input's place in the branch that's being edited.
data Place { fallback: Size?, index: Size }

pub view InputFields(branch: Branch, fallback: Size?, inputs: List<Input>) {
  <ol class="inputs">
    for index, input in inputs key index {
      <InputRow
        branch={branch}
        place={Place { fallback, index }}
        input={input}
        is_alone={inputs.size == 1}
      />
    }
  </ol>
  <button class="ghost small add" on.click={add_input(fallback, inputs.size)}>
    <Icon name={icons.plus}/>"Add an input"
  </button>
}

view InputRow(branch: Branch, place: Place, input: Input, is_alone: Bool) {
  number = place.index + 1

  <li>
    <input
      id="input-{number}"
      aria-label="Name of input {number}"
      placeholder="Name"
      autocomplete="off"
      value={input.name}
      on.input={change(place, "name", it => it.name = copy value)}
    />
    <input
      aria-label="Mic or DI of input {number}"
      placeholder="Mic or DI"
      value={input.mic}
      on.input={change(place, "mic", it => it.mic = copy value)}
    />
    <select
      aria-label="Signal of input {number}"
      value={kind_of(input.signal)}
      on.change={set_signal(place, signal_for(value))}
    >
      for kind in Kind.all { <option value={kind.name}>{kind.label}</option> }
    </select>
    <button
      class="ghost icon"
      aria-label="Remove input {number}"
      disabled={is_alone}
      on.click={remove(place)}
    >
      <Icon name={icons.x}/>
    </button>
    if input.signal is :stereo(in_mono) {
      <label class="extra">
        <span>"Sacrifice in mono"</span>
        <input
          type="number"
          min="1"
          max="100"
          aria-label="Sacrifice in mono of input {number}"
          value={in_mono}
          on.change={set_signal(place, :stereo(value))}
        />
      </label>
    }
    if branch.is_group() {
      <div class="extra">
        <span>"Picks up"</span>
        <Picker
          label="What input {number} picks up"
          choices={instruments_of(branch)}
          chosen={input.hears}
          on.change={change(place, "hears", it => it.hears = copy value)}
        />
      </div>
    }
  </li>
}

table kind_of(signal: Signal) -> Kind {
  :mono        => :mono
  :stereo(_)   => :stereo
  :stereo_only => :stereo_only
}

table signal_for(kind: Kind) -> Signal {
  :mono        => :mono
  :stereo      => :stereo(first_mono_score)
  :stereo_only => :stereo_only
}

fn change(place: Place, field: Str, make_change: pure fn(edit Input)) {
  state.change_branch(
    branch => change_inputs(edit branch, place.fallback, inputs => {
      if edit inputs.get(place.index) is some(input) { make_change(edit input) }
    }),
    in_burst: "{field} of {place.index} in {place.fallback else -1}",
  )
}

fn set_signal(place: Place, signal: Signal) { change(place, "signal", it => it.signal = signal) }

fn add_input(fallback: Size?, count: Int) {
  state.change_branch(branch => change_inputs(edit branch, fallback, inputs => inputs.push(Input {
    name: "",
  })))

  Window.focus("input-{count + 1}")
}

fn remove(place: Place) {
  state.change_branch(branch => change_inputs(edit branch, place.fallback, inputs => {
    if place.index < inputs.size { _ = inputs.remove(place.index) }
  }))
}
