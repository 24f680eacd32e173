// A field for choosing several songs or instruments by name.
import text_search
import widgets/combobox { MultiSelect, Option }
import ../rules/outline { Branch, Id, or_unnamed }
import ../state/state

// Only the `choices` are shown, so any other id in `chosen` is dropped at the next change.
// `on.search` is given what's typed in the field and not yet picked.
pub view Picker(
  label: Str,
  choices: List<(Id, Text)>,
  chosen: List<Id>,
  on.change: List<Id>,
  on.search: Text,
  ...MultiSelect,
) {
  var typed = ""

  <MultiSelect
    aria-label={label}
    placeholder="Add…"
    chosen={options_for(choices.filter(((id, _)) => chosen.has(id)))}
    options={options_for(choices).filter(option => text_search.contains(option.label, @typed))}
    no_options="There’s nothing to add."
    on.search={
      @typed = value
      on.search(value)
    }
    on.change={on.change(value.filter_map(option => option.value.to_int()))}
    ...
  />
}

fn options_for(choices: [(Id, Text)]) -> List<Option> {
  choices.map(((id, name)) => Option { value: "{id}", label: or_unnamed(name) })
}

// Two instruments of the same name, such as two vocals, are told apart by their players.
pub fn instruments_of(branch: Branch) -> List<(Id, Text)> {
  instruments = branch.instruments()
  instruments.map(it => {
    if instruments.count(other => other.name == it.name) == 1 { return (it.id, it.name) }
    (it.id, "{or_unnamed(it.name)} ({state.band.player_of(it.id).name})")
  })
}
