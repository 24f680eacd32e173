// The tabs under the desk.
import widgets/tabs
import ../state/state
import ./branch_editor { BranchEditor }
import ./outline_tree { OutlineTree }
import ./paperwork { Paperwork }
import ./set_list { SetList }

table Tab  | label: Str {
  outline  | "Outline"
  set_list | "Set list"
  inputs   | "Input list"
}

pub view Workbench() {
  var tab = Tab.outline

  <tabs.Tabs
    id="work"
    class="screen-only"
    aria-label="Views"
    items={Tab.all}
    selected={@tab}
    on.select={@tab = value}
  >
    view label(it) { "{it.label}" }
  </tabs.Tabs>
  <tabs.Panel id="work" class="panel">
    match @tab {
      :outline => <div class="halves screen-only">
        <OutlineTree/>
        <BranchEditor key={state.branch.id} branch={state.branch}/>
      </div>
      :set_list => <div class="halves screen-only"><SetList/></div>
      :inputs => <Paperwork/>
    }
  </tabs.Panel>

  // The browser's own Print command gives the paperwork too, whichever tab is open.
  if @tab != :inputs { <div class="paper-only"><Paperwork/></div> }
}
