// Fold-down fits a band's inputs to the desk at each venue on a tour.
import widgets/dialog
import widgets/shortcuts { Command }
import widgets/toasts
import widgets/tooltips
import ./rules/tour_edits
import ./state/state
import ./state/store
import ./state/unread
import ./views/masthead { Masthead }
import ./views/mixing_desk { MixingDesk }
import ./views/tour_list { TourList }
import ./views/unread_warnings { UnreadWarnings }
import ./views/unsaved_warning { UnsavedWarning }
import ./views/workbench { Workbench }

// No tour or played list is thrown away unless the person has said yes.
claim before state.replace_tour(_) { dialog.confirm returned true }
claim before unread.erase(_) { dialog.confirm returned true }
claim before tour_edits.reopen_show(_, _) { dialog.confirm returned true }
claim before tour_edits.remove_played_show(_, _) { dialog.confirm returned true }

// Nothing is saved without first looking at what's there now, which another tab may have changed.
claim before store.change(_) { store.read_again called and unread.keep_safe called }
claim before store.save(_) { store.read_again called and unread.keep_safe called }

type Shortcut = undo | redo

const commands: List<Command<Shortcut>> = [
  Command { id: :undo, label: "Undo", keys: "mod+z" },
  Command { id: :redo, label: "Redo", keys: "mod+shift+z" },
]

view Page() {
  var listener = shortcuts.Listener()

  <div on.keydown={if @listener.press(event, commands) is some(shortcut) { run(shortcut) }}>
    <div class="app">
      <Masthead/>
      <TourList/>
      <main>
        <UnreadWarnings/>
        <MixingDesk/>
        <Workbench/>
      </main>
    </div>
    <UnsavedWarning/>
    <dialog.ConfirmDialog/>
    <toasts.ToastList/>
    <tooltips.Tooltips/>
  </div>
}

fn run(shortcut: Shortcut) {
  match shortcut {
    :undo => state.undo()
    :redo => state.redo()
  }
}
