// The page's name, and the buttons that act on the whole tour.
import icons { Icon }
import ../state/history
import ../state/state
import ./tour_files { TourFiles }

pub view Masthead() {
  <header class="masthead">
    <h1><Icon name={icons.fold_horizontal}/>"Fold-down"</h1>
    <p class="muted wide-only">
      "Fit the band to tonight’s desk, and give up as little as you can."
    </p>
    <div class="tools">
      <button
        class="ghost icon"
        aria-label="Undo"
        data-tip="Undo"
        disabled={not history.can_undo}
        on.click={state.undo()}
      >
        <Icon name={icons.undo_2}/>
      </button>
      <button
        class="ghost icon"
        aria-label="Redo"
        data-tip="Redo"
        disabled={not history.can_redo}
        on.click={state.redo()}
      >
        <Icon name={icons.redo_2}/>
      </button>
      <TourFiles/>
    </div>
  </header>
}
