// Fold-down fits a band's inputs to the desk at each venue on a tour.
import icons { Icon }
import widgets/toasts
import widgets/tooltips
import ./views/mixing_desk { MixingDesk }
import ./views/tour_list { TourList }
import ./views/workbench { Workbench }

view Page() {
  <div class="app">
    <header class="masthead">
      <h1><Icon name={icons.fold_horizontal}/>"Fold-down"</h1>
      <p class="muted wide-only">
        "Fit the band to tonight’s desk, and give up as little as you can."
      </p>
    </header>
    <TourList/>
    <main>
      <MixingDesk/>
      <Workbench/>
    </main>
    <toasts.ToastList/>
    <tooltips.Tooltips/>
  </div>
}
