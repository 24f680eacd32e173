// Warns for as long as the tour on the page isn't saved.
import icons { Icon }
import ../state/store
import ./tour_files { download }

pub view UnsavedWarning() {
  if not store.is_unsaved { return }

  <div class="unsaved screen-only">
    <div class="alert danger" role="alert">
      <Icon name={icons.triangle_alert}/>
      <div class="row">
        <p>
          <strong>"Your changes couldn’t be saved in this browser. "</strong>
          "Download the tour, or they’ll be lost when the page is reloaded or closed."
        </p>
        <button class="small" on.click={download()}>"Download a copy"</button>
      </div>
    </div>
  </div>
}
