// Warns of each saved tour that couldn't be read, and offers its text, until that's discarded.
import browser
import icons { Icon }
import widgets/dialog
import ../state/unread

pub view UnreadWarnings() {
  if unread.texts.is_empty() { return }

  <div class="stack screen-only">
    for text in unread.texts {
      <div class="alert warning unread" role="alert">
        <Icon name={icons.triangle_alert}/>
        <div class="stack" style.--gap="0.5rem">
          <p>
            "A tour that this browser had saved couldn’t be read, so the page started again from the "
            "sample. Its text is kept until you discard it."
          </p>
          <div class="row">
            <button class="small" on.click={Files.download(File([text], "Unread tour.txt"))}>
              "Download it"
            </button>
            <button class="small" on.click={discard(text)}>"Discard it"</button>
          </div>
        </div>
      </div>
    }
  </div>
}

action discard(text: Text) {
  skip if running

  question = "Discard the unread tour?"
  detail =
    "Its text will be lost, and Undo won’t bring it back. The tour on the page stays as it is."
  if await dialog.confirm(question, detail: detail, accept: "Discard", is_destructive: true) {
    unread.discard(text)
  }
}
