// The notice that the saved book couldn't be read.
import browser
import icons { Icon }
import ../state

// There's more than one file only if the book has been lost again since.
fn download() {
  for text in state.unread_texts() { Files.download(File([text], "unread-book.txt")) }
}

pub view UnreadBook() {
  if not state.has_unread_book { return }
  <div class="alert danger unread no-print" role="alert">
    <p>
      <strong>"Your saved book couldn't be read."</strong>
      " Your earlier requests and settings may be missing, with the examples in their place."
    </p>
    <div class="row">
      <button on.click={download()}><Icon name={icons.download}/>"Download the unread text"</button>
      <button aria-label="Dismiss this message" on.click={state.dismiss_unread_book()}>
        "Dismiss"
      </button>
    </div>
  </div>
}
