// The books whose entry numbers aren't their file's. They're shown until she dismisses them.
import ../bench
import ../rules/exhibit { entry_name }

pub view Renumberings() {
  if not bench.renumberings.is_empty() {
    <section class="panel renumbered" role="alert">
      <div class="row">
        <p>"Pieces and sheets that were made earlier may carry a book’s old number."</p>
        <button aria-label="Dismiss the new numbers" on.click={bench.dismiss_renumberings()}>
          "Dismiss"
        </button>
      </div>
      <ul>
        for i, book in bench.renumberings key i {
          <li>
            "{book.title} was {entry_name(book.was)} in its file, and is now {entry_name(book.now)}."
          </li>
        }
      </ul>
    </section>
  }
}
