import widgets/dialog
import widgets/shortcuts
import ../commands

pub view Help() {
  <dialog.Dialog aria-label="About cradles" on.close={commands.set_help(false)}>
    <h2>"Why one cradle may not last"</h2>
    <p>
      "A cradle fits a book exactly at one opening. As pages are turned, their thickness moves across, "
      "the spine tilts, and one cover lifts off the card. That cover then droops, which opens the "
      "book wider than the cradle."
    </p>
    <p>
      "Measure the closed book, enter what its conservator allows, and add the openings that you plan. "
      "A cradle that would take the book past its limit at any of its openings can’t be printed."
    </p>
    <p>
      "The figures assume stiff covers and a spine that stays straight. Real bindings vary, so have a "
      "conservator check each fit. The sample books’ measurements are invented. Your own are kept "
      "in this browser, and All books can save them to a file."
    </p>
    <shortcuts.Sheet commands={commands.all}/>
    <button on.click={commands.set_help(false)}>"Close"</button>
  </dialog.Dialog>
}
