// The bar that moves between books, and prints.
import icons { Icon }
import ../bench
import ../commands
import ../rules/exhibit { entry_name }
import ../rules/samples { blank }
import ./catalogue { Catalogue }
import ./cutting_dialog { CuttingDialog }
import ./help { Help }
import ./print_dialog { PrintButton }
import ./renumberings { Renumberings }

pub view TopBar() {
  var shows_catalogue = false
  var shows_cutting_list = false

  <header class="top-bar">
    <h1>
      <svg viewBox="0 0 32 24" aria-hidden="true">
        <path d="M2 22V7l11 10h6L30 7v15z"/><path class="book" d="M4 3l12 10L28 3"/>
      </svg>
      "Book Cradle Cutter"
    </h1>
    <nav aria-label="Books">
      if bench.current_id is some(id) { <BookPicker id={id}/> }
      <button class="ghost" on.click={@shows_catalogue = true}>
        <Icon name={icons.library_big}/>"All books ({bench.exhibits.size})"
      </button>
      <button class="ghost" on.click={@shows_cutting_list = true}>
        <Icon name={icons.layout_dashboard}/>"Cutting list"
      </button>
      <button class="ghost" on.click={start_book()}><Icon name={icons.plus}/>"New book"</button>
      <button class="ghost help" on.click={commands.set_help(true)}>"How it works"</button>
    </nav>
    if bench.current is some(exhibit) and bench.design is some(design) {
      <PrintButton exhibit={exhibit} schedule={design.schedule}/>
    }
  </header>
  if commands.shows_help { <Help/> }
  if @shows_catalogue { <Catalogue on.close={@shows_catalogue = false}/> } else { <Renumberings/> }
  if @shows_cutting_list { <CuttingDialog on.close={@shows_cutting_list = false}/> }
}

fn start_book() {
  bench.add(blank)
  Window.focus("title")
}

view BookPicker(id: Int) {
  <div class="picker">
    <button
      class="ghost icon"
      aria-label="Previous book"
      disabled={bench.exhibits.first()?.id == id}
      on.click={bench.step_book(-1)}
    >
      <Icon name={icons.chevron_left}/>
    </button>
    <span class="entry">{entry_name(id)}</span>
    <select aria-label="Book" value={id} on.change={bench.choose(value)}>
      for exhibit in bench.exhibits {
        <option value="{exhibit.id}">{exhibit.name()}</option>
      }
    </select>
    <button
      class="ghost icon"
      aria-label="Next book"
      disabled={bench.exhibits.last()?.id == id}
      on.click={bench.step_book(1)}
    >
      <Icon name={icons.chevron_right}/>
    </button>
  </div>
}
