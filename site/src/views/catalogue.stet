// Every book of the exhibition, with its verdict.
import fields
import icons { Icon }
import uploads
import extra/data_table
import widgets/dialog
import ../backup
import ../bench
import ../rules/design { outcome_of }
import ../rules/exhibit { Exhibit }
import ../rules/resting { Support }
import ../words/cradles { which_are_cut, which_not_to_use }
import ../words/verdicts { headline, tone }
import ./renumberings { Renumberings }

pub data BookRow {
  id: Int,
  title: Text,
  limit: Int?,
  openings: Int,
  cradles: Int?,
  verdict: Text,
  tone: Support?,
  cut_so_far: Text,
  warning: Text,
}

pub BookRow is fields.Fields

fn row_for(exhibit: Exhibit) -> BookRow {
  // She can't be typing in a field while this list is open, so any unfinished one counts.
  is_finished = exhibit.unfinished.is_empty()
  design = if is_finished and outcome_of(exhibit) is :designed(found) { some(found) } else { none }
  cradles = design?.schedule.cradles else exhibit.volume.cut_cradles()
  BookRow {
    id: exhibit.id,
    title: exhibit.name(),
    limit: exhibit.volume.limit,
    openings: exhibit.openings.size,
    cradles: design?.needed(),
    verdict: if is_finished {
      design.map(headline) else verdicts.not_designed
    } else {
      verdicts.unfinished
    },
    tone: design.map(tone),
    cut_so_far: which_are_cut(cradles),
    warning: which_not_to_use(cradles),
  }
}

pub view Catalogue(on.close) {
  live rows = bench.exhibits.map(row_for)
  live cradles = @rows.sum(it => it.cradles else 0)
  live columns = [
    data_table.column("title", "Title", width: 235, cell_class: "wrap"),
    data_table.column("limit", "Limit", width: 75),
    data_table.column("openings", "Openings", width: 105),
    data_table.column("cradles", "Cradles needed", width: 140),
    data_table.column("verdict", "Verdict", width: 310, cell_class: "wrap", also_shows: [
      "cut_so_far", "warning",
    ]),
    data_table.actions_column("Actions"),
  ]
  live table = data_table.table(@rows, it => "{it.id}", @columns, is_paged: false)

  fn open(id: Int) {
    bench.choose(id)
    on.close()
  }

  <dialog.Dialog class="roomy" aria-label="The exhibition" on.close={on.close()}>
    <header class="row">
      <h2>
        "{@rows.size.with_noun("book", "books")}, needing {@cradles.with_noun("cradle", "cradles")}"
      </h2>
      <button class="ghost icon end" aria-label="Close" on.click={on.close()}>
        <Icon name={icons.x}/>
      </button>
    </header>
    <div class="row tools">
      <data_table.Search table={@table}/>
      <button class="end" on.click={backup.save_file()}>
        <Icon name={icons.download}/>"Save to a file"
      </button>
      <uploads.FileButton accept=".json" on.files={for file in value { backup.open_file(file) }}>
        <Icon name={icons.upload}/>"Add from a file"
      </uploads.FileButton>
    </div>
    <Renumberings/>
    <data_table.Table
      table={@table}
      label="Books in the exhibition"
      empty="There are no books yet."
      style.max-height="60vh"
    >
      view cell(book, field) {
        match field {
          "title" => <button class="plain title" on.click={open(book.id)}>{book.title}</button>
          "limit" => if book.limit is some(limit) { "{limit}°" }
          "verdict" => <div>
            <span class="toned {book.tone?.name else "muted"}">{book.verdict}</span>
            <small>{book.cut_so_far}</small>
            <strong class="unusable">{book.warning}</strong>
          </div>
          "actions" => <button
            class="ghost icon small"
            aria-label="Remove {book.title}"
            on.click={bench.remove(book.id)}
          >
            <Icon name={icons.trash}/>
          </button>
          else => "{@table.cell_text(book, field)}"
        }
      }
    </data_table.Table>
  </dialog.Dialog>
}
