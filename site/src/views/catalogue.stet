// Every book of the exhibition, with its verdict.
import fields
import icons { Icon }
import uploads
import extra/data_table
import widgets/dialog
import ../backup
import ../bench
import ../rules/design { outcome_of }
import ../rules/exhibit { Exhibit }
import ../rules/resting { Support }
import ./renumberings { Renumberings }
import ./verdict { headline, tone, unfinished_headline }
import ./words { progress, warning }

pub data Listing {
  id: Int,
  title: Text,
  limit: Int?,
  openings: Int,
  cradles: Int?,
  verdict: Text,
  tone: Support?,
  progress: Text,
  warning: Text,
}

pub Listing is fields.Fields

fn listing(exhibit: Exhibit) -> Listing {
  is_finished = exhibit.unfinished.is_empty()
  design = if is_finished and outcome_of(exhibit) is :designed(found) { some(found) } else { none }
  cradles = design?.schedule.cradles else exhibit.volume.cut_cradles()
  Listing {
    id: exhibit.id,
    title: exhibit.name(),
    limit: exhibit.volume.limit,
    openings: exhibit.openings.size,
    cradles: design?.needed(),
    verdict: if is_finished {
      design.map(headline) else "Not designed yet"
    } else {
      unfinished_headline
    },
    tone: design.map(tone),
    progress: progress(cradles),
    warning: warning(cradles),
  }
}

pub view Catalogue(on.close) {
  live listings = bench.exhibits.map(listing)
  live cradles = @listings.sum(it => it.cradles else 0)
  live columns = [
    data_table.column("title", "Title", width: 235, cell_class: "wrap"),
    data_table.column("limit", "Limit", width: 75),
    data_table.column("openings", "Openings", width: 105),
    data_table.column("cradles", "Cradles needed", width: 140),
    data_table.column("verdict", "Verdict", width: 310, cell_class: "wrap", also_shows: [
      "progress", "warning",
    ]),
    data_table.actions_column("Actions"),
  ]
  live table = data_table.table(@listings, it => "{it.id}", @columns, is_paged: false)

  fn open(id: Int) {
    bench.choose(id)
    on.close()
  }

  <dialog.Dialog class="roomy" aria-label="The exhibition" on.close={on.close()}>
    <header class="row">
      <h2>
        "{@listings.size.with_noun("book", "books")}, needing {@cradles.with_noun("cradle", "cradles")}"
      </h2>
      <button class="ghost icon end" aria-label="Close" on.click={on.close()}>
        <Icon name={icons.x}/>
      </button>
    </header>
    <div class="row tools">
      <data_table.Search table={@table}/>
      <button class="end" on.click={backup.save_file()}>
        <Icon name={icons.download}/>"Save to a file"
      </button>
      <uploads.FileButton accept=".json" on.files={for file in value { backup.open_file(file) }}>
        <Icon name={icons.upload}/>"Add from a file"
      </uploads.FileButton>
    </div>
    <Renumberings/>
    <data_table.Table
      table={@table}
      label="Books in the exhibition"
      empty="There are no books yet."
      style.max-height="60vh"
    >
      view cell(book, field) {
        match field {
          "title" => <button class="plain title" on.click={open(book.id)}>{book.title}</button>
          "limit" => if book.limit is some(limit) { "{limit}°" }
          "verdict" => <div>
            <span class="toned {book.tone?.name else "muted"}">{book.verdict}</span>
            <small>{book.progress}</small>
            <strong class="unusable">{book.warning}</strong>
          </div>
          "actions" => <button
            class="ghost icon small"
            aria-label="Remove {book.title}"
            on.click={bench.remove(book.id)}
          >
            <Icon name={icons.trash}/>
          </button>
          else => "{@table.cell_text(book, field)}"
        }
      }
    </data_table.Table>
  </dialog.Dialog>
}
