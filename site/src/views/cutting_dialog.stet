// The cutting list. It's only worked out while it's open, so it costs nothing as she types a book.
import icons { Icon }
import widgets/dialog
import ../bench
import ../cutter
import ../rules/board { read_side }
import ../rules/cutting_list { CuttingList }
import ../rules/listing { Listing }
import ../rules/saved_marking { Report }
import ../words/cutting {
  hinge_advice, kit_line, left_out_heading, left_out_lines, no_list, order_line, parted_heading,
  parted_lines, side_complaint, totals,
}
import ../words/titles { numbered_title }
import ../words/zip_marking { do_not_use, summary_lines, unmarked_advice, unmarked_lines }
import ./boards { Boards }

pub view CuttingDialog(on.close) {
  live list = cutter.board.map(board => CuttingList(bench.exhibits, board))

  fn close() {
    cutter.clear_findings()
    on.close()
  }

  <dialog.Dialog class="roomy tall" aria-label="The cutting list" on.close={close()}>
    <header class="row">
      <h2>"Cutting list"</h2>
      <button class="ghost icon end" aria-label="Close" on.click={close()}>
        <Icon name={icons.x}/>
      </button>
    </header>
    <div class="row tools">
      <SideField
        label="Board length"
        text={cutter.typed_board.length}
        on.enter={cutter.type_length(value)}
      />
      <SideField
        label="Board width"
        text={cutter.typed_board.width}
        on.enter={cutter.type_width(value)}
      />
      <button
        class="end"
        disabled={not cutter.has_saved or @list is none}
        on.click={cutter.mark_saved()}
      >
        <Icon name={icons.scissors}/>"Mark saved cradles as cut"
      </button>
      <button
        class="primary"
        disabled={@list?.batches.is_empty() else true}
        on.click={cutter.save(@list else return)}
      >
        <Icon name={icons.download}/>"Save for the cutter"
      </button>
    </div>
    if cutter.report is some(report) {
      <Findings report={report}/>
    }
    if @list is some(list) {
      if not list.batches.is_empty() { <p class="order">{order_line(list.batches)}</p> }
      <Books listings={list.books}/>
      for i, batch in list.batches key i { <Boards batch={batch}/> }
    } else {
      <p class="empty">{no_list}</p>
    }
  </dialog.Dialog>
}

view SideField(label: Literal, text: Str, on.enter: Text) {
  live is_refused = read_side(text) is none

  <label class="side" class.refused={@is_refused}>
    {label}
    <span class="input">
      <input
        aria-label={label}
        aria-invalid={@is_refused}
        inputmode="numeric"
        value={text}
        on.input={on.enter(value)}
      />
      <span class="muted">"mm"</span>
    </span>
    if @is_refused {
      <small role="alert">{side_complaint}</small>
    }
  </label>
}

view Findings(report: Report) {
  unmarked = unmarked_lines(report)

  <div class="findings" role="alert">
    for i, it in report.too_wide key i { <p class="unusable">{do_not_use(it)}</p> }
    for line in summary_lines(report) { <p>{line}</p> }
    if not unmarked.is_empty() {
      <p class="warned">{unmarked_advice}</p>
      <ul class="warned">
        for line in unmarked { <li>{line}</li> }
      </ul>
    }
  </div>
}

view Books(listings: [Listing]) {
  live parted = parted_lines(listings)
  live left_out = listings.filter(it => not left_out_lines(it).is_empty())

  <section class="listed">
    <h3 class="eyebrow" role="status">{totals(listings)}</h3>
    <ul class="books">
      for book in listings if book.standing is :listed(_) {
        <li>
          <strong>{numbered_title(book.id, book.title)}</strong>
          for kit in book.kits() key kit.job.cradle.letter { <small>{kit_line(kit)}</small> }
        </li>
      }
    </ul>
  </section>
  if not @left_out.is_empty() {
    <section class="left-out">
      <h3 class="eyebrow">{left_out_heading}</h3>
      <ul class="books">
        for book in @left_out {
          is_finished =
            book.standing is :left_out(:nothing_to_cut) and book.passed_over().is_empty()
          <li>
            <strong>{numbered_title(book.id, book.title)}</strong>
            for line in left_out_lines(book) { <small class.finished={is_finished}>{line}</small> }
          </li>
        }
      </ul>
    </section>
  }

  if not @parted.is_empty() {
    <section class="parted">
      <h3 class="eyebrow">{parted_heading}</h3>
      <p>{hinge_advice}</p>
      <ul>
        for line in @parted { <li>{line}</li> }
      </ul>
    </section>
  }
}
