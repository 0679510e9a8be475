// What's kept for the cutting list. It's apart from the exhibition, so it's in no file of books.
import browser
import storage
import widgets/dialog
import widgets/toasts
import ./bench
import ./rules/board { TypedBoard }
import ./rules/cutting_list { CuttingList }
import ./rules/handover { Handover }
import ./rules/saved_marking { Report }
import ./rules/zip
import ./views/cutter_files { files_for }
import ./words/zip_marking { not_stored, question, question_detail }

const handover_key = "last ZIP"

live saved_board = storage.slot("board", TypedBoard {})
live handover = storage.slot(handover_key, Handover {}, shows_notice: false)

// What the latest marking found.
pub var report: Report? = none

pub live typed_board = @saved_board.value
pub live board = @typed_board.board()
pub live has_saved = not @handover.value.books.is_empty()

pub fn type_length(text: Str) { @saved_board.change(it => it.length = text) }
pub fn type_width(text: Str) { @saved_board.change(it => it.width = text) }

pub fn save(list: CuttingList) {
  Files.download(File([zip.archive(files_for(list))], "cutting-list.zip", type: "application/zip"))
  clear_findings()
  @handover.set(Handover(list.books))
  if @handover.has_failed {
    // This tab still knows of it, but no other should take an earlier ZIP for this one.
    _ = Storage.set(:local, handover_key, none)
    toasts.show(not_stored, kind: :error)
  }
}

pub fn clear_findings() { @report = none }

pub action mark_saved() {
  skip if running

  // If another tab saves a ZIP meanwhile, she's asked again about that one.
  while @has_saved {
    asked = @handover.value
    if not await dialog.confirm(question, detail: question_detail(asked), accept: "Mark them") {
      return
    }

    if @handover.value == asked {
      @report = bench.mark_saved(asked, @board)
      return
    }
  }
}
