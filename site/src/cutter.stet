// What's kept for the cutting list. It's apart from the exhibition, so it's in no file of books.
import browser
import storage
import ./rules/board { BoardEntry }
import ./rules/cutting_list { CuttingList }
import ./rules/zip
import ./views/cutter_files { files_for }

live saved_entry = storage.slot("board", BoardEntry {})

pub live entry = @saved_entry.value
pub live board = @entry.board()

pub fn type_length(text: Str) { @saved_entry.change(it => it.length = text) }
pub fn type_width(text: Str) { @saved_entry.change(it => it.width = text) }

pub fn save(list: CuttingList) {
  Files.download(File([zip.archive(files_for(list))], "cutting-list.zip", type: "application/zip"))
}
