// What's kept for the cutting list. It's apart from the exhibition, so it's in no file of books.
import storage
import ./rules/board { BoardEntry }

live saved_entry = storage.slot("board", BoardEntry {})

pub live entry = @saved_entry.value
pub live board = @entry.board()

pub fn type_length(text: Str) { @saved_entry.change(it => it.length = text) }
pub fn type_width(text: Str) { @saved_entry.change(it => it.width = text) }
