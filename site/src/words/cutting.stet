// What the cutting list says, on the screen and in its file. zip_marking.stet has the rest.
import ../rules/board { Board, longest_side, shortest_side }
import ../rules/cradle { NamedCradle }
import ../rules/cutting_list { Batch, CuttingList }
import ../rules/kit { Kit }
import ../rules/listing { Listing, Reason }
import ../rules/pieces { score_depth }
import ./figures { listed }
import ./titles { numbered_title }
import ./verdicts

pub const side_complaint = "A whole number, {shortest_side} to {longest_side}"
pub const no_list = "There’s no list until both sides of your board are right."
pub const left_out_heading = "Left out"
pub const parted_heading = "Parted strips"

fn board_size(board: Board) -> Text { "{board.long} × {board.short} mm" }

pub fn totals(listings: [Listing]) -> Text {
  cradles = listings.sum(it => it.kits().size)
  pieces = listings.sum(it => it.kits().sum(kit => kit.cutouts.size))
  if cradles == 0 { return "Nothing is listed" }
  "{cradles.with_noun("cradle", "cradles")} in {pieces.with_noun("piece", "pieces")}"
}

pub fn kit_line(kit: Kit) -> Text {
  cradle = kit.job.cradle
  name = if cradle.is_cut { "Replacement for {cradle.name()}" } else { cradle.name() }
  "{name}, at {cradle.shape.angle}° in {cradle.card} mm card, has {kit.cutouts.size} pieces."
}

pub const hinge_advice =
  "These strips are too long for the board, so each is parted at the top of its walls. "
    + "Hinge its three pieces with tape on the inside, where it can’t touch the book."

// A line for each book that has a parted strip.
pub fn parted_lines(listings: [Listing]) -> List<Text> {
  listings.filter_map(book => {
    names = book.kits().filter(it => it.is_parted).map(it => it.job.cradle.name())
    if names.is_empty() { return none }
    "{numbered_title(book.id, book.title)}, {listed(names, "and")}"
  })
}

// Why the book is left out, if it is, and then why each of its replacements is.
pub fn left_out_lines(book: Listing) -> List<Text> {
  passed_over = book.passed_over()
  match book.standing {
    :left_out(:nothing_to_cut) if passed_over.is_empty() => [reason_line(:nothing_to_cut)]
    :left_out(:nothing_to_cut) | :listed(_) => passed_over.map(
      it => passed_over_line(it, ", since that cradle has no opening and can’t be printed")
    )
    :left_out(reason) =>
      [reason_line(reason)] + passed_over.map(it => passed_over_line(it, " with its book"))
  }
}

// One that's wider than the limit is left out for that, whatever else is wrong.
fn passed_over_line(cradle: NamedCradle, why: Str) -> Text {
  start = "The replacement for {cradle.name()} is left out"
  if not cradle.is_unusable() { return "{start}{why}." }
  "{start}, since it’s {cradle.shape.angle}° and the limit is {cradle.shape.book.limit}°."
}

fn reason_line(reason: Reason) -> Text {
  match reason {
    :not_designed => "{verdicts.not_designed}."
    :unfinished => "{verdicts.unfinished}."
    :too_wide => "{verdicts.too_wide}."
    :will_not_last => "{verdicts.will_not_last}."
    :nothing_to_cut => "{verdicts.nothing_to_cut}."
    :too_large(needs) => "Too large for this board. It needs {board_size(needs)}."
  }
}

// All the board that she has to order.
pub fn order_line(batches: [Batch]) -> Text {
  counts = batches.map(it => "{it.nests.size} of {it.card} mm")
  "Boards needed: {listed(counts, "and")}."
}

pub fn batch_line(batch: Batch) -> Text {
  boards = batch.nests.size.with_noun("board", "boards")
  "{boards} of {batch.card} mm card, scored {score_depth(batch.card).round_to(2)} mm deep"
}

pub fn file_name(batch: Batch, index: Int) -> Text { "{batch.card}mm-board-{index + 1}.svg" }

pub const layer_advice = "Each SVG is at true size, and all its layers are seen from the card’s face. Score face is scored "
  + "on that side, and Score back on the other. Check that the ruler in the margin is 100 mm."

// The whole list, as the ZIP has it.
pub fn as_text(list: CuttingList) -> Text {
  var lines: List<Text> = [
    "Cutting list, for boards of {board_size(list.board)}",
    order_line(list.batches),
    "",
    layer_advice,
  ]

  for batch in list.batches {
    lines += ["", batch_line(batch)]
    for index in 0..batch.nests.size { lines.push("  {file_name(batch, index)}") }
  }

  var left_out = List<Text>()
  lines += ["", totals(list.books)]
  for book in list.books {
    name = "  {numbered_title(book.id, book.title)}"
    if book.standing is :listed(kits) { lines += [name] + kits.map(it => "    {kit_line(it)}") }
    reasons = left_out_lines(book)
    if not reasons.is_empty() { left_out += [name] + reasons.map(it => "    {it}") }
  }

  parted = parted_lines(list.books).map(it => "  {it}")
  if not parted.is_empty() { lines += ["", hinge_advice] + parted }
  if not left_out.is_empty() { lines += ["", left_out_heading] + left_out }
  lines.join("\n") + "\n"
}
