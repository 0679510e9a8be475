// How a book is named: by its entry number, by its title, or by both.
import ../rules/exhibit { Exhibit, entry_name }
import ../rules/print_job { PrintJob }

pub fn numbered_title(id: Int, title: Str) -> Text { "{entry_name(id)}: {title}" }

// An early title page can run to a paragraph, and a sheet has one line for it.
pub fn short_title(exhibit: Exhibit) -> Text {
  name = exhibit.name()
  if name.size <= 56 { name } else { "{name.first_bytes(44)}…" }
}

pub fn is_cut_short(exhibit: Exhibit) -> Bool { short_title(exhibit) != exhibit.name() }

// It heads a printout's first page, and the preview.
pub fn heading(job: PrintJob, exhibit: Exhibit) -> Text {
  "{numbered_title(exhibit.id, short_title(exhibit))} · {job.cradle.name()}"
}

pub fn sheet_caption(job: PrintJob, exhibit: Exhibit) -> Text {
  cradle = job.cradle
  "{short_title(exhibit)} · {cradle.name()} · {cradle.shape.angle}° · {cradle.card} mm card"
}

// The volumes of a set start alike, so a title that's cut short is given with its number.
pub fn removal_notice(exhibit: Exhibit) -> Text {
  notice = "Removed {short_title(exhibit)}"
  if is_cut_short(exhibit) { "{notice} (entry {exhibit.id})" } else { notice }
}
