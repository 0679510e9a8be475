// What may be printed just now.
import ./bench
import ./rules/print_job { PrintJob, approve }

pub var is_previewing = false
pub live job = approve_what_shows()

fn approve_what_shows() -> PrintJob? {
  exhibit = try bench.current
  if not exhibit.unfinished.is_empty() { return none }
  approve(try bench.design?.schedule, bench.turn)
}

pub fn set_previewing(is_shown: Bool) { @is_previewing = is_shown and @job is not none }

pub action print_sheets() {
  skip if running

  @is_previewing = false
  await next_draw()
  if approve_what_shows() is not none { Window.print() }
}

// Another tab can lock the cradle, and its preview shouldn't spring back when that's undone.
task close_locked_preview {
  run while @job is none

  @is_previewing = false
}
