// What may be printed just now.
import ./bench
import ./rules/print_job { PrintJob, approve }

pub live job = approve_what_shows()

fn approve_what_shows() -> PrintJob? {
  if not bench.entries.is_empty() { return none }
  approve(try bench.design?.plan, bench.turn, try bench.current?.card)
}
