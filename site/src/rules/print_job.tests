import ./book { Angle }
import ./fixtures { octavo }
import ./plan { Run }

fn schedule_of(openings: [Opening], angle: Angle) -> Schedule {
  run = Run { book: octavo, openings, tolerance: 3.0 }
  Schedule(run, [], run.choices(angle).fitted, 1.0)
}

test "a cradle at the limit is approved, and one a degree wider isn't" {
  expect approve(schedule_of([100], 120), 0) is not none
  expect approve(schedule_of([100], 121), 0) is none
}

test "a droop at any of a cradle's openings refuses it, but not the book's other cradle" {
  schedule = schedule_of([100, 95, 105, 20], 120)
  expect approve(schedule, each(0, 1, 2)) is none
  expect approve(schedule, 3)?.openings == [20]
}

test "a job has its own cradle's openings, in the order that they're shown" {
  schedule = schedule_of([152, 20, 150, 22], 110)
  expect approve(schedule, each(0, 2))?.openings == [152, 150]
  expect approve(schedule, each(1, 3))?.openings == [20, 22]
}
