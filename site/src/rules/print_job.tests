import ./book { Angle }
import ./fixtures { octavo }
import ./plan { Run }

fn plan_of(openings: [Opening], angle: Angle) -> Plan {
  Run { book: octavo, openings, tolerance: 3.0 }.choices(angle).fitted
}

test "a cradle at the limit is approved, and one a degree wider isn't" {
  expect approve(plan_of([100], 120), 0, 1.0) is not none
  expect approve(plan_of([100], 121), 0, 1.0) is none
}

test "a droop at any of a cradle's openings refuses it, but not the book's other cradle" {
  plan = plan_of([100, 95, 105, 20], 120)
  expect approve(plan, each(0, 1, 2), 1.0) is none
  expect approve(plan, 3, 1.0)?.openings == [20]
}

test "a job has its own cradle's openings, in the order that they're shown" {
  plan = plan_of([152, 20, 150, 22], 110)
  expect approve(plan, each(0, 2), 1.0)?.openings == [152, 150]
  expect approve(plan, each(1, 3), 1.0)?.openings == [20, 22]
}
