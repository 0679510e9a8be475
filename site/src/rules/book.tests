import ./fixtures { octavo }

test "turning pages moves thickness from the back to the front" {
  expect (octavo.stack(:front, 0), octavo.stack(:back, 0)) == (0.0, 40.0)
  expect (octavo.stack(:front, 50), octavo.stack(:back, 50)) == (10.0, 30.0)
  expect (octavo.stack(:front, 200), octavo.stack(:back, 200)) == (40.0, 0.0)
}

expect octavo.spine() == 50.0
