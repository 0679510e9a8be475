import json
import ./fixtures { octavo_at, usual_board }

test "a ZIP that was saved before there were requests is still read" {
  handover = Handover([Listing(octavo_at([100]), usual_board)])
  older = json.encode(handover).replace(`,"requests":[]`, "")
  expect not older.contains("requests") and json.try_decode<Handover>(older) == handover
}
