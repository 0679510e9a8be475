import json
import ./fixtures { octavo_at, usual_board }

test "a ZIP that was saved before there were requests is still read" {
  handover = Handover([Listing(octavo_at([100]), usual_board)])
  older = json.encode(handover).replace(`,"requests":[]`, "")
  expect not older.contains("requests") and json.try_decode<Handover>(older) == handover
}

test "a ZIP's record is saved under the names that it has always had" {
  saved = `{"books":[{"entry":7,"title":"Octavo","book":{"height":206,"width":153,"block":40,`
    + `"cover":5,"leaves":200,"limit":120},"cradles":[{"letter":0,"angle":120,"cut_for":100,`
    + `"card":2}],"requests":[]}]}`
  handover = Handover([Listing(octavo_at([100], id: 7), usual_board)])
  expect json.try_decode<Handover>(saved) == handover and json.encode(handover) == saved
}
