// The numbers that the curator types. form.stet reads them into a book.
import json { Json }

pub table Measure | label: Literal | unit: Str | range: Str {
  height          | "Height"       | "mm"      | "40 to 1000"
  width           | "Width"        | "mm"      | "30 to 700"
  block           | "Text block"   | "mm"      | "1 to 250"
  cover           | "Each cover"   | "mm"      | "0.1 to 25"
  leaves          | "Leaves"       | ""        | "2 to 5000"
  limit           | "Widest angle" | "°"       | "30 to 180"
  tolerance       | "Largest gap"  | "mm"      | "0.5 to 15"
  card            | "Card"         | "mm"      | "0.2 to 3"
  angle           | "Cradle angle" | "°"       | "30 to 180"
}

pub Measure is Json

pub fn Measure.is_whole(self) -> Bool { self is :leaves | :limit | :angle }
