// How figures and lists are written.
import ../rules/geometry { Bounds }
import ../rules/rounding { millimetres_to_show }

pub fn mm(length: F64) -> Text { "{length.to_fixed(1)} mm" }

pub fn degrees(tenths: Int) -> Text { "{tenths / 10}.{tenths % 10}°" }

// The card that a piece takes, rounded up.
pub fn extent(bounds: Bounds) -> Text {
  "{millimetres_to_show(bounds.width())} × {millimetres_to_show(bounds.height())} mm"
}

// As in "Height, Width and Leaves".
pub fn listed(names: [Text], last_link: Str) -> Text {
  if names.size < 2 { return names.join("") }
  "{names[..names.size - 1].join(", ")} {last_link} {names[names.size - 1]}"
}

pub fn these_are(names: [Text]) -> Text {
  "{listed(names, "and")} {if names.size == 1 { "is" } else { "are" }}"
}
