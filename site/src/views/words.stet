// How figures are written on the screen and on paper.

pub fn mm(length: F64) -> Text { "{length.to_fixed(1)} mm" }

pub fn degrees(tenths: Int) -> Text { "{tenths / 10}.{tenths % 10}°" }
