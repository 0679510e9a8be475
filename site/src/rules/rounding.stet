// How the page keeps the computer's rounding errors out of its answers. In floats, 2.8 + 0.4 is
// just under 3.2, and an exact 350 can come out just over. Such an error is called dust.
//
// A figure is rounded up wherever too small a one could mislead. Each of the three ways to do that
// first takes off the dust, and they differ in how much they count as dust.

// What a comparison with a typed size allows. It's more than any error, and too little to measure.
pub const dust = 1e-9

// A gap or a droop is held against the conservator's figures, so it forgives the least.
pub fn tenths_up(amount: F64) -> Size {
  (amount * 10.0).round_to(9).ceil().to_int(0, 1_000_000) else panic("{amount} is no gap or droop")
}

// The room that a piece takes on a board may fall short by under a millionth of a millimetre.
pub fn millimetres_to_cut(length: F64) -> Size {
  length.round_to(6).ceil().to_int(0, 1_000_000) else panic("{length} is no length")
}

// A size that's only read may fall short by under a thousandth, which no ruler would show.
pub fn millimetres_to_show(length: F64) -> F64 { length.round_to(3).ceil() }
