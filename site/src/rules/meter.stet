// The books of all of a sign's tubes, added up for the page to show.
import ./sign { Sign }
import ./spark
import ./tube

// One milliamp for one second.
pub const millicoulomb = spark.milliamp * tube.ticks_per_second

// These are in whole millicoulombs.
pub data Reading { entered: Int = 0, left: Int = 0, stored: Int = 0 }

// Each figure is less than a millicoulomb from the truth, and they're rounded so that they add up.
pub fn read(sign: Sign) -> Reading {
  claim result.entered == result.left + result.stored
  claim is_close(result.entered, sign.tubes.sum(tube => tube.charges.entered))
  claim is_close(result.left, sign.tubes.sum(tube => tube.charges.left))
  claim is_close(result.stored, sign.tubes.sum(tube => tube.charges.stored.sum()))

  var entered = 0, left = 0
  for tube in sign.tubes {
    entered += tube.charges.entered
    left += tube.charges.left
  }

  (entered_whole, left_whole) = (entered.floor_div(millicoulomb), left.floor_div(millicoulomb))
  Reading { entered: entered_whole, left: left_whole, stored: entered_whole - left_whole }
}

spec fn is_close(shown: Int, exact: Int) -> Bool {
  (shown * millicoulomb - exact).abs() < millicoulomb
}
