// The books of all of a sign's tubes, added up for the page to show.
import ./sign { Sign, stored_in }
import ./spark
import ./tube

// One milliamp for one second.
pub const millicoulomb = spark.milliamp * tube.ticks_per_second

// These are in whole millicoulombs.
pub data Reading { entered: Int = 0, left: Int = 0, stored: Int = 0, cut_away: Int = 0 }

// Each figure is less than a millicoulomb from the truth, and they're rounded so that they add up.
pub fn read(sign: Sign) -> Reading {
  claim result.entered == result.left + result.stored + result.cut_away
  claim is_close(result.entered, sign.entered())
  claim is_close(result.left, sign.left())
  claim is_close(result.stored, stored_in(sign.tubes))
  claim is_close(result.cut_away, sign.cut_away)

  // The stored figure takes up the rounding, so that between cuts each of the others holds still
  // for as long as its charge does.
  claim result.entered == sign.entered().floor_div(millicoulomb)
  claim result.cut_away == sign.cut_away.floor_div(millicoulomb)
  claim result.left + result.cut_away == (sign.left() + sign.cut_away).floor_div(millicoulomb)

  var entered = sign.passed + sign.cut_away, gone = entered
  for tube in sign.tubes {
    entered += tube.charges.entered
    gone += tube.charges.left
  }

  (entered_whole, gone_whole) = (entered.floor_div(millicoulomb), gone.floor_div(millicoulomb))
  cut_away = sign.cut_away.floor_div(millicoulomb)
  Reading {
    entered: entered_whole,
    left: gone_whole - cut_away,
    stored: entered_whole - gone_whole,
    cut_away,
  }
}

spec fn is_close(shown: Int, exact: Int) -> Bool {
  (shown * millicoulomb - exact).abs() < millicoulomb
}
