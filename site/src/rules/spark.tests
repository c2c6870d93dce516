fn after_carrying(milliamps: Int, ticks: Size) -> Spark {
  var spark = Spark()
  spark.excite(101, 100)
  spark.carry(milliamps * milliamp)
  for _ in 0..ticks { spark.excite(0, 100) }
  spark
}

test "gas stays dark at its threshold, and lights just past it" {
  var spark = Spark()
  spark.excite(100, 100)
  expect not spark.is_lit()
  spark.excite(101, 100)
  expect spark.is_lit()
}

test "gas that carries current, either way, conducts better than gas that carries less" {
  (busy, idle) = (after_carrying(30, 60), after_carrying(12, 60))
  expect busy.share(gas.full) > idle.share(gas.full) > 0
  expect after_carrying(-30, 60).ionization == busy.ionization
}

test "gas with no current stays lit for a while, and then goes dark" {
  expect after_carrying(0, 100).is_lit()
  expect not after_carrying(0, 150).is_lit()
}

test "warmth and thin gas each make a link conduct worse" {
  fresh = after_carrying(30, 1)
  best = fresh.share(gas.full)
  expect after_carrying(30, 2000).share(gas.full) < best
  expect fresh.share(gas.thin / 4) < best
}

test "a finger puts lit gas out, until the voltage is four times the threshold" {
  var spark = after_carrying(30, 10)
  spark.excite(400, 100, is_touched: true)
  expect not spark.is_lit()
  spark.excite(401, 100, is_touched: true)
  expect spark.is_lit()
}

type Current = Int where -120 <= it <= 120

test "the gain from a burst of current lasts a while, and then it's gone" (milliamps: Current) {
  var busy = after_carrying(9, 200), idle = copy busy
  for current in List.filled(30, max(milliamps.abs(), 10)) + List.filled(60, 9) {
    busy.carry((if milliamps < 0 { -current } else { current }) * milliamp)
    busy.excite(0, 100)
    idle.excite(0, 100)
    expect busy.share(gas.full) > idle.share(gas.full)
  }

  for _ in 0..600 {
    busy.excite(0, 100)
    idle.excite(0, 100)
  }

  expect busy.share(gas.full) <= idle.share(gas.full)
}
