import ./rules/spark

fn glowing_links(world: World) -> List<Bool> {
  world.sign.tubes[0].sparks.map(state => state.carried.abs() > 15 * spark.milliamp)
}

test "left alone, the light in the honeycomb keeps finding new routes" {
  set_time_limit(2m)
  var world = World(), routes = Set<List<Bool>>()
  world.apply(:hang(:hive))
  world.settings.limit = Design.hive.limit
  for second in 0..90 {
    for _ in 0..ticks_per_second { world.tick() }

    // Without the mains' flicker, it has settled by now.
    if second >= 45 and second % 12 == 11 { routes.add(glowing_links(world)) }
  }

  expect routes.size >= 3
}
