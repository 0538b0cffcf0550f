test "each load of a lease is the one that was on show, and no stone comes twice" {
  var seen = Set<Outline>()
  for rock in Rock.all {
    var pit = Quarry { rock, is_owned: true }
    for _ in 0..42 {
      on_show = pit.next_load(1)
      expect pit.take_load(1) == on_show
      for rough in on_show { seen.add(rough) }
      pit.cut_load()
    }
  }

  expect seen.size == 5 * 42 * 16
}
