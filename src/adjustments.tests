import ./samples { at, on }

test "only the machine that's listed is adjusted" {
  adjustments = Adjustments.just("db", -30ms)
  expect adjustments.apply(on("db", 100)) == at(70) and adjustments.apply(on("web", 100)) == at(100)
}

test "an adjustment of zero is the same as none" {
  var adjustments = Adjustments.just("db", each(0s, 30ms))
  adjustments.set("db", 0s)
  expect adjustments == Adjustments() and adjustments.is_empty()
}

test "limits give the adjustment that's nearest to zero, of those that meet them all" (
  leasts: List<i8>,
  mosts: List<i8>,
) {
  var limits = Limits {}
  for least in leasts { limits.at_least(1ms * least) }
  for most in mosts { limits.at_most(1ms * most) }

  allowed = List
    .filled_by(256, n => n - 128)
    .filter(ms => leasts.all(least => least <= ms) and mosts.all(most => ms <= most))
  expect limits.nearest_to_zero() == allowed.min_by(ms => ms.abs()).map(ms => 1ms * ms)
}
