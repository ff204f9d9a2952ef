import ./samples { span }

test "overlapping children are subtracted once" {
  expect own_time(span(0, 100), [span(40, 80), span(10, 60), span(20, 30)]) == 30ms
  expect own_time(span(0, 100), [span(10, 60), span(10, 60)]) == 50ms
}

test "a child's time outside its parent isn't subtracted" {
  expect own_time(span(0, 100), [span(-50, 10), span(90, 500), span(200, 300)]) == 80ms
}

test "a call with no children has all of its time" { expect own_time(span(5, 100), []) == 95ms }
