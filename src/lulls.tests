import ./samples { at, span }

test "spans may overlap, or lie outside the window, and one that takes no time ends no lull" {
  running = [span(20, 30), span(-5, 40), span(70, 70), span(500, 600)]
  expect Lulls(span(0, 100), running).longest_after(at(0)) == span(40, 100)
}

test "the last of the longest lulls is found, in every pattern of 10 ms, from every moment" {
  for pattern in 0..1024 {
    busy = List.filled_by(10, ms => ms).filter(ms => ((pattern >> ms) & 1) == 1)
    lulls = Lulls(span(0, 10), busy.map(ms => span(ms, ms + 1)))
    for from in 0..=11 {
      var longest: Span? = none
      for length in 1..=10 {
        for begin in from..=10 - length {
          if busy.all(ms => not (begin <= ms < begin + length)) {
            longest = span(begin, begin + length)
          }
        }
      }

      expect lulls.longest_after(at(from)) == longest
    }
  }
}
