// Watches the first three cells for 50 degrees, through frames that are a second apart.
fn watch(history: List<List<F64>>) -> Watch {
  frames = List.filled_by(history.size, at => Frame {
    time: at * nanos.per_second,
    start: 0.0,
    rises: history[at],
  })

  limit = Limit { name: "glue", temperature: 50.0, cells: [0, 1, 2] }
  var watch = Watch.new(limit, 0.0, history[0].size)
  for at, after in frames {
    watch.observe(Step { before: frames[max(at - 1, 0)], after })
  }

  watch
}

test "the first cell over is named, though another ends the step hotter" {
  crossing = watch([[0.0, 0.0, 0.0], [0.0, 49.0, 0.0], [100.0, 53.0, 9.0]]).crossing
    else panic("it's crossed")
  expect crossing.cell == 1 and (F64(crossing.moment) / 1e12).is_near(1.25, 1e-6)
  expect crossing.overheating.is_over == [true, true, false]
}

test "a later and worse crossing leaves the first alone, and a tie goes by reading order" {
  seen = watch([
    [0.0, 0.0, 0.0],
    [0.0, 60.0, 60.0],
    [0.0, 0.0, 0.0],
    [70.0, 70.0, 90.0],
    [60.0, 60.0, 60.0],
  ])
  expect seen.crossing?.cell == 1
  expect seen.peak == Peak { time: 3_000_000_000, cell: 2, temperature: 90.0 }
  expect seen.widest == Overheating { time: 3_000_000_000, is_over: [true, true, true], count: 3 }
}

test "reaching a limit isn't crossing it, and other cells don't count" {
  expect watch([[0.0, 0.0, 0.0, 0.0], [50.0, 50.0000000001, 0.0, 99.0]]).crossing is none
}

test "a cell that starts over the limit crosses it at time 0" {
  expect watch([[0.0, 0.0, 51.0], [0.0, 0.0, 0.0]]).crossing?.moment == 0
}

test "a cell is remembered if it was over only at time 0, or only after the last step" {
  seen = watch([[51.0, 0.0, 0.0, 99.0], [0.0, 50.0, 0.0, 99.0], [0.0, 0.0, 51.0, 99.0]])
  expect seen.was_ever_over == [true, false, true, false]
}
