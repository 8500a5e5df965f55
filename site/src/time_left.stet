// What a player is told of the time that a turn has left.

pub type TimeLeft = running(shown: Duration) | up

pub fn of(left: Duration) -> TimeLeft {
  claim (result is :up) == (left <= 0s)
  claim if result is :running(shown) and left <= 2m { left <= shown < left + 1s }

  if left <= 0s { return :up }
  :running(
    if left <= 2m {
      left.round_up(1s)
    } else {
      left.round_down(if left < 1h { 1m } else { 1h })
    }
  )
}

expect [1us, 1s, 119.001s, 2m, 179s, 59m + 59s, 1h, 119m].map(left => of(left))
  == [1s, 1s, 2m, 2m, 2m, 59m, 1h, 1h].map(shown => TimeLeft.running(shown))
