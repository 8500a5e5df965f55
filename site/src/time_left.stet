// What a player is told of the time that a turn has left.
import ./server_clock { DeviceTime, Reading }

pub type TimeLeft = unknown | running(shown: Duration) | up

// `ends` is by the server's clock. `is_cut_off` says that the last request for its time failed.
pub fn of(ends: Moment, latest: Reading?, now: DeviceTime, is_cut_off: Bool) -> TimeLeft {
  // While the server can be reached, time is up just when it has said so.
  claim if not is_cut_off {
    (result is :up) == (latest is some(heard) and heard.said >= ends)
  }

  reading = latest else return :unknown
  left = ends - reading.time_at(now)
  if reading.said >= ends or (is_cut_off and left <= 0s) { return :up }
  if not reading.holds_at(now) and not is_cut_off { return :unknown }

  // The last second lasts until the server has confirmed it.
  :running(rounded(max(left, 1s)))
}

fn rounded(left: Duration) -> Duration {
  if left <= 2m {
    left.round_up(1s)
  } else {
    left.round_down(if left < 1h { 1m } else { 1h })
  }
}

expect [1us, 1s, 119.001s, 2m, 179s, 59m + 59s, 1h, 119m].map(left => rounded(left))
  == [1s, 1s, 2m, 2m, 2m, 59m, 1h, 1h]

// In the last two minutes, a page whose answer came within a second tells the time that's really
// left, to within a second. `truth` is what the server's clock showed as the question was sent.
pub proof fn is_true_to_the_second(
  ends: Moment,
  truth: Moment,
  earlier: Reading?,
  asked: DeviceTime,
  said: Moment,
  round_trip: Duration,
  now: DeviceTime,
) {
  require 0s <= said - truth <= round_trip <= 1s
  require if earlier is some(reading) { reading.time_at(asked) >= truth }

  spec latest = server_clock.read(earlier, asked, said, round_trip)
  spec elapsed = now.steady - asked.steady
  spec left = ends - truth - elapsed

  // The next reading can rely on this one, as this did on the last.
  claim if latest.holds_at(now) { latest.time_at(now) >= truth + elapsed }
  claim if latest.holds_at(now) and elapsed >= round_trip and 0s < left <= 2m {
    of(ends, latest, now, false) is :running(shown) and (shown - left).abs() <= 1s
  }
}
