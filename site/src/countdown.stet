// Counts down to a moment on the server's clock, whatever this device's says.
import tab
import ../../src/waiting
import ./server_clock { Reading, device_time }
import ./time_left

pub helper countdown(ends: Moment, is_running: Bool) {
  var latest: Reading? = none
  var is_cut_off = false
  var now = device_time()
  pub live deadline = ends
  pub live left = time_left.of(ends, @latest, @now, @is_cut_off)

  // This wakes every second even with hours left, so as to notice when the device has slept.
  task tick {
    run while is_running and not Server.session_ended
    restart on @deadline, @latest, tab.visible

    loop {
      @now = device_time()
      if @is_cut_off or is_due() { ask_the_time() }
      rest = @deadline - (@latest?.time_at(@now) else @deadline)
      await sleep(rest - rest.round_up(1s) + 1s)
    }
  }

  // Clocks drift, so a reading is renewed more often as the end draws near.
  fn is_due() -> Bool {
    reading = @latest else return true
    rest = @deadline - reading.time_at(@now)
    not reading.holds_at(@now)
      or has_run_out()
      or @now.steady - reading.asked.steady >= max(rest.abs() / 2, 10s)
  }

  // Whether the count has reached an end that the server hasn't confirmed.
  fn has_run_out() -> Bool {
    @latest is some(reading) and reading.said < @deadline <= reading.time_at(@now)
  }

  action ask_the_time() {
    skip if running

    // The page may have missed a move that started the clock again.
    if has_run_out() { Server.refresh() }

    // A slow answer can't set the count to the second, so it gets a second try.
    var reading = @latest
    for _ in 0..2 {
      asked = device_time()
      said = await Server.waiting.server_time() catch _ {
        @is_cut_off = true
        return
      }

      round_trip = Clock.monotonic() - asked.steady
      reading = server_clock.read(reading, asked, said, round_trip)
      if round_trip <= 1s or said >= @deadline { break }
    }

    @latest = reading
    @is_cut_off = false
  }
}
