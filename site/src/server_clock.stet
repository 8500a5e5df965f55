// What a page knows of the server's clock, from having asked it the time.

// `wall` jumps when the device's clock is set, and `steady` may stand still while it sleeps.
pub data DeviceTime { wall: Moment, steady: MonotonicTime }

pub fn device_time() -> DeviceTime { DeviceTime { wall: Clock.now(), steady: Clock.monotonic() } }

pub data Reading {
  asked: DeviceTime,
  said: Moment,       // the server's answer
  at_asking: Moment,  // the latest that its clock can have shown as the question was sent
}

// The server read its clock at some point in the round trip. An earlier reading may have narrowed
// that down, so it's kept unless this answer contradicts it.
pub fn read(earlier: Reading?, asked: DeviceTime, said: Moment, round_trip: Duration) -> Reading {
  claim result.asked == asked and result.said == said
  claim result.at_asking == said or said - round_trip <= result.at_asking <= said

  guess = earlier?.time_at(asked) else said
  Reading { asked, said, at_asking: if said - round_trip <= guess <= said { guess } else { said } }
}

// Once the device's two clocks have parted, there's no telling how much time has passed. They're
// allowed a little, since some browsers blur them.
pub fn Reading.holds_at(self, now: DeviceTime) -> Bool {
  ((now.wall - @asked.wall) - (now.steady - @asked.steady)).abs() <= 250ms
}

// The server's time. If the reading no longer holds, this guesses that the device has slept.
pub fn Reading.time_at(self, now: DeviceTime) -> Moment {
  @at_asking + if @holds_at(now) { now.steady - @asked.steady } else { now.wall - @asked.wall }
}
