// The page's countdowns follow the server's clock, since a device's may be wrong. They carry on by
// themselves if the network goes, which is likely enough during a changeover.
import ../../src/clock

var device_now = Clock.now()
var device_lag = 0s

pub live now = @device_now + @device_lag

task tick {
  loop {
    await sleep(1s)
    @device_now = Clock.now()
  }
}

pub fn keep_in_step() {
  loop {
    await compare_clocks()
    await sleep(1m)
  }
}

fn compare_clocks() {
  asked_at = Clock.now()
  server_now = await Server.clock.read() catch _ { return }
  @device_now = Clock.now()

  // A slow reply says little about when the server read its clock.
  round_trip = @device_now - asked_at
  if round_trip < 10s { @device_lag = server_now - (asked_at + round_trip / 2) }
}
