// The page's countdowns follow the server's clock, since a device's may be wrong. They carry on by
// themselves if the network goes, which is likely enough during a changeover.
import ../../src/clock

// The server's time, and what the device's two clocks said at that moment.
type Reading { server: Moment, wall: Moment, steady: MonotonicTime }

fn Reading.new(server: Moment) -> Reading {
  Reading { server, wall: Clock.now(), steady: Clock.monotonic() }
}

// The wall clock can be set back, and the steady one may stop while the device sleeps. Going by the
// one that has moved further keeps either from giving the team time that it doesn't have.
fn Reading.age(self) -> Duration { max(Clock.now() - @wall, Clock.monotonic() - @steady) }

fn Reading.time_now(self) -> Moment { @server + @age() }

// The device's time stands in until the server has answered.
var latest = Reading(Clock.now())
var last_tick = Clock.now()

pub live now = @last_tick

task tick {
  loop {
    await sleep(1s)
    @last_tick = @latest.time_now()
  }
}

pub fn keep_in_step() {
  loop {
    is_answered = await compare_clocks()
    await sleep(if is_answered { 1m } else { 5s })
  }
}

// Returns false if the server didn't answer.
fn compare_clocks() -> Bool {
  asked = Reading(@latest.time_now())
  server_now = await Server.clock.read() catch _ { return false }

  // The server read its clock at some point in the round trip, so a slow reply corrects less.
  @last_tick = max(server_now, min(@latest.time_now(), server_now + asked.age()))
  @latest = Reading(@last_tick)
  true
}
