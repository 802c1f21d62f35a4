// The time by the server's clock. A device's own may be minutes out, and would then show a window
// as open when the server knows that it's shut.
import tab
import ../../share/wording
import ../../src/server_time

const beat = 5s

// The server's time, to the second.
pub var now = Clock.now()

// What to add to the device's time to get the server's.
var correction = 0s
var is_corrected = false

// When the server was last heard from, by both kinds of clock. At first that's when it sent the
// page.
var heard_at = Clock.now()
var heard_monotonic = Clock.monotonic()

// When the server last answered, if it has missed more than two beats since.
pub live silent_since: Moment? = if @now - @heard_at > beat * 3 { @heard_at } else { none }

// Whether the screen can be trusted to show the present.
pub live is_live = @is_corrected and @silent_since is none

// The server read its clock at some point in the round trip, so its time is now within that much of
// the reading. An estimate that's already in that range is left alone, and so doesn't jitter.
fn corrected(estimate: Moment, reading: Moment, round_trip: Duration) -> Moment {
  max(reading, min(estimate, reading + round_trip))
}

fn ask_server() {
  asked = Clock.monotonic()
  reading = await Server.server_time.now() catch _ { return }  // `silent_since` tells the person.
  device_time = Clock.now()
  @now = corrected(device_time + @correction, reading, Clock.monotonic() - asked)
  @correction = @now - device_time
  @is_corrected = true
  @heard_at = @now
  @heard_monotonic = Clock.monotonic()
}

// A device's own clock can be set back, and its monotonic one may stop while it sleeps. So this
// goes by whichever has counted more.
pub fn estimated_time() -> Moment {
  max(Clock.now() + @correction, @heard_at + (Clock.monotonic() - @heard_monotonic))
}

// Shows the time, and keeps it for the other views.
pub view MissionClock() {
  task tick {
    run while tab.visible

    loop {
      @now = estimated_time()
      await sleep(@now.round_down(1s) + 1s - @now)
    }
  }

  // A connection can die with no sign, so the answers are asked for again as well.
  task listen {
    run while tab.visible

    loop {
      await ask_server()
      await sleep(beat)
      Server.refresh()
    }
  }

  <time class="mission-clock number">{wording.to_the_second(@now)} <small>" UTC"</small></time>
}

pub view ConnectionWarning() {
  if @silent_since is some(at) {
    <p class="alert danger not-live" role="alert">
      "This screen isn't live. It last heard from the server at {wording.to_the_second(at)}, and an answer may have changed since."
    </p>
  }
}

expect corrected(Moment.epoch() + 1s, Moment.epoch(), 2s) == Moment.epoch() + 1s
expect corrected(Moment.epoch() + 1h, Moment.epoch(), 2s) == Moment.epoch() + 2s
expect corrected(Moment.epoch() - 1h, Moment.epoch(), 2s) == Moment.epoch()
