// Work that's only in memory, where a reload would lose it: a stroke that's still going on, and
// whatever couldn't be saved. A failed save is tried again until there's room. As the page is left,
// both are saved, and the browser asks first.
import router
import ./album
import ./hutch
import ./touches
import ./visits

const time_between_tries = 5s

pub live has_failed = hutch.has_failed or visits.has_failed or album.has_failed

task try_now_and_then {
  run while @has_failed

  loop {
    await sleep(time_between_tries)
    save_again()
  }
}

task save_on_leaving {
  loop {
    await Window.wait_for(["blur", "pagehide", "visibilitychange"])
    hutch.save_touches()
    save_again()
  }
}

// A stroke is saved as the page goes, but that's too late to ask if there turns out to be no room.
task ask_before_leaving {
  run while @has_failed or touches.are_waiting

  await router.ask_before_leaving("Your latest changes haven’t been saved. Leave anyway?")
}

// The herd goes first, in case there isn't room for everything.
fn save_again() {
  if hutch.has_failed { hutch.save_again() }
  if visits.has_failed { visits.save_again() }
  if album.has_failed { album.save_again() }
}
