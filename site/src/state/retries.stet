// What couldn't be saved stays in memory, where a reload would lose it. So it's tried again until
// there's room, and the browser asks before the page is left.
import router
import ./album
import ./hutch
import ./visits

const time_between_tries = 5s

pub live has_unsaved_work = hutch.has_failed or visits.has_failed or album.has_failed

task try_now_and_then {
  run while @has_unsaved_work

  loop {
    await sleep(time_between_tries)
    save_again()
  }
}

task try_on_leaving {
  run while @has_unsaved_work

  loop {
    await Window.wait_for(["blur", "pagehide", "visibilitychange"])
    save_again()
  }
}

// A stroke is saved as the page goes, but that's too late to ask if there turns out to be no room.
task ask_before_leaving {
  run while @has_unsaved_work or hutch.has_waiting_touches

  await router.ask_before_leaving("Your latest changes haven’t been saved. Leave anyway?")
}

// The herd goes first, in case there isn't room for everything.
fn save_again() {
  if hutch.has_failed { hutch.save_again() }
  if visits.has_failed { visits.save_again() }
  if album.has_failed { album.save_again() }
}
