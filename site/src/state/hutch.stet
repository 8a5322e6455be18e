// The herd as it's saved in this browser, and which animal is out of the hutch.
import router
import storage
import ../rules/change { Change }
import ../rules/haircut { Haircut, Outcome }
import ../rules/herd { Herd }
import ../rules/pig { Name, Pig, Sex }
import ../rules/touch { Touch }
import ./saves

// Saving at every move of a tool would be slow, so touches wait here, with the animal as they've
// left it. They're then done again to the newest saved herd, which another tab may have changed.
data Unsaved { pig: Pig, touches: List<Touch> = [] }

var area = saves.area_for("herd")
live saved = storage.slot("herd", Herd(), area: @area)
var chosen_id = id_in_address() else 0
var unsaved: Unsaved? = none

pub live herd = @saved.value
pub live is_unreadable = @saved.is_unreadable
pub live has_failed = @saved.has_failed
pub live has_waiting_touches = @unsaved is not none

// If the chosen animal has gone to a new home, another comes out.
pub live chosen: Pig? =
  @unsaved?.pig else @herd.pigs.get(@chosen_id) else @herd.pigs.values().first()

pub fn choose(id: Int) {
  save_touches()
  @chosen_id = id
  if id_in_address() is some(named) and named != id { router.replace("/") }
}

// A repeated haircut puts its animal in the address, so that a reload still shows the result.
fn id_in_address() -> Int? { (try router.query("animal")).to_int() }

pub fn groom(touch: Touch) {
  if @unsaved is none { @unsaved = Unsaved { pig: @chosen else return } }
  if edit @unsaved is some(work) {
    work.pig.groom(touch)
    work.touches.push(touch)
  }
}

pub fn save_touches() {
  work = @unsaved.take() else return
  _ = save(:groom(work.pig.id, work.touches))
}

// Leaving in the middle of a stroke doesn't undo it.
task save_on_leaving {
  loop {
    await Window.wait_for(["blur", "pagehide", "visibilitychange"])
    save_touches()
  }
}

// Returns none if the animal has left the herd.
pub fn repeat_haircut(id: Int, cut: Haircut) -> Outcome? {
  save_touches()
  before = copy try @herd.pigs.get(id)?.coat
  _ = save(:repeat_haircut(id, cut))
  router.replace("/?animal={id}")
  cut.outcome(before, try @herd.pigs.get(id)?.coat)
}

pub fn give_treat(id: Int) { _ = make(:give_treat(id)) }

// Returns the ids of any pups that were born.
pub fn rest() -> List<Int> { make(:rest) }

pub fn pair(mother_id: Int, father_id: Int) { _ = make(:pair(mother_id, father_id, fresh_luck())) }

// Returns the newcomer, or none if there was no room.
pub fn adopt(sex: Sex) -> Pig? {
  id = try make(:adopt(sex, fresh_luck())).first()
  @herd.pigs.get(id)
}

pub fn rename(id: Int, name: Name) { _ = make(:rename(id, name)) }

pub fn rehome(id: Int) { _ = make(:rehome(id)) }

pub fn save_again() { _ = save(:nothing) }

fn fresh_luck() -> u32 { u32(Random.below(1 << 32)) }

// Any touches that are waiting came first, so they're saved first.
fn make(change: Change) -> List<Int> {
  save_touches()
  save(change)
}

// The only function that may write the herd, as app.stet claims.
fn save(change: Change) -> List<Int> { @saved.change(it => change.make(edit it)) }
