// The herd as it's saved in this browser, and each change that the page makes to it.
import storage
import ../rules/change { Change }
import ../rules/coat { Coat }
import ../rules/haircut { Haircut, Outcome }
import ../rules/herd { Herd }
import ../rules/pig { Name, Pig, Sex }
import ./saves
import ./touches

var area = saves.area_for("herd")
live saved = storage.slot("herd", Herd(), area: @area)

pub live herd = @saved.value
pub live is_unreadable = @saved.is_unreadable
pub live has_failed = @saved.has_failed

// A stroke is made again on the newest saved herd, which another tab may have changed.
pub fn save_touches() {
  stroke = touches.take_all() else return
  _ = save(:groom(stroke.pig.id, stroke.touches))
}

// Returns none if the animal has left the herd.
pub fn repeat_haircut(id: Int, cut: Haircut) -> Outcome? {
  before = try coat_of(id)
  _ = make(:repeat_haircut(id, cut))
  cut.outcome(before, try coat_of(id))
}

pub fn give_treat(id: Int) { _ = make(:give_treat(id)) }

// Returns the ids of any pups that were born.
pub fn rest() -> List<Int> { make(:rest) }

pub fn pair(mother_id: Int, father_id: Int) { _ = make(:pair(mother_id, father_id, fresh_luck())) }

// Returns the newcomer, or none if there was no room.
pub fn adopt(sex: Sex) -> Pig? {
  id = try make(:adopt(sex, fresh_luck())).first()
  @herd.pigs.get(id)
}

pub fn rename(id: Int, name: Name) { _ = make(:rename(id, name)) }

pub fn rehome(id: Int) { _ = make(:rehome(id)) }

pub fn save_again() { _ = save(:nothing) }

// The coat as the next change will find it, which is after any touches that are waiting.
fn coat_of(id: Int) -> Coat? {
  save_touches()
  @herd.pigs.get(id)?.coat
}

fn fresh_luck() -> u32 { u32(Random.below(1 << 32)) }

// Any touches that are waiting came first, so they're saved first.
fn make(change: Change) -> List<Int> {
  save_touches()
  save(change)
}

// The only function that may write the herd, as app.stet claims.
fn save(change: Change) -> List<Int> { @saved.change(it => change.make(edit it)) }
