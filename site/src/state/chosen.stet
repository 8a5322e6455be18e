// Which animal is out of the hutch. A reload forgets that, unless the page's address names it.
import router
import ../rules/pig { Pig }
import ./hutch
import ./touches

var chosen_id = id_in_address() else 0

// It's shown with the stroke so far. If it has gone to a new home, another comes out.
pub live pig: Pig? =
  touches.groomed else hutch.herd.pigs.get(@chosen_id) else hutch.herd.pigs.values().first()

pub fn bring_out(id: Int) {
  hutch.save_touches()
  @chosen_id = id
  if id_in_address() is some(named) and named != id { router.replace("/") }
}

// A reload brings out this animal, until another is chosen.
pub fn name_in_address(id: Int) { router.replace("/?animal={id}") }

fn id_in_address() -> Int? { (try router.query("animal")).to_int() }
