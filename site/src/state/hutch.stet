// The herd as it's saved in this browser, and which animal is out of the hutch.
import storage
import ../rules/herd { Herd }
import ../rules/pig { Pig }

live saved = storage.slot("herd", Herd())
var chosen_id = 0

pub live herd = @saved.value

// If the chosen animal has gone to a new home, another comes out.
pub live chosen: Pig? = @herd.pigs.get(@chosen_id) else @herd.pigs.values().first()

pub fn choose(id: Int) { @chosen_id = id }
