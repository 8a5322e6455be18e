// The album as a value. Its fields can't be written from outside, so its claims cover the page.
import json { Json }
import ../drawing/portrait { Portrait }

// A browser gives a site about 5 MB, and this many portraits take about a quarter of it.
pub const capacity = 48

pub data Entry { key id: Int, portrait: Portrait }

// The newest entry is first.
pub type Album { pub readonly entries: List<Entry> = [], next_id: Int = 0 }
  claim @entries.size <= capacity
  // No two portraits share an id, so a yes to removing one can't remove another.
  claim every entry in @entries { entry.id < @next_id }
  // allow(slow-guard): an album that's over its capacity has been refused by now.
  claim every later in 0..@entries.size {
    every earlier in 0..later { @entries[earlier].id != @entries[later].id }
  }
  claim every method except [remove] {
    every entry in old @entries { @entries.has(entry) }
  }

pub Album is Json

pub fn Album.new() -> Album { Album {} }

// Does nothing if the album is full.
pub fn Album.add(edit self, portrait: Portrait) {
  // The claim has its own number, so that a slip in `capacity` fails it.
  claim if old @entries.size < 48 {
    @entries == [Entry { id: old @next_id, portrait }] + old @entries
  } else {
    @entries == old @entries
  }

  if @entries.size >= capacity { return }
  @entries.insert(0, Entry { id: @next_id, portrait })
  @next_id += 1
}

pub fn Album.remove(edit self, id: Int) {
  claim every entry in old @entries { @entries.has(entry) == (entry.id != id) }

  @entries.retain(entry => entry.id != id)
}
