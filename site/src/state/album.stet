// The portraits that have been taken, which are saved in this browser.
import json { Json }
import storage
import ../drawing/portrait { Portrait }
import ../rules/styles { Style }

// A browser gives a site about 5 MB, and this many portraits take about a quarter of it.
pub const capacity = 48

pub data Entry { key id: Int, portrait: Portrait }

// The newest entry is first.
data Album { entries: List<Entry> = [], next_id: Int = 0 }
Album is Json

live saved = storage.slot("album", Album {})

pub live entries = @saved.value.entries
pub live is_full = @entries.size >= capacity

pub fn has_style(style: Style) -> Bool { @entries.any(entry => entry.portrait.styles.has(style)) }

pub fn add(portrait: Portrait) {
  @saved.change(album => {
    if album.entries.size >= capacity { return }
    album.entries.insert(0, Entry { id: album.next_id, portrait })
    album.next_id += 1
  })
}

pub fn remove(id: Int) {
  @saved.change(album => album.entries.retain(entry => entry.id != id))
}
