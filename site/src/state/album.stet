// The portraits that have been taken, which are saved in this browser.
import storage
import ../drawing/portrait { Portrait }
import ../rules/styles { Style }
import ./portraits { Album }
import ./saves

var area = saves.area_for("album")
live saved = storage.slot("album", Album(), area: @area)

pub live entries = @saved.value.entries
pub live is_unreadable = @saved.is_unreadable
pub live has_failed = @saved.has_failed
pub live is_full = @entries.size >= portraits.capacity

pub fn has_style(style: Style) -> Bool { @entries.any(entry => entry.portrait.styles.has(style)) }

pub fn add(portrait: Portrait) { @saved.change(it => it.add(portrait)) }

pub fn remove(id: Int) { @saved.change(it => it.remove(id)) }

pub fn save_again() {
  @saved.change(_ => {})
}
