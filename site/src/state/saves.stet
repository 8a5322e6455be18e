// Where the game is saved. A browser that's killed can lose a minute of what's in `:local`, which
// would bring back cut hair, and Stet keeps `:unsent` safe from that.
import page { StorageArea }

// The game used to be saved in `:local`, so this first moves what's there. If there's no room to,
// the game goes on where it is, and the next page to open tries again.
pub fn area_for(key: Str) -> StorageArea {
  // The move overwrites nothing, and the old text goes only once the new one is in place.
  claim before Storage.set(area, written, text) {
    written == key
      and if area == :unsent {
        Storage.get(:unsent, key) returned none
          and any Storage.get(from, name) returned found {
            from == :local and name == key and found == text
          }
      } else {
        text is none and Storage.set(:unsent, key) returned true
      }
  }

  text = Storage.get(:local, key) else return :unsent
  if Storage.get(:unsent, key) is not none { return :unsent }
  if not Storage.set(:unsent, key, text) { return :local }
  _ = Storage.set(:local, key, none)
  :unsent
}
