// The album's wall of portraits.
import ../state/album
import ../state/portraits
import ./enlargement { Enlargement }
import ./print { Print }
import ./words

pub view Gallery(on.haircut) {
  var enlarged_id: Int? = none

  <section class="panel" aria-label="Album">
    <hgroup>
      <h2>"Album"</h2>
      <p id="album-size">"{album.entries.size} of {portraits.capacity} portraits"</p>
    </hgroup>
    if album.entries.is_empty() {
      <p class="muted">
        "A portrait keeps a hairstyle long after it has grown out. Take the first one above."
      </p>
    }
    <ul class="wall">
      for index, entry in album.entries {
        <li>
          <button class="plain photo" on.click={@enlarged_id = entry.id}>
            <Print shown={entry.portrait} delay={40ms * index}/>
            <strong>{entry.portrait.name}</strong>
            <small>{words.hairstyle(entry.portrait.styles)}</small>
          </button>
        </li>
      }
    </ul>
  </section>
  if album.entries.first_where(it => it.id == @enlarged_id) is some(entry) {
    <Enlargement entry={entry} on.close={@enlarged_id = none} on.haircut={on.haircut()}/>
  }
}
