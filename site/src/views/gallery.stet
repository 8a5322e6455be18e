// The album's wall of portraits.
import ../state/album
import ./print { Print }
import ./words

pub view Gallery() {
  <section class="panel" aria-label="Album">
    <hgroup>
      <h2>"Album"</h2>
      <p id="album-size">"{album.entries.size} of {album.capacity} portraits"</p>
    </hgroup>
    if album.entries.is_empty() {
      <p class="muted">"A portrait keeps a hairstyle long after it has grown out. Take the first one above."</p>
    }
    <ul class="wall">
      for index, entry in album.entries {
        <li>
          <div class="photo">
            <Print shown={entry.portrait} delay={40ms * index}/>
            <strong>{entry.portrait.name}</strong>
            <small>{words.hairstyle(entry.portrait.styles)}</small>
          </div>
        </li>
      }
    </ul>
  </section>
}
