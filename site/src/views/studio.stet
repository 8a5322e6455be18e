// Where an animal sits for its portrait.
import icons { Icon }
import widgets/toasts
import ../drawing/backdrops { Backdrop }
import ../drawing/camera { Pose }
import ../drawing/portrait { Portrait }
import ../rules/pig { Pig }
import ../rules/styles { Style }
import ../state/album
import ../state/bench
import ../state/hand
import ./gallery { Gallery }
import ./poses { PoseButtons }
import ./print { Print }
import ./roster { Roster }
import ./words

var backdrop = Backdrop.curtain

pub view Studio(on.haircut) {
  <div class="workspace studio">
    <Roster/>
    <div class="middle">
      if bench.pig is some(pig) { <Sitting pig={pig}/> }
      <Gallery on.haircut={on.haircut()}/>
    </div>
    <StyleBook/>
  </div>
}

view Sitting(pig: Pig) {
  live shot = Portrait(pig, bench.pose, @backdrop)
  live is_taken = album.entries.any(entry => entry.portrait == @shot)

  fn take_portrait() {
    fresh = @shot.styles.filter(style => not album.has_style(style))
    album.add(@shot)
    news = if fresh.is_empty() { "" } else { " New in the style book: {words.hairstyle(fresh)}." }
    toasts.show("{pig.name}’s portrait is in the album.{news}", kind: :success)
  }

  <section class="sitting" aria-label="Portrait sitting">
    if pig.is_away {
      <p class="empty">
        "{pig.name} is hiding, and won’t sit for a portrait until after the next visit."
      </p>
    } else {
      <div class="viewfinder" class.flash={@is_taken}>
        <Print shown={@shot}/>
        <PoseButtons pose={bench.pose} on.choose={hand.turn_table(value)}/>
      </div>
      <div class="controls">
        <Backdrops/>
        <PoseSliders pose={bench.pose}/>
        <button class="primary" disabled={@is_taken or album.is_full} on.click={take_portrait()}>
          <Icon name={icons.camera}/>
          if @is_taken {
            "In the album"
          } else if album.is_full {
            "The album is full"
          } else {
            "Take portrait"
          }
        </button>
      </div>
    }
  </section>
}

view Backdrops() {
  <div class="row" role="group" aria-label="Backdrop">
    for choice in Backdrop.all {
      <button
        class="plain swatch"
        data-tip={choice.label}
        aria-label={choice.label}
        aria-pressed={choice == @backdrop}
        style.background-color={choice.swatch}
        on.click={@backdrop = choice}
      ></button>
    }
  </div>
}

view PoseSliders(pose: Pose) {
  <label>
    "Turn"
    <input
      type="range"
      min="-180"
      max="180"
      value={pose.turn}
      on.input={hand.turn_table(Pose { ..pose, turn: value })}
    />
  </label>
  <label>
    "Tilt"
    <input
      type="range"
      min="5"
      max="90"
      value={pose.tilt}
      on.input={hand.turn_table(Pose { ..pose, tilt: value })}
    />
  </label>
}

view StyleBook() {
  <aside class="panel" aria-label="Style book">
    <hgroup>
      <h2>"Style book"</h2>
      <p id="collected">"{Style.all.count(album.has_style)} of {Style.all.size} in the album"</p>
    </hgroup>
    <ul class="styles">
      for style in Style.all {
        is_collected = album.has_style(style)
        <li class.collected={is_collected}>
          <span role="img" aria-label={if is_collected { "In the album" } else { "Not yet" }}>
            <Icon name={if is_collected { icons.circle_check } else { icons.circle_dashed }}/>
          </span>
          <div><strong>{style.title}</strong><small>{style.recipe}</small></div>
        </li>
      }
    </ul>
  </aside>
}
