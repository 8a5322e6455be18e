// One portrait, large, to download, to take out of the album, or to repeat its haircut.
import browser
import icons { Icon }
import widgets/dialog
import widgets/toasts
import ../drawing/camera
import ../drawing/canvas
import ../drawing/portrait { Portrait }
import ../drawing/shapes { Pen, at }
import ../rules/haircut { Haircut }
import ../rules/pig { Pig }
import ../state/album
import ../state/chosen
import ../state/hutch
import ../state/portraits { Entry }
import ./print { Print }
import ./words

const margin = 30.0
const card_size = at(camera.width + 2.0 * margin, camera.height + 150.0)

pub view Enlargement(entry: Entry, on.close, on.haircut) {
  live shown = entry.portrait

  action offer_haircut(pig: Pig, cut: Haircut) {
    skip if running

    if not await confirm_haircut(pig) { return }
    outcome =
      hutch.repeat_haircut(pig.id, cut) else return toasts.show("{pig.name} has left the herd.")
    chosen.name_in_address(pig.id)
    kind: toasts.Kind = if outcome.is_match() { :success } else { :warning }
    toasts.show(words.haircut_news(pig.name, outcome), kind: kind, duration: 10s)
    await on.haircut()
  }

  <dialog.Dialog class="enlargement" aria-label="Portrait of {@shown.name}" on.close={on.close()}>
    <Print shown={@shown}/>
    <div class="row">
      <hgroup><h2>{@shown.name}</h2><p>{words.hairstyle(@shown.styles)}</p></hgroup>
      if chosen.pig is some(pig) {
        <button
          class="haircut"
          disabled={pig.is_away}
          on.click={offer_haircut(pig, Haircut(@shown.coat))}
        >
          <Icon name={icons.scissors}/>"Give {pig.name} this haircut"
        </button>
      }
      <button class="ghost end" on.click={ask_to_remove(entry.id)}>"Remove"</button>
      <button disabled={download.running} on.click={download(@shown)}>
        <Icon name={icons.download}/>"Download"
      </button>
      <button class="primary" autofocus on.click={on.close()}>"Close"</button>
    </div>
    if chosen.pig is some(pig) and pig.is_away {
      <p class="muted hiding">"{pig.name} is hiding until after the next visit."</p>
    }
  </dialog.Dialog>
}

fn confirm_haircut(pig: Pig) -> Bool {
  await dialog.confirm(
    "Give {pig.name} this haircut?",
    detail: "It costs as much patience as trimming by hand, and cut hair returns only by growing.",
    accept: "Cut it",
    is_destructive: true,
  )
}

action ask_to_remove(id: Int) {
  skip if running

  if await dialog.confirm(
    "Remove this portrait for good?",
    accept: "Remove it",
    is_destructive: true,
  ) {
    album.remove(id)
  }
}

action download(shown: Portrait) {
  skip if running

  card = document.create_element("canvas")
  card.width = 2.0 * card_size.x
  card.height = 2.0 * card_size.y
  canvas.repaint(card, pen => paint_card(pen, shown), size: card_size)
  if await card.blob("image/png") is some(picture) {
    Files.download(File([picture], "{shown.name}.png", type: "image/png"))
  } else {
    toasts.show("This browser couldn’t make the picture.", kind: :error)
  }
}

// The portrait on a white mount, with its caption.
fn paint_card(pen: Pen, shown: Portrait) {
  pen.fill_style = "#fffcf6"
  pen.fill_rect(0, 0, card_size.x, card_size.y)
  pen.text_align = :center
  pen.fill_style = "#2b2118"
  pen.font = "600 42px Georgia, serif"
  pen.fill_text(shown.name, card_size.x / 2.0, card_size.y - 66.0, max_width: camera.width)
  pen.fill_style = "#b9531a"
  pen.font = "italic 26px Georgia, serif"
  pen.fill_text(
    words.hairstyle(shown.styles),
    card_size.x / 2.0,
    card_size.y - 28.0,
    max_width: camera.width,
  )

  pen.translate(margin, margin)
  pen.begin_path()
  pen.rect(0, 0, camera.width, camera.height)
  pen.clip()
  shown.paint(pen)
}
