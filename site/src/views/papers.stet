// Renaming an animal, and finding it a new home.
import icons { Icon }
import unicode
import widgets/dialog
import widgets/toasts
import ../rules/pig { Name, Pig }
import ../state/hutch

pub view Papers(pig: Pig) {
  var is_renaming = false

  <div class="row">
    <button class="ghost small" on.click={@is_renaming = true}>
      <Icon name={icons.pencil}/>"Rename"
    </button>
    <button class="ghost small" on.click={offer_new_home(pig)}>
      <Icon name={icons.house_heart}/>
      "Find a new home"
    </button>
  </div>
  if @is_renaming { <Rename pig={pig} on.close={@is_renaming = false}/> }
}

action offer_new_home(pig: Pig) {
  skip if running

  if not hutch.herd.can_rehome(pig.id) {
    reason = if hutch.herd.pigs.size == 1 {
      "is the last of the herd"
    } else {
      "is expecting a litter"
    }

    return toasts.show("{pig.name} {reason}, and has to stay.")
  }

  if await confirm_goodbye(pig) { hutch.rehome(pig.id) }
}

fn confirm_goodbye(pig: Pig) -> Bool {
  await dialog.confirm(
    "Find {pig.name} a new home?",
    detail: "{pig.name} will leave the herd for good. Any portraits stay in the album.",
    accept: "Say goodbye",
    is_destructive: true,
  )
}

view Rename(pig: Pig, on.close) {
  var typed: Text = pig.name
  live name = Name.of(unicode.trim(@typed))

  fn save() {
    hutch.rename(pig.id, @name else return)
    on.close()
  }

  <dialog.Dialog aria-label="Rename {pig.name}" on.close={on.close()}>
    <form on.submit={save()}>
      <label>
        "Name"
        <input autofocus value={edit @typed} aria-invalid={@name is none}/>
        <small>"From 1 to 20 letters."</small>
      </label>
      <footer>
        <button type="button" on.click={on.close()}>"Cancel"</button>
        <button class="primary" disabled={@name is none}>"Save"</button>
      </footer>
    </form>
  </dialog.Dialog>
}
