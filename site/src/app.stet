import icons { Icon }
import widgets/dialog
import widgets/shortcuts
import widgets/tabs
import widgets/toasts
import widgets/tooltips
import ./rules/herd { Herd }
import ./state/album
import ./state/bench
import ./state/hutch
import ./state/visits
import ./views/help { Help }
import ./views/nursery { Nursery }
import ./views/salon { Salon }
import ./views/studio { Studio }
import ./views/toolbar
import ./views/visit { Signatures, VisitReport }

// No animal leaves the herd, and no portrait the album, unless the player has said yes.
claim before hutch.rehome(_) { dialog.confirm returned true }
claim before album.remove(_) { dialog.confirm returned true }

// Time passes for the herd only at a visit.
claim never uses Herd.rest except [visits.open_door]

table Room | label: Str {
  salon    | "Salon"
  nursery  | "Nursery"
  studio   | "Studio"
}

var room = Room.salon

view Page() {
  var listener = shortcuts.Listener()
  var shows_help = false

  fn hear(event: KeyEvent) {
    if @room == :salon and @listener.press(event, toolbar.commands) is some(tool) {
      bench.pick_up(tool)
    }
  }

  <div class="app light" on.keydown={hear(event)}>
    <header class="masthead">
      <h1>"A Guinea Pig’s " <em>"Cowlicks"</em></h1>
      <tabs.Tabs
        id="rooms"
        aria-label="Rooms"
        items={Room.all}
        selected={@room}
        on.select={@room = value}
      >
        view label(item) { {item.label} }
      </tabs.Tabs>
      <div class="row end">
        <Signatures/>
        <button
          class="ghost icon"
          aria-label="How to play"
          data-tip="How to play"
          on.click={@shows_help = true}
        >
          <Icon name={icons.circle_question_mark}/>
        </button>
        <button class="primary" on.click={visits.open_door()}>
          <Icon name={icons.door_open}/>
          "Next visit"
        </button>
      </div>
    </header>
    <main>
      if hutch.is_unreadable {
        <p class="alert warning">"Your saved herd couldn’t be read, so this is a new one."</p>
      }
      <tabs.Panel id="rooms">
        match @room {
          :salon => <Salon/>
          :nursery => <Nursery/>
          :studio => <Studio/>
        }
      </tabs.Panel>
    </main>
    if visits.report is some(report) { <VisitReport report={report}/> }
    if @shows_help { <Help on.close={@shows_help = false}/> }
    <dialog.ConfirmDialog/>
    <toasts.ToastList/>
    <tooltips.Tooltips/>
  </div>
}
