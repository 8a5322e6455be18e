import icons { Icon }
import widgets/dialog
import widgets/tabs
import widgets/toasts
import ./state/album
import ./state/hutch
import ./state/visits
import ./views/nursery { Nursery }
import ./views/salon { Salon }
import ./views/studio { Studio }
import ./views/visit { Signatures, VisitReport }

// No animal leaves the herd, and no portrait the album, unless the player has said yes.
claim before hutch.rehome(_) { dialog.confirm returned true }
claim before album.remove(_) { dialog.confirm returned true }

table Room | label: Str {
  salon    | "Salon"
  nursery  | "Nursery"
  studio | "Studio"
}

var room = Room.salon

view Page() {
  <div class="app light">
    <header class="masthead">
      <h1>"A Guinea Pig’s " <em>"Cowlicks"</em></h1>
      <tabs.Tabs id="rooms" aria-label="Rooms" items={Room.all} selected={@room} on.select={@room = value}>
        view label(item) { {item.label} }
      </tabs.Tabs>
      <div class="row end">
        <Signatures/>
        <button class="primary" on.click={visits.open_door()}>
          <Icon name={icons.door_open}/>
          "Next visit"
        </button>
      </div>
    </header>
    <main>
      <tabs.Panel id="rooms">
        match @room {
          :salon => <Salon/>
          :nursery => <Nursery/>
          :studio => <Studio/>
        }
      </tabs.Panel>
    </main>
    if visits.report is some(report) { <VisitReport report={report}/> }
    <dialog.ConfirmDialog/>
    <toasts.ToastList/>
  </div>
}
