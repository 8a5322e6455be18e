import icons { Icon }
import widgets/dialog
import widgets/shortcuts
import widgets/tabs
import widgets/toasts
import widgets/tooltips
import ./rules/change { Change }
import ./rules/haircut { Haircut }
import ./rules/herd { Herd }
import ./state/album
import ./state/hand
import ./state/hutch
import ./state/portraits { Album }
import ./state/saves
import ./state/second_presses
import ./state/unsaved
import ./state/visits
import ./views/enlargement
import ./views/help { Help }
import ./views/nursery { Nursery }
import ./views/papers
import ./views/salon { Salon }
import ./views/stud_book { StudBook }
import ./views/studio { Studio }
import ./views/toolbar
import ./views/visit { Signatures, VisitReport }

// Nothing else writes to the browser's storage, and a new herd is only made when none is saved. So
// the page can't put back an earlier herd, or start one afresh. `area_for` only moves a save.
claim never uses Storage.set except [
  hutch.save,
  visits.see_off,
  visits.save_again,
  album.add,
  album.remove,
  album.save_again,
  saves.area_for,
]

claim never uses Herd.new except [hutch.saved]

// No animal leaves the herd unless the player was asked about that one, and said yes.
claim never uses Herd.rehome except [Change.make]

claim before hutch.save(change) {
  if change is :rehome(id) {
    dialog.confirm returned true and any papers.confirm_goodbye(pig) returned true { pig.id == id }
  }
}

// No haircut is repeated unless the player was asked about that animal, and said yes.
claim never uses Haircut.repeat except [Change.make]

claim before hutch.save(change) {
  if change is :repeat_haircut(id, _) {
    dialog.confirm returned true
      and any enlargement.confirm_haircut(pig) returned true { pig.id == id }
  }
}

// Time passes for the herd only at a visit.
claim never uses Herd.rest except [Change.make]

claim before hutch.save(change) {
  if change is :rest { visits.see_off called }
}

claim never uses visits.see_off except [visits.open_door]

// No portrait leaves the album unless the player has said yes, and the album is never started
// afresh.
claim before Album.remove(_, _) { dialog.confirm returned true }
claim never uses Album.new except [album.saved]

// Only a sitting and the Remove button change the album, so a haircut can't.
claim never uses Album.add except [studio.Sitting]
claim never uses Album.remove except [enlargement.ask_to_remove]

table Room  | label: Str {
  salon     | "Salon"
  nursery   | "Nursery"
  studio    | "Studio"
  stud_book | "Stud book"
}

var room = Room.salon

fn look_up(id: Int) {
  @room = :stud_book
  stud_book.open_entry(id)
}

// The album may have been a long way down the page.
fn show_table() {
  @room = :salon
  Window.scroll("html", 0, 0)
  Window.focus("stage")
}

view Page() {
  var listener = shortcuts.Listener()
  var shows_help = false

  fn hear(event: KeyEvent) {
    if @room == :salon and @listener.press(event, toolbar.commands) is some(tool) {
      hand.pick_up(tool)
    }
  }

  <div class="app light" on.mount={second_presses.listen()} on.keydown={hear(event)}>
    <header class="masthead">
      <h1>"A Guinea Pig’s " <em>"Cowlicks"</em></h1>
      <tabs.Tabs
        id="rooms"
        aria-label="Rooms"
        items={Room.all}
        selected={@room}
        on.select={@room = value}
      >
        view label(item) { {item.label} }
      </tabs.Tabs>
      <div class="row end">
        <Signatures/>
        <button
          class="ghost icon"
          aria-label="How to play"
          data-tip="How to play"
          on.click={@shows_help = true}
        >
          <Icon name={icons.circle_question_mark}/>
        </button>
        <button class="primary" on.click={visits.open_door()}>
          <Icon name={icons.door_open}/>
          "Next visit"
        </button>
      </div>
    </header>
    <main>
      if hutch.is_unreadable { <Unreadable what="herd"/> }
      if visits.is_unreadable { <Unreadable what="guest book"/> }
      if album.is_unreadable { <Unreadable what="album"/> }
      <tabs.Panel id="rooms">
        match @room {
          :salon => <Salon on.look_up={look_up(value)}/>
          :nursery => <Nursery/>
          :studio => <Studio on.haircut={show_table()}/>
          :stud_book => <StudBook/>
        }
      </tabs.Panel>
    </main>
    if unsaved.has_failed {
      <p class="unsaved" id="unsaved">
        "Not saved: storage is full, or another tab has saved since."
      </p>
    }
    if visits.report is some(report) { <VisitReport report={report}/> }
    if @shows_help { <Help on.close={@shows_help = false}/> }
    <dialog.ConfirmDialog/>
    <toasts.ToastList/>
    <tooltips.Tooltips/>
  </div>
}

view Unreadable(what: Str) {
  <p class="alert warning">"Your saved {what} couldn’t be read, so this is a new one."</p>
}
