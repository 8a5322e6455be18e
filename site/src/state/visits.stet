// Visits, which are what makes time pass.
import storage
import ../rules/guestbook { Guestbook, Visitor }
import ../rules/pig { Pig }
import ./hand
import ./hutch
import ./saves

// What happened at the last visit. The star is as the visitor saw it, before its hair grew.
pub data Report { visitor: Visitor, star: Pig?, pups: List<Pig>, has_filled_book: Bool }

var area = saves.area_for("guestbook")
live saved = storage.slot("guestbook", Guestbook(), area: @area)

pub live book = @saved.value
pub live is_unreadable = @saved.is_unreadable
pub live has_failed = @saved.has_failed
pub live star = guestbook.star_for(@book.expected, hutch.herd)
pub var report: Report? = none

pub fn open_door() {
  if @report is not none { return }
  hand.end()
  (visitor, seen, was_full) = (@book.expected, @star, @book.is_full())
  see_off(seen is not none)
  pups = hutch.rest().filter_map(id => hutch.herd.pigs.get(id))
  @report = Report { visitor, star: seen, pups, has_filled_book: @book.is_full() and not was_full }
}

fn see_off(is_delighted: Bool) { @saved.change(it => it.see_off(is_delighted)) }

pub fn close_report() { @report = none }

pub fn save_again() {
  @saved.change(_ => {})
}
