// How the page speaks of animals and tools.
import ../rules/body
import ../rules/genes { Whorl }
import ../rules/haircut { Outcome }
import ../rules/herd { Herd }
import ../rules/pig { Pig }
import ../rules/studbook { Parents }
import ../rules/styles { Style }
import ../rules/touch { Tool }

pub table noun_for(tool: Tool) -> Str {
  :comb     => "the comb"
  :scissors => "the scissors"
  :ribbon   => "the ribbon"
  :fingers  => "your fingers"
}

pub fn hairstyle(worn: [Style]) -> Text {
  named = worn.filter(style => not worn.any(grander => implies(grander, style)))
  if named.is_empty() { "Au naturel" } else { named.map(style => style.title).join(" · ") }
}

// A style that another one takes for granted isn't named beside it.
table implies(grander: Style, plainer: Style) -> Bool {
  :accident                               | :permanent_mohawk => true
  :accident or :punk or :permanent_mohawk | :mohawk           => true
  _                                       | _                 => false
}

expect hairstyle([:accident, :permanent_mohawk, :mohawk, :haystack])
  == "Magnificent accident · Haystack"

// Any patience at all shows as at least a point.
pub fn points(patience: Int) -> Int { patience.ceil_div(100) }

pub table Mood | label: Str {
  purring      | "Purring"
  settled      | "Putting up with it"
  fidgeting    | "Fidgeting"
  chattering   | "Teeth chattering!"
  gone         | "Gone to hide"
}

pub fn mood_of(pig: Pig) -> Mood {
  if pig.is_away { return :gone }
  match pig.patience * 100 / pig.full_patience() {
    0..=14 => :chattering
    15..=39 => :fidgeting
    40..=74 => :settled
    else => :purring
  }
}

pub fn introduction(pig: Pig, herd: Herd) -> Text {
  kind = if pig.is_adult() { pig.sex.name } else { "{pig.sex.name} pup" }
  born = match herd.book.parents_of(pig.id) {
    some(parents) => ", born to {couple(parents, herd)}"
    none => ""
  }

  "A {kind} with {pig.genes.whorls.size.with_noun("whorl", "whorls")}{born}"
}

// An animal's place in the order of arrival, which tells namesakes apart in the stud book.
pub fn number(id: Int) -> Int { id + 1 }

pub fn mention(id: Int, herd: Herd) -> Text {
  "{herd.name_of(id)} (no. {number(id)}{if herd.pigs.has(id) { "" } else { ", has left" }})"
}

pub fn couple(parents: Parents, herd: Herd) -> Text {
  "{herd.name_of(parents.mother)} and {herd.name_of(parents.father)}"
}

// Its number is the one beside it on a map.
pub fn whorl(index: Int, it: Whorl) -> Text {
  "Whorl {index + 1}: {it.spin.label}, on the {body.region_at(F64(it.around)).name}"
}

// What it remembers about a tool, if anything.
pub fn grudge(pig: Pig, tool: Tool) -> Text? {
  times = pig.memories.count(memory => memory.tool == tool)
  if times == 0 { return none }
  how_often = if times == 1 { "once" } else { "{times} times" }
  feeling = if pig.is_wary_of(tool) {
    "That tool costs 50% more patience for now."
  } else {
    "Forgiven, but not forgotten."
  }

  "Walked away from {noun_for(tool)} {how_often}. {feeling}"
}

pub fn haircut_news(name: Str, outcome: Outcome) -> Text {
  changed = if outcome.changed == 0 { "No lock was" } else { locks(outcome.changed, "was", "were") }
  if outcome.is_match() {
    return "{changed} changed. The haircut matches the portrait."
  }

  var reasons = List<Text>()
  if outcome.too_short > 0 {
    reasons.push("{locks(outcome.too_short, "is", "are")} too short")
  }

  if outcome.braided > 0 {
    reasons.push("{locks(outcome.braided, "is", "are")} braided")
  }

  if outcome.uncut > 0 { reasons.push("{name} walked away") }
  "{changed} changed. The haircut doesn’t match the portrait: {reasons.join(", and ")}."
}

expect haircut_news("Pip", Outcome { changed: 1, too_short: 2, braided: 1, uncut: 4 })
  == "1 lock was changed. The haircut doesn’t match the portrait: 2 locks are too short, and 1 lock is braided, and Pip walked away."

fn locks(count: Int, singular: Str, plural: Str) -> Text {
  count.with_noun("lock {singular}", "locks {plural}")
}

pub fn room(places: Int) -> Text {
  if places > 0 { "There’s room for {places} more." } else { "Every place is taken or promised." }
}
