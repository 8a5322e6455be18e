// The visitors, each of whom hopes to see one hairstyle, and signs the guest book on seeing it.
import json { Json }
import ./herd { Herd }
import ./pig { Pig }
import ./styles { Style }

// They come in this order, which runs from easy wishes to hard ones.
pub table Visitor | called: Str              | wish: Style       | remark: Str {
  librarian       | "The librarian"          | :parting          | "A place for everything, and every hair in its place."
  twins           | "The twins next door"    | :pigtails         | "One for each of us!"
  drummer         | "A drummer"              | :mohawk           | "That animal could front a band."
  zookeeper       | "The zookeeper"          | :lion             | "Terrifying. Is it kept behind bars?"
  mayor           | "The mayor"              | :comb_over        | "Dignified, and entirely convincing."
  trucker         | "A truck driver"         | :mullet           | "Business in the front, parsley in the back."
  dancer          | "A folk dancer"          | :maypole          | "I could skip round that all day."
  tailor          | "The tailor"             | :velvet           | "What a nap! I’ll take three yards."
  farmer          | "A farmer"               | :haystack         | "I believe I lost a needle in there."
  duchess         | "A duchess"              | :ballgown         | "One can’t tell which end to curtsy to."
  grandmother     | "Somebody’s grandmother" | :punk             | "I wore mine just like that in ’77."
  geneticist      | "A geneticist"           | :permanent_mohawk | "And it does that all by itself? Marvelous."
  gardener        | "The head gardener"      | :rosettes         | "Better than my roses, and no thorns."
  critic          | "An art critic"          | :accident         | "Nobody could have meant this. It’s a masterpiece."
}

pub type Guestbook {
  // The number of the visit that's coming.
  pub readonly visit: Size = 1,
  pub readonly expected: Visitor = :librarian,
  pub readonly signed: Set<Visitor> = Set(),
}

pub Guestbook is Json

pub fn Guestbook.new() -> Guestbook { Guestbook {} }

pub fn Guestbook.is_full(self) -> Bool { @signed.size == Visitor.all.size }

// Whoever hasn't signed yet comes round again. Once they all have, they take turns.
pub fn Guestbook.after_that(self, is_delighted: Bool) -> Visitor {
  next = Int(@expected) + 1
  in_turn = Visitor.all[next..] + Visitor.all[..next]
  waiting = in_turn.filter(it => not @signed.has(it) and not (is_delighted and it == @expected))
  waiting.first() else in_turn[0]
}

pub fn Guestbook.see_off(edit self, is_delighted: Bool) {
  if is_delighted { @signed.add(@expected) }
  @expected = @after_that(is_delighted)
  @visit += 1
}

// The animal that would delight a visitor. One that's hiding isn't seen.
pub fn star_for(visitor: Visitor, herd: Herd) -> Pig? {
  herd.pigs.values().first_where(pig => {
    not pig.is_away and styles.styles_of(pig.genes, pig.coat).has(visitor.wish)
  })
}
