// All the animals, their stud book, and the litter that's on its way. Every change to an animal
// goes through here, and there's no way to put back an earlier copy of one.
import json { Json }
import ./founders
import ./genes { Genes, Pup, fits_sources }
import ./names
import ./herd_v1 { HerdV1 }
import ./pig { Name, Pig, Sex, follows_touch, follows_treat, follows_week, is_only_renamed }
import ./studbook { Arrival, Entry, Parents, Studbook, keeps_entries }
import ./touch { Touch }

pub const capacity = 12
pub const litter_size = 3

pub data Litter { parents: Parents, pups: List<Pup> } where pups.size == litter_size

pub table Obstacle | reason: Str {
  no_pair          | "Choose a sow and a boar."
  too_young        | "Pups have to grow for two visits before they can be paired."
  close_kin        | "These two are close family. Try an adopted partner."
  expecting        | "A litter is already on its way."
  no_room          | "The hutch has no room for three pups. Find someone a new home first."
}

pub type Herd {
  pub readonly pigs: Map<Int, Pig> = Map(),
  pub readonly litter: Litter? = none,
  pub readonly book: Studbook,
  next_id: Int = 0,
}
  // An id is never used twice, so a newcomer can't take an older animal's place.
  claim every id, pig in @pigs { pig.id == id and id < @next_id }
  // There's always an animal to put on the table, and a place for each one and each expected pup.
  claim not @pigs.is_empty()
  claim @pigs.size + (if @litter is none { 0 } else { litter_size }) <= capacity
  claim if @litter is some(litter) { @pigs.has(litter.parents.mother) }
  // The book has every animal, by its name now, and nobody who is yet to arrive.
  claim every _, pig in @pigs { is_entered(pig, @book) }
  claim every id, _ in @book.entries { id < @next_id }
  claim if @litter is some(litter) {
    every pup in litter.pups { could_be_born(pup, litter.parents, @book) }
  }

fn is_entered(pig: Pig, book: Studbook) -> Bool {
  book.entries.get(pig.id) is some(entry)
    and entry.name == pig.name
    and entry.sex == pig.sex
    and entry.whorls == pig.genes.whorls
}

fn could_be_born(pup: Pup, parents: Parents, book: Studbook) -> Bool {
  book.entries.get(parents.mother) is some(mother)
    and book.entries.get(parents.father) is some(father)
    and fits_sources(pup.genes.whorls, pup.sources, mother.whorls, father.whorls)
}

pub Herd is Json {
  is_saved = true
  version = 2
  fn upgrade(take old: HerdV1) -> Herd {
    Herd {
      pigs: old.upgraded_pigs(),
      litter: old.traced_litter(),
      book: old.studbook(),
      next_id: old.next_id,
    }
  }
}

pub fn Herd.new() -> Herd {
  var herd = Herd { book: Studbook() }
  for id, founder in founders.founders() {
    invariant herd.next_id == id and herd.pigs.size == id and herd.litter is none
    invariant every known, pig in herd.pigs {
      pig.id == known and known < id and is_entered(pig, herd.book)
    }

    invariant every known, _ in herd.book.entries { known < id }

    herd.next_id = id + 1
    herd.book.enter(
      founder.id,
      Entry(founder.name, founder.sex, genes.without_sources(founder.genes), :founder),
    )
    herd.pigs[founder.id] = founder
  }

  herd
}

// The places that are free, once those for expected pups are set aside.
pub fn Herd.room(self) -> Int {
  capacity - @pigs.size - (if @litter is none { 0 } else { litter_size })
}

// An animal that has left the herd goes by the name that it had then.
pub fn Herd.name_of(self, id: Int) -> Name { @book.entry(id).name }

pub fn Herd.groom(edit self, id: Int, touch: Touch) {
  claim changes_only(id, old self, self) and identical(@book, old @book)
  claim if old @pigs.get(id) is some(was) {
    @pigs.get(id) is some(now) and now.genes == was.genes and follows_touch(was, now, touch)
  }

  if edit @pigs.get(id) is some(pig) { pig.groom(touch) }
}

// However any animal is groomed first, a pair has the very same pups.
pub proof fn grooming_never_reaches_pups(
  herd: Herd,
  id: Int,
  touch: Touch,
  mother: Int,
  father: Int,
  luck: u32,
) {
  claim if groomed(herd, id, touch) returns styled
      and paired(styled, mother, father, luck) returns with_grooming
      and paired(herd, mother, father, luck) returns without {
    with_grooming.litter == without.litter
  }
}

// A claim can't edit anything, so it calls these two, which work on a copy.
fn groomed(herd: Herd, id: Int, touch: Touch) -> Herd {
  var after = herd
  after.groom(id, touch)
  after
}

fn paired(herd: Herd, mother: Int, father: Int, luck: u32) -> Herd {
  var after = herd
  after.pair(mother, father, luck)
  after
}

pub fn Herd.give_treat(edit self, id: Int) {
  claim changes_only(id, old self, self) and identical(@book, old @book)
  claim if old @pigs.get(id) is some(was) { @pigs.get(id) is some(now) and follows_treat(was, now) }

  if edit @pigs.get(id) is some(pig) { pig.give_treat() }
}

pub fn Herd.rename(edit self, id: Int, name: Name) {
  claim changes_only(id, old self, self) and keeps_entries(old @book, @book)
  claim every other: Int {
    @book.entries.get(other) == old @book.entries.get(other) or (other == id and @pigs.has(id))
  }

  claim if old @pigs.get(id) is some(was) {
    @pigs.get(id) is some(now) and is_only_renamed(was, now, name)
  }

  if edit @pigs.get(id) is some(pig) {
    pig.rename(name)
    @book.rename(id, name)
  }
}

// Nobody has arrived, the litter is the same, and every animal but this one is just as it was.
pub spec fn changes_only(id: Int, before: Herd, after: Herd) -> Bool {
  after.litter == before.litter
    and after.next_id == before.next_id
    and every other, _ in after.pigs { before.pigs.has(other) }
    and every other, was in before.pigs { other == id or after.pigs.get(other) == was }
}

pub fn Herd.obstacle_to_pairing(self, mother_id: Int, father_id: Int) -> Obstacle? {
  // The claim has its own numbers, so that a slip in `litter_size` or `capacity` fails it.
  claim (result is none)
    == (@litter is none
      and @pigs.size + 3 <= 12
      and @pigs.get(mother_id) is some(sow)
      and @pigs.get(father_id) is some(boar)
      and may_breed(sow, boar, @book))

  if @litter is not none { return :expecting }
  if @obstacle_between(mother_id, father_id) is some(obstacle) { return obstacle }
  if @room() < litter_size { :no_room } else { none }
}

// What keeps these two apart, however much room there is and whether or not a litter is due.
fn Herd.obstacle_between(self, mother_id: Int, father_id: Int) -> Obstacle? {
  claim (result is none)
    == (@pigs.get(mother_id) is some(sow)
      and @pigs.get(father_id) is some(boar)
      and may_breed(sow, boar, @book))

  mother = @pigs.get(mother_id) else return :no_pair
  father = @pigs.get(father_id) else return :no_pair
  if mother.sex != :sow or father.sex != :boar { return :no_pair }
  if not mother.is_adult() or not father.is_adult() { return :too_young }
  if @book.are_close_kin(mother_id, father_id) { return :close_kin }
  none
}

// Every grown sow and boar who aren't close kin, whether or not they could be paired just now.
pub fn Herd.suitable_pairs(self) -> List<Parents> {
  claim every pair: Parents {
    result.has(pair)
      == (@pigs.get(pair.mother) is some(sow)
        and @pigs.get(pair.father) is some(boar)
        and may_breed(sow, boar, @book))
  }

  ids = @pigs.keys()
  pairs = ids.flat_map(mother => ids.map(father => Parents { mother, father }))
  prove every pair: Parents {
    pairs.has(pair) == (ids.has(pair.mother) and ids.has(pair.father))
  }

  pairs.filter(pair => @obstacle_between(pair.mother, pair.father) is none)
}

// A grown sow and a grown boar, with no parent in common, and neither the other's ancestor. The 2
// is spelled out, so that a slip in `pig.adult_age` fails the claims.
spec fn may_breed(mother: Pig, father: Pig, book: Studbook) -> Bool {
  mother.sex == :sow
    and father.sex == :boar
    and min(mother.age, father.age) >= 2
    and not book.is_ancestor(mother.id, father.id)
    and not book.is_ancestor(father.id, mother.id)
    and every elder: Int {
      not (book.is_parent(elder, mother.id) and book.is_parent(elder, father.id))
    }
}

// Does nothing if there's an obstacle.
pub fn Herd.pair(edit self, mother_id: Int, father_id: Int, luck: u32) {
  claim identical(@pigs, old @pigs) and identical(@book, old @book)

  // The pups depend on their parents' genes and on luck, and on nothing else.
  claim if old @obstacle_to_pairing(mother_id, father_id) is none {
    @litter is some(litter)
      and @pigs.get(mother_id) is some(mother)
      and @pigs.get(father_id) is some(father)
      and litter.parents == Parents { mother: mother_id, father: father_id }
      and litter.pups == pups_of(mother.genes, father.genes, luck)
  } else {
    @litter == old @litter
  }

  if @obstacle_to_pairing(mother_id, father_id) is not none { return }
  mother = @pigs.get(mother_id) else return
  father = @pigs.get(father_id) else return
  @litter = Litter {
    parents: Parents { mother: mother_id, father: father_id },
    pups: pups_of(mother.genes, father.genes, luck),
  }
}

pub fn pups_of(mother: Genes, father: Genes, luck: u32) -> List<Pup> {
  claim every pup in result { genes.has_whorls_from(pup.genes, mother, father) }

  List.filled_by(
    litter_size,
    index => genes.inherit(mother, father, Int(luck) * litter_size + index),
  )
}

// The time from one visit to the next passes. Returns the ids of any pups that were born.
pub fn Herd.rest(edit self) -> List<Int> {
  claim every id, was in old @pigs { @pigs.get(id) is some(now) and follows_week(was, now) }
  claim only_enters_newcomers(old self, self)
  claim @litter is none
  claim if old @litter is some(litter) {
    result.size == litter_size and every index, id in result {
      @pigs.get(id) is some(pup)
        and pup.genes == litter.pups[index].genes
        and @book.entries.get(id) is some(entry)
        and entry.arrival == :born(litter.parents)
        and entry.sources == litter.pups[index].sources
    }
  }

  for _, edit pig in @pigs { pig.rest() }
  litter = @litter.take() else return []
  birth = Arrival.born(litter.parents)

  // Every litter has both sexes, so that a herd can always go on.
  [
    @welcome(:sow, litter.pups[0], birth),
    @welcome(:boar, litter.pups[1], birth),
    @welcome(if @next_id % 2 == 0 { :sow } else { :boar }, litter.pups[2], birth),
  ]
}

// Takes in a grown animal from the rescue, and returns its id, or none if there's no room.
pub fn Herd.adopt(edit self, sex: Sex, luck: u32) -> Int? {
  claim every id, was in old @pigs { @pigs.get(id) == was }
  claim @litter == old @litter
  claim only_enters_newcomers(old self, self)
  claim (result is none) == (old @room() < 1)

  if @room() < 1 { return none }
  id = @welcome(sex, genes.without_sources(genes.foundling(luck)), :adopted)
  if edit @pigs.get(id) is some(foundling) {
    for _ in 0..pig.adult_age { foundling.rest() }
  }

  id
}

spec fn only_enters_newcomers(before: Herd, after: Herd) -> Bool {
  every id, was in before.book.entries { after.book.entries.get(id) == was }
    and every id, _ in after.book.entries { before.book.entries.has(id) or after.pigs.has(id) }
}

fn Herd.welcome(edit self, sex: Sex, pup: Pup, arrival: Arrival) -> Int {
  proved require @room() >= 1
  proved require if arrival is :born(parents) { could_be_born(pup, parents, @book) }

  id = @next_id
  name = names.name_for(id, @pigs.map((_, other) => other.name))
  @next_id += 1
  @pigs[id] = Pig(id, name, sex, pup.genes)
  @book.enter(id, Entry(name, sex, pup, arrival))
  id
}

// An expecting mother stays, and so does the last animal.
pub fn Herd.can_rehome(self, id: Int) -> Bool {
  @pigs.has(id) and @pigs.size > 1 and not (@litter is some(litter) and litter.parents.mother == id)
}

pub fn Herd.rehome(edit self, id: Int) {
  claim changes_only(id, old self, self) and identical(@book, old @book)
  claim if old @can_rehome(id) { not @pigs.has(id) } else { identical(self, old self) }

  if @can_rehome(id) { @pigs.retain((other, _) => other != id) }
}
