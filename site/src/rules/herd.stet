// All the animals, and the litter that's on its way. Every change to an animal goes through here,
// and there's no way to put back an earlier copy of one.
import json { Json }
import ./founders
import ./genes { Genes }
import ./names
import ./pig {
  Name, Parent, Pig, Sex, follows_touch, follows_treat, follows_week, is_only_renamed,
  keeps_coat_rules,
}
import ./touch { Touch }

pub const capacity = 12
pub const litter_size = 3

pub data Litter { mother: Parent, father: Parent, pups: List<Genes> } where pups.size == litter_size

pub table Obstacle | reason: Str {
  no_pair          | "Choose a sow and a boar."
  too_young        | "Pups have to grow for two visits before they can be paired."
  close_kin        | "These two are close family. Try an adopted partner."
  expecting        | "A litter is already on its way."
  no_room          | "The hutch has no room for three pups. Find someone a new home first."
}

pub type Herd {
  pub readonly pigs: Map<Int, Pig> = Map(),
  pub readonly litter: Litter? = none,
  next_id: Int = 0,
}
  // An id is never used twice, so a newcomer can't take an older animal's place.
  claim every id, pig in @pigs { pig.id == id and id < @next_id }
  // There's always an animal to put on the table, and a place for each one and each expected pup.
  claim not @pigs.is_empty()
  claim @pigs.size + (if @litter is none { 0 } else { litter_size }) <= capacity
  claim if @litter is some(litter) { @pigs.has(litter.mother.id) }

pub Herd is Json

pub fn Herd.new() -> Herd {
  var herd = Herd {}
  for founder in founders.founders() {
    herd.next_id = max(herd.next_id, founder.id + 1)
    herd.pigs[founder.id] = founder
  }

  herd
}

// The places that are free, once those for expected pups are set aside.
pub fn Herd.room(self) -> Int {
  capacity - @pigs.size - (if @litter is none { 0 } else { litter_size })
}

// A parent that has left the herd goes by the name that it had when it was paired.
pub fn Herd.name_of(self, parent: Parent) -> Name { @pigs.get(parent.id)?.name else parent.name }

pub fn Herd.groom(edit self, id: Int, touch: Touch) {
  claim changes_only(id, old self, self)
  claim if old @pigs.get(id) is some(was) {
    @pigs.get(id) is some(now)
      and now.genes == was.genes
      and follows_touch(was, now, touch)
      and keeps_coat_rules(was, now)
  }

  if edit @pigs.get(id) is some(pig) { pig.groom(touch) }
}

// However any animal is groomed first, a pair has the very same pups.
pub proof fn grooming_never_reaches_pups(
  herd: Herd,
  id: Int,
  touch: Touch,
  mother: Int,
  father: Int,
  luck: u32,
) {
  claim if groomed(herd, id, touch) returns styled
      and paired(styled, mother, father, luck) returns with_grooming
      and paired(herd, mother, father, luck) returns without {
    with_grooming.litter == without.litter
  }
}

// A claim can't edit anything, so it calls these two, which work on a copy.
fn groomed(herd: Herd, id: Int, touch: Touch) -> Herd {
  var after = herd
  after.groom(id, touch)
  after
}

fn paired(herd: Herd, mother: Int, father: Int, luck: u32) -> Herd {
  var after = herd
  after.pair(mother, father, luck)
  after
}

pub fn Herd.give_treat(edit self, id: Int) {
  claim changes_only(id, old self, self)
  claim if old @pigs.get(id) is some(was) { @pigs.get(id) is some(now) and follows_treat(was, now) }

  if edit @pigs.get(id) is some(pig) { pig.give_treat() }
}

pub fn Herd.rename(edit self, id: Int, name: Name) {
  claim changes_only(id, old self, self)
  claim if old @pigs.get(id) is some(was) {
    @pigs.get(id) is some(now) and is_only_renamed(was, now, name)
  }

  if edit @pigs.get(id) is some(pig) { pig.rename(name) }
}

// Nobody has arrived, the litter is the same, and every animal but this one is just as it was.
pub spec fn changes_only(id: Int, before: Herd, after: Herd) -> Bool {
  after.litter == before.litter
    and after.next_id == before.next_id
    and every other, _ in after.pigs { before.pigs.has(other) }
    and every other, was in before.pigs { other == id or after.pigs.get(other) == was }
}

pub fn Herd.obstacle_to_pairing(self, mother_id: Int, father_id: Int) -> Obstacle? {
  claim (result is none)
    == (@litter is none
      and @pigs.size + 3 <= 12
      and @pigs.get(mother_id) is some(sow)
      and @pigs.get(father_id) is some(boar)
      and may_breed(sow, boar))

  if @litter is not none { return :expecting }
  mother = @pigs.get(mother_id) else return :no_pair
  father = @pigs.get(father_id) else return :no_pair
  if mother.sex != :sow or father.sex != :boar { return :no_pair }
  if not mother.is_adult() or not father.is_adult() { return :too_young }
  if mother.is_close_kin_of(father) { return :close_kin }
  if @room() < litter_size { return :no_room }
  none
}

// A grown sow and a grown boar, who aren't parent and child, and have no parent in common.
spec fn may_breed(mother: Pig, father: Pig) -> Bool {
  mother.sex == :sow
    and father.sex == :boar
    and min(mother.age, father.age) >= 2
    and every his in father.parents { his.id != mother.id }
    and every hers in mother.parents {
      hers.id != father.id and every his in father.parents { his.id != hers.id }
    }
}

// Does nothing if there's an obstacle.
pub fn Herd.pair(edit self, mother_id: Int, father_id: Int, luck: u32) {
  claim identical(@pigs, old @pigs)

  // The pups depend on their parents' genes and on luck, and on nothing else.
  claim if old @obstacle_to_pairing(mother_id, father_id) is none {
    @litter is some(litter)
      and @pigs.get(mother_id) is some(mother)
      and @pigs.get(father_id) is some(father)
      and litter.pups == pups_of(mother.genes, father.genes, luck)
  } else {
    @litter == old @litter
  }

  if @obstacle_to_pairing(mother_id, father_id) is not none { return }
  mother = @pigs.get(mother_id) else return
  father = @pigs.get(father_id) else return
  @litter = Litter {
    mother: Parent { id: mother.id, name: mother.name },
    father: Parent { id: father.id, name: father.name },
    pups: pups_of(mother.genes, father.genes, luck),
  }
}

pub fn pups_of(mother: Genes, father: Genes, luck: u32) -> List<Genes> {
  claim every pup in result { genes.has_whorls_from(pup, mother, father) }

  List.filled_by(
    litter_size,
    index => genes.inherit(mother, father, Int(luck) * litter_size + index).genes,
  )
}

// The time from one visit to the next passes. Returns the ids of any pups that were born.
pub fn Herd.rest(edit self) -> List<Int> {
  claim every id, was in old @pigs { @pigs.get(id) is some(now) and follows_week(was, now) }
  claim @litter is none
  claim if old @litter is some(litter) {
    result.size == litter_size and every index, id in result {
      @pigs.get(id) is some(pup) and pup.genes == litter.pups[index]
    }
  }

  for _, edit pig in @pigs { pig.rest() }
  litter = @litter.take() else return []
  parents: List<Parent> = [litter.mother, litter.father]

  // Every litter has both sexes, so that a herd can always go on.
  [
    @welcome(:sow, litter.pups[0], parents),
    @welcome(:boar, litter.pups[1], parents),
    @welcome(if @next_id % 2 == 0 { :sow } else { :boar }, litter.pups[2], parents),
  ]
}

// Takes in a grown animal from the rescue, and returns its id, or none if there's no room.
pub fn Herd.adopt(edit self, sex: Sex, luck: u32) -> Int? {
  claim every id, was in old @pigs { @pigs.get(id) == was }
  claim @litter == old @litter
  claim (result is none) == (old @room() < 1)

  if @room() < 1 { return none }
  id = @welcome(sex, genes.foundling(luck), [])
  if edit @pigs.get(id) is some(foundling) {
    for _ in 0..pig.adult_age { foundling.rest() }
  }

  id
}

fn Herd.welcome(edit self, sex: Sex, genes: Genes, parents: List<Parent>) -> Int {
  proved require @room() >= 1

  id = @next_id
  name = names.name_for(id, @pigs.map((_, other) => other.name))
  @next_id += 1
  @pigs[id] = Pig(id, name, sex, genes, parents: parents)
  id
}

// An expecting mother stays, and so does the last animal.
pub fn Herd.can_rehome(self, id: Int) -> Bool {
  @pigs.has(id) and @pigs.size > 1 and not (@litter is some(litter) and litter.mother.id == id)
}

pub fn Herd.rehome(edit self, id: Int) {
  claim changes_only(id, old self, self)
  claim if old @can_rehome(id) { not @pigs.has(id) } else { identical(self, old self) }

  if @can_rehome(id) { @pigs.retain((other, _) => other != id) }
}
