// Version 1 of the saved herd, from before the stud book, and what can be made out from one. Its
// limits are spelled out, since they're that version's and mustn't follow today's.
import json { Json }
import ./genes { Genes, Pup, Source, Whorl }
import ./herd { Litter }
import ./pig { ParentV1, Pig, PigV1, Sex }
import ./studbook { Arrival, Entry, Parents, Studbook }

const founder_count = 4

pub data LitterV1 { mother: ParentV1, father: ParentV1, pups: List<Genes> } where pups.size == 3

pub type HerdV1 {
  pub readonly pigs: Map<Int, PigV1> = Map(),
  litter: LitterV1? = none,
  pub readonly next_id: Int = 0,
}
  claim every id, pig in @pigs { pig.id == id and id < @next_id }
  claim not @pigs.is_empty()
  claim @pigs.size + (if @litter is none { 0 } else { 3 }) <= 12
  claim if @litter is some(litter) { @pigs.has(litter.mother.id) }
  // The game has always kept these two, though it didn't check them.
  claim every id, pig in @pigs {
    every parent in pig.parents { parent.id < id }
  }
  claim if @litter is some(litter) { litter.father.id < @next_id }

pub LitterV1 is Json
pub HerdV1 is Json

pub fn HerdV1.upgraded_pigs(self) -> Map<Int, Pig> {
  claim result.size == @pigs.size
  claim every id: Int { result.get(id) == @pigs.get(id)?.upgraded() }

  var pigs = Map<Int, Pig>()
  for id, pig in @pigs {
    // Each animal is either copied or still to come, which is why the sizes agree.
    invariant pigs.size + _rest.size() == @pigs.size
    invariant every other: Int {
      pigs.get(other) == if _rest.has(other) { none } else { @pigs.get(other)?.upgraded() }
    }

    pigs[id] = pig.upgraded()
  }

  pigs
}

pub fn HerdV1.studbook(self) -> Studbook {
  claim every id, _ in @pigs { @is_entered(id, result) }
  claim every id, _ in result.entries { id < @next_id }
  claim if @litter is some(litter) { result.entries.has(litter.father.id) }

  var book = Studbook()
  ids = @pigs.keys().sorted()
  for done, id in ids {
    invariant every earlier in 0..done { @is_entered(ids[earlier], book) }
    invariant every later in done..ids.size { not book.entries.has(ids[later]) }
    invariant every entered, _ in book.entries { entered < @next_id }

    pig = @pigs.get(id) else continue
    prove every elder, _ in @pigs { elder >= id or @is_entered(elder, book) }
    if pig.parents is [mother, father] {
      @recall(mother, :sow, edit book)
      @recall(father, :boar, edit book)
      parents = Parents { mother: mother.id, father: father.id }
      book.enter(id, Entry(pig.name, pig.sex, @traced(pig.genes, parents), :born(parents)))
    } else {
      arrival: Arrival = if id < founder_count { :founder } else { :adopted }
      book.enter(id, Entry(pig.name, pig.sex, genes.without_sources(pig.genes), arrival))
    }
  }

  if @litter is some(litter) { @recall(litter.father, :boar, edit book) }
  book
}

pub spec fn HerdV1.is_entered(self, id: Int, book: Studbook) -> Bool {
  @pigs.get(id) is some(pig)
    and book.entries.get(id) is some(entry)
    and entry.name == pig.name
    and entry.sex == pig.sex
    and entry.whorls == pig.genes.whorls
}

pub fn HerdV1.traced_litter(self) -> Litter? {
  litter = try @litter
  parents = Parents { mother: litter.mother.id, father: litter.father.id }
  Litter { parents, pups: litter.pups.map(pup => @traced(pup, parents)) }
}

// Each pairing recorded a parent's name as it was then, so one that has left gets the latest.
fn HerdV1.recall(self, parent: ParentV1, sex: Sex, edit book: Studbook) {
  if @pigs.has(parent.id) { return }
  if book.entries.has(parent.id) { return book.rename(parent.id, parent.name) }
  book.enter(parent.id, Entry {
    name: parent.name,
    sex,
    arrival: :unrecorded,
    whorls: [],
    sources: [],
  })
}

fn HerdV1.traced(self, pup: Genes, parents: Parents) -> Pup {
  claim result.genes == pup
  claim if @pigs.get(parents.mother) is some(sow) and @pigs.get(parents.father) is some(boar) {
    genes.fits_sources(pup.whorls, result.sources, sow.genes.whorls, boar.genes.whorls)
  } else {
    every source in result.sources { source is none }
  }

  mother = @pigs.get(parents.mother) else return genes.without_sources(pup)
  father = @pigs.get(parents.father) else return genes.without_sources(pup)
  sources = pup.whorls.map(whorl => only_source(whorl, mother.genes.whorls, father.genes.whorls))
  Pup { genes: pup, sources }
}

// The parents' whorl that this one could have come from, if there's exactly one.
fn only_source(whorl: Whorl, mothers: [Whorl], fathers: [Whorl]) -> Source? {
  // It never guesses between look-alikes.
  claim if result is some(source) {
    every rival in (if source.side == :mother { fathers } else { mothers }) {
      not whorl.takes_after(rival)
    }
  }

  if mothers.count(it => whorl.takes_after(it)) + fathers.count(it => whorl.takes_after(it)) != 1 {
    return none
  }

  if mothers.find_where(it => whorl.takes_after(it)) is some(index) {
    return Source { side: :mother, index }
  }

  Source { side: :father, index: try fathers.find_where(it => whorl.takes_after(it)) }
}
