// Every animal that has ever lived in the herd, and where each of its whorls came from.
import json { Json }
import ./genes { Pup, Source, Whorl, fits_sources }
import ./pig { Name, Sex }

pub data Parents { mother: Int, father: Int }

// Only a parent that left before there was a stud book is `unrecorded`, and it has no whorls.
pub type Arrival = founder | adopted | born(Parents) | unrecorded

// There's a source for each whorl. It's none if the animal brought the whorl with it, or if that
// wasn't recorded.
pub data Entry {
  name: Name,
  sex: Sex,
  arrival: Arrival,
  whorls: List<Whorl>,
  sources: List<Source?>,
} where sources.size == whorls.size

pub fn Entry.new(name: Name, sex: Sex, pup: Pup, arrival: Arrival) -> Entry {
  Entry { name, sex, arrival, whorls: pup.genes.whorls, sources: pup.sources }
}

// One whorl of one animal.
pub data Link { id: Int, index: Size }

// Ids are given out in order of arrival.
pub type Studbook { pub readonly entries: Map<Int, Entry> = Map() }
  claim every id, entry in @entries { fits_parents(id, entry, @entries) }
  claim every method { keeps_entries(old self, self) }

pub Studbook is Json

// An animal's parents are in the book, came before it, and have the whorls that it got from them.
pub fn fits_parents(id: Int, entry: Entry, entries: Map<Int, Entry>) -> Bool {
  :born(parents) = entry.arrival else return true
  max(parents.mother, parents.father) < id
    and entries.get(parents.mother) is some(mother)
    and entries.get(parents.father) is some(father)
    and fits_sources(entry.whorls, entry.sources, mother.whorls, father.whorls)
}

// Nobody has dropped out, and nothing has changed but names.
pub spec fn keeps_entries(before: Studbook, after: Studbook) -> Bool {
  every id, was in before.entries {
    after.entries.get(id) is some(now) and now == Entry { ..was, name: now.name }
  }
}

pub fn Studbook.new() -> Studbook { Studbook {} }

pub fn Studbook.enter(edit self, id: Int, entry: Entry) {
  proved require not @entries.has(id) and fits_parents(id, entry, @entries)

  @entries[id] = entry
}

pub fn Studbook.rename(edit self, id: Int, name: Name) {
  if edit @entries.get(id) is some(entry) { entry.name = name }
}

pub fn Studbook.entry(self, id: Int) -> read Entry {
  @entries.get(id) else panic("that animal isn't in the stud book")
}

// In order of arrival.
pub fn Studbook.ids(self) -> List<Int> {
  claim is_permutation(result, @entries.keys())
  claim every later in 1..result.size { result[later - 1] <= result[later] }

  @entries.keys().sorted()
}

pub fn Studbook.parents_of(self, id: Int) -> Parents? {
  :born(parents) = (try @entries.get(id)).arrival else return none
  parents
}

pub fn Studbook.is_parent(self, elder: Int, pup: Int) -> Bool {
  claim result
    == (@entries.get(pup) is some(entry)
      and entry.arrival is :born(parents)
      and (elder == parents.mother or elder == parents.father))

  @parents_of(pup) is some(it) and (it.mother == elder or it.father == elder)
}

pub fn Studbook.pups_of(self, id: Int) -> List<Int> { @ids().filter(pup => @is_parent(id, pup)) }

// Whether one is the other's ancestor, or they have a parent in common.
pub fn Studbook.are_close_kin(self, one: Int, other: Int) -> Bool {
  @descendants_of(min(one, other)).has(max(one, other))
    or (@parents_of(one) is some(it)
      and (@is_parent(it.mother, other) or @is_parent(it.father, other)))
}

pub spec fn Studbook.is_ancestor(self, elder: Int, pup: Int) -> Bool {
  decreases pup - elder

  parents = @parents_of(pup) else return false
  elder < pup
    and (@is_parent(elder, pup)
      or @is_ancestor(elder, parents.mother)
      or @is_ancestor(elder, parents.father))
}

// However long a chain of parent and pup is, its two ends are close kin, either way round.
pub proof fn a_line_of_descent_is_close_kin(book: Studbook, chain: [Int]) {
  require chain.size >= 2
  require every step in 1..chain.size { book.is_parent(chain[step - 1], chain[step]) }

  spec youngest = chain[chain.size - 1]
  claim book.is_ancestor(chain[0], youngest)
  claim book.are_close_kin(chain[0], youngest) and book.are_close_kin(youngest, chain[0])

  if chain.size > 2 {
    a_line_of_descent_is_close_kin(book, chain[..chain.size - 1])
  }
}

// Parents arrive before their pups, so one pass finds them all, however often the lines cross.
fn Studbook.descendants_of(self, elder: Int) -> Set<Int> {
  claim every id: Int { result.has(id) == @is_ancestor(elder, id) }

  var found = Set<Int>()
  ids = @ids()
  for done, id in ids {
    invariant every known in found { @is_ancestor(elder, known) }
    invariant every earlier in 0..done {
      found.has(ids[earlier]) == @is_ancestor(elder, ids[earlier])
    }

    Parents { mother, father } = @parents_of(id) else continue
    if @is_parent(elder, id) or found.has(mother) or found.has(father) { found.add(id) }
  }

  found
}

// The parent's whorl that this one came from.
fn Studbook.source_of(self, whorl: Link) -> Link? {
  parents = try @parents_of(whorl.id)
  source = try try (try @entries.get(whorl.id)).sources.get(whorl.index)
  Link {
    id: if source.side == :mother { parents.mother } else { parents.father },
    index: source.index,
  }
}

// The whorl as each animal that passed it down had it, nearest first.
pub fn Studbook.line_of(self, whorl: Link) -> List<Link> {
  // It follows the record, and as far as that goes.
  claim every step, link in result {
    @passed_down(link, if step == 0 { whorl } else { result[step - 1] })
  }

  claim every link: Link { not @passed_down(link, result.last() else whorl) }

  var line = List<Link>(), earliest = whorl
  while @source_of(earliest) is some(source) {
    invariant earliest == (line.last() else whorl)
    invariant every step, link in line {
      @passed_down(link, if step == 0 { whorl } else { line[step - 1] })
    }

    line.push(source)
    earliest = source
  }

  line
}

// The one whorl is recorded as the other's source, is a parent's, and looks like it.
spec fn Studbook.passed_down(self, from: Link, to: Link) -> Bool {
  @entries.get(to.id) is some(pup)
    and @entries.get(from.id) is some(parent)
    and pup.arrival is :born(parents)
    and to.index < pup.sources.size
    and pup.sources[to.index] is some(source)
    and from.id == (if source.side == :father { parents.father } else { parents.mother })
    and from.index == source.index
    and from.index < parent.whorls.size
    and pup.whorls[to.index].takes_after(parent.whorls[from.index])
}

// The founder or adopted animal that brought a whorl, or none if its origin wasn't recorded.
pub fn Studbook.bringer_of(self, whorl: Link) -> Int? {
  earliest = @line_of(whorl).last() else whorl
  if (try @entries.get(earliest.id)).arrival is (:founder | :adopted) { earliest.id } else { none }
}
