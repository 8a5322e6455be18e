// One guinea pig: its coat, its patience and what it remembers.
//
// Each `follows_…` here says all that one event does to an animal. The claims spell out their
// numbers on purpose. If they shared the code's constants, a slip in one would pass its own proof.
import json { Json }
import ./body { lock_count }
import ./coat { Coat }
import ./genes { Genes }
import ./touch { Tool, Touch }

// Ages are counted in visits.
pub const adult_age = 2
pub const wary_visits = 3

// A sprig of parsley gives back this much patience.
pub const treat_patience = 3000

pub type Sex = sow | boar
pub type Name = Text where 1 <= it.char_count() <= 20, "A name has 1 to 20 letters."

// A time that it walked away, with the tool that drove it off and how old it was.
pub data Memory { tool: Tool, age: Size }

pub type Pig {
  pub readonly key id: Int,
  pub readonly name: Name,
  pub readonly sex: Sex,
  pub readonly genes: Genes,
  pub readonly coat: Coat,
  pub readonly age: Size = 0,

  // How much more pulling it will take before the next visit, in hundredths of a point.
  pub readonly patience: Int,
  pub readonly is_away: Bool = false,
  pub readonly has_had_treat: Bool = false,
  pub readonly memories: List<Memory> = [],
}
  claim 0 <= @patience <= @genes.temper * 100
  // An animal that has walked away always knows why.
  claim if @is_away { not @memories.is_empty() }

pub Pig is Json

pub fn Pig.new(id: Int, name: Name, sex: Sex, genes: Genes) -> Pig {
  claim result.id == id and result.genes == genes

  Pig { id, name, sex, genes, coat: Coat.newborn(genes), patience: genes.temper * 100 }
}

pub fn Pig.full_patience(self) -> Int { @genes.temper * 100 }
pub fn Pig.is_adult(self) -> Bool { @age >= adult_age }

// It never forgets, but it only flinches at a tool for a few visits.
pub fn Pig.is_wary_of(self, tool: Tool) -> Bool {
  @memories.any(memory => memory.tool == tool and @age - memory.age <= wary_visits)
}

// A tool that it's wary of feels half as bad again.
pub fn Pig.felt_pull(self, touch: Touch) -> Int {
  claim result >= @coat.pull_of(touch)
  spec is_sore = any memory in @memories { memory.tool == touch.tool() and @age <= memory.age + 3 }
  claim result == @coat.pull_of(touch) * (if is_sore { 3 } else { 2 }) / 2

  pull = @coat.pull_of(touch)
  if @is_wary_of(touch.tool()) { pull + pull / 2 } else { pull }
}

pub fn Pig.groom(edit self, touch: Touch) {
  // Grooming never changes what its offspring inherit.
  claim @genes == old @genes and @id == old @id
  claim follows_touch(old self, self, touch)

  if @is_away { return }
  pull = @felt_pull(touch)
  if pull > @patience {
    @memories.push(Memory { tool: touch.tool(), age: @age })
    @is_away = true
    @patience = 0
  } else {
    @patience -= pull
    @coat.apply(touch)
  }
}

// All that a touch does to an animal. The herd claims this too.
pub spec fn follows_touch(was: Pig, now: Pig, touch: Touch) -> Bool {
  // Nothing is done to an animal that has left.
  if was.is_away { return now == was }

  // It walks away exactly when the pull exceeds its patience. That pull isn't made, and it
  // remembers that tool and no other.
  if was.felt_pull(touch) > was.patience {
    return now.memories == was.memories + [Memory { tool: touch.tool(), age: was.age }]
      and now.is_wary_of(touch.tool())
      and now == Pig { ..was, is_away: true, patience: 0, memories: now.memories }
  }

  // One that stays pays for the pull, and only its coat changes besides, never for free.
  now.patience == was.patience - was.felt_pull(touch)
    and coat.locks_follow_touch(was.coat, now.coat, touch)
    and (now.patience < was.patience
      or every spot in 0..lock_count { now.coat.locks[spot] == was.coat.locks[spot] })
    and now == Pig { ..was, patience: now.patience, coat: now.coat }
}

pub fn Pig.wants_treat(self) -> Bool {
  not @is_away and not @has_had_treat and @patience < @full_patience()
}

pub fn Pig.give_treat(edit self) {
  claim follows_treat(old self, self)

  if not @wants_treat() { return }
  @patience = min(@patience + treat_patience, @full_patience())
  @has_had_treat = true
}

// Parsley gives back up to 30 points, once between visits, and not to an animal that has left.
pub spec fn follows_treat(was: Pig, now: Pig) -> Bool {
  lost = was.genes.temper * 100 - was.patience
  if was.is_away or was.has_had_treat or lost == 0 { return now == was }
  now.patience == was.patience + min(lost, 30 * 100)
    and now == Pig { ..was, patience: now.patience, has_had_treat: true }
}

pub fn Pig.rename(edit self, name: Name) {
  claim is_only_renamed(old self, self, name)

  @name = name
}

pub spec fn is_only_renamed(was: Pig, now: Pig, name: Name) -> Bool { now == Pig { ..was, name } }

// The time from one visit to the next passes.
pub fn Pig.rest(edit self) {
  claim follows_week(old self, self)

  @coat.grow(@genes)
  @age += 1
  @patience = @full_patience()
  @is_away = false
  @has_had_treat = false
}

// It's a visit older and has all its patience back, with the same genes, memories and braids. No
// lock is shorter, or more than 14 mm longer, which is `lock.growth_per_visit` spelled out.
pub spec fn follows_week(was: Pig, now: Pig) -> Bool {
  now.age == was.age + 1
    and now.patience == was.genes.temper * 100
    and now == Pig {
      ..was,
      coat: now.coat,
      age: now.age,
      patience: now.patience,
      is_away: false,
      has_had_treat: false,
    }
    and every spot in 0..lock_count {
      (before, after) = (was.coat.locks[spot], now.coat.locks[spot])
      0 <= after.length - before.length <= 14 and after.braid == before.braid
    }
}

// An animal in a save from before the stud book, when each was saved with its parents. The rest of
// that version is in herd_v1.stet, and this part is here because only this file can build a Pig.
pub type PigV1 {
  pub readonly id: Int,
  pub readonly name: Name,
  pub readonly sex: Sex,
  pub readonly parents: List<ParentV1>,
  pub readonly genes: Genes,
  coat: Coat,
  age: Size = 0,
  patience: Int,
  is_away: Bool = false,
  has_had_treat: Bool = false,
  memories: List<Memory> = [],
}
  claim 0 <= @patience <= @genes.temper * 100
  claim if @is_away { not @memories.is_empty() }

pub PigV1 is Json

// A parent as such a save named it. Today's herd keeps just their ids, in `studbook.Parents`.
pub data ParentV1 { id: Int, name: Name }
pub ParentV1 is Json

pub fn PigV1.upgraded(self) -> Pig {
  PigV1 { id, name, sex, genes, coat, age, patience, is_away, has_had_treat, memories, .. } = self
  Pig { id, name, sex, genes, coat, age, patience, is_away, has_had_treat, memories }
}
