// Everything that the page can do to the herd, as a value. The page saves a herd only by making one
// of these changes to the last, so the claims here cover a whole game, and any case that's added.
import ./body { Spot, lock_count }
import ./genes
import ./haircut { Haircut, follows_haircut }
import ./herd { Herd }
import ./lock { Lock }
import ./pig { Name, Pig, Sex, follows_treat, follows_week, is_only_renamed }
import ./studbook { keeps_entries }
import ./touch { Touch }

pub type Change =
  | groom(id: Int, touches: List<Touch>)
  | repeat_haircut(id: Int, cut: Haircut)
  | give_treat(id: Int)
  | rename(id: Int, name: Name)
  | pair(mother_id: Int, father_id: Int, luck: u32)
  | adopt(sex: Sex, luck: u32)
  | rehome(id: Int)
  | rest
  // This is for saving the herd again as it is.
  | nothing

// Returns the ids of any animals that have arrived.
pub fn Change.make(self, edit animals: Herd) -> List<Int> {
  // An animal leaves only by being rehomed, and changes only in the way that was asked for.
  claim every id, was in old animals.pigs {
    if animals.pigs.get(id) is some(now) {
      may_become(was, now, self)
    } else {
      self is :rehome(gone) and gone == id
    }
  }

  // Only pairing and birth change the litter, and only birth and adoption bring anyone.
  claim self is (:pair(_, _, _) | :rest) or animals.litter == old animals.litter
  claim self is (:adopt(_, _) | :rest) or every id, _ in animals.pigs { old animals.pigs.has(id) }

  // A new litter has the whorls of the pair that was chosen, and those are the pups that are born.
  claim if self is :pair(mother_id, father_id, _) and animals.litter != old animals.litter {
    animals.litter is some(litter)
      and animals.pigs.get(mother_id) is some(mother)
      and animals.pigs.get(father_id) is some(father)
      and every pup in litter.pups { genes.has_whorls_from(pup.genes, mother.genes, father.genes) }
  }

  claim if self is :rest and old animals.litter is some(litter) {
    result.size == litter.pups.size and every index, id in result {
      animals.pigs.get(id) is some(pup) and pup.genes == litter.pups[index].genes
    }
  }

  // Nobody drops out of the stud book, and only a new name for one of the herd changes an entry.
  claim keeps_entries(old animals.book, animals.book)
  claim every id, was in old animals.book.entries {
    animals.book.entries.get(id) == was
      or (self is :rename(renamed, _) and renamed == id and animals.pigs.has(id))
  }

  // An animal is entered only as it joins the herd, so no unborn pup is.
  claim every id, _ in animals.book.entries {
    old animals.book.entries.has(id) or animals.pigs.has(id)
  }

  // A pup is entered with the parents and the sources that it was conceived with.
  claim if self is :rest and old animals.litter is some(litter) {
    result.size == litter.pups.size and every index, id in result {
      animals.book.entries.get(id) is some(entry)
        and entry.arrival == :born(litter.parents)
        and entry.sources == litter.pups[index].sources
    }
  }

  // Nobody is newly paired with its own ancestor.
  claim if animals.litter != old animals.litter and animals.litter is some(litter) {
    not animals.book.is_ancestor(litter.parents.mother, litter.parents.father)
      and not animals.book.is_ancestor(litter.parents.father, litter.parents.mother)
  }

  match self {
    :groom(id, touches) => groom(edit animals, id, touches)
    :repeat_haircut(id, cut) => cut.repeat(edit animals, id)
    :give_treat(id) => animals.give_treat(id)
    :rename(id, name) => animals.rename(id, name)
    :pair(mother_id, father_id, luck) => animals.pair(mother_id, father_id, luck)
    :adopt(sex, luck) => if animals.adopt(sex, luck) is some(id) { return [id] }
    :rehome(id) => animals.rehome(id)
    :rest => return animals.rest()
    :nothing => {}
  }

  []
}

spec fn may_become(was: Pig, now: Pig, change: Change) -> Bool {
  match change {
    :groom(id, touches) if id == was.id => follows_stroke(was, now, touches)
    :repeat_haircut(id, cut) if id == was.id => follows_haircut(was, now, cut)
    :give_treat(id) if id == was.id => follows_treat(was, now)
    :rename(id, name) if id == was.id => is_only_renamed(was, now, name)
    :rest => follows_week(was, now)
    else => now == was
  }
}

// A stroke is a run of touches. Each keeps `pig.follows_touch`, and this is what they come to.
spec fn follows_stroke(was: Pig, now: Pig, touches: [Touch]) -> Bool {
  if was.is_away { return now == was }
  now.genes == was.genes
    and now.patience <= was.patience
    and (if now.is_away {
      touches.any(
        touch => now.memories == was.memories + [pig.Memory { tool: touch.tool(), age: was.age }]
      )
    } else {
      now.memories == was.memories
    })
    and (now.name, now.age, now.has_had_treat) == (was.name, was.age, was.has_had_treat)
    and every spot in 0..lock_count {
      (before, after) = (was.coat.locks[spot], now.coat.locks[spot])
      after.length <= before.length
        and (after.length == before.length
          or touches.any(touch => cuts_to(touch, spot, after.length)))
        and (before.braid is none or after == before or touches.any(touch => unties(touch, before)))
        and (after == before or now.patience < was.patience)
        and (now.is_away or before.braid is not none or keeps_every_cut(touches, spot, after))
    }
}

spec fn cuts_to(touch: Touch, spot: Spot, length: Int) -> Bool {
  touch is :trim(spots, chosen) and spots.has(spot) and chosen == length
}

// A cut that was made on the table is in the saved coat too, unless the lock was gathered for a
// braid.
spec fn keeps_every_cut(touches: [Touch], spot: Spot, after: Lock) -> Bool {
  touches.any(touch => touch is :braid(headings, _) and headings.has(spot))
    or (after.braid is none and every touch in touches {
      if touch is :trim(spots, chosen) and spots.has(spot) { after.length <= chosen }
    })
}

spec fn unties(touch: Touch, tied: Lock) -> Bool {
  touch is :untie(number) and tied.braid?.number == number
}

spec fn herd_follows_stroke(id: Int, before: Herd, after: Herd, touches: [Touch]) -> Bool {
  if before.pigs.get(id) is some(was) {
    after.pigs.get(id) is some(now) and follows_stroke(was, now, touches)
  }
}

fn groom(edit animals: Herd, id: Int, touches: [Touch]) {
  claim herd.changes_only(id, old animals, animals)
  claim identical(animals.book, old animals.book)
  claim herd_follows_stroke(id, old animals, animals, touches)

  for done, touch in touches {
    invariant herd.changes_only(id, old animals, animals)
    invariant identical(animals.book, old animals.book)
    invariant herd_follows_stroke(id, old animals, animals, touches[..done])

    animals.groom(id, touch)
  }
}
