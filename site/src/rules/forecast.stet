// What a pair's pups might be like. These are only samples, and a real litter has its own luck.
import ./coat { Coat }
import ./genes { Genes }
import ./styles

const visits_to_grow = 3

pub data Daydream { genes: Genes, coat: Coat }

// A pup that this pair could have, grown up and never groomed.
pub fn daydream(mother: Genes, father: Genes, luck: Int) -> Daydream {
  pup = genes.inherit(mother, father, luck).genes
  var grown = Coat.newborn(pup)
  for _ in 0..visits_to_grow { grown.grow(pup) }
  Daydream { genes: pup, coat: grown }
}

pub fn mohawks_in_100(mother: Genes, father: Genes) -> Int {
  List
    .filled_by(100, luck => genes.inherit(mother, father, luck).genes)
    .count(styles.has_born_ridge)
}
