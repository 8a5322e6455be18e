// Animals and coats for other tests to work on.
import ./body { Spot }
import ./coat { Coat }
import ./genes { Genes, Whorl }
import ./lock { Ribbon }
import ./pig { Pig }
import ./touch { Touch }

pub fn genes_with(whorls: List<Whorl>, full_length: genes.FullLength = 70) -> Genes {
  require 1 <= whorls.size <= genes.most_whorls

  Genes {
    whorls,
    full_length,
    temper: 100,
    fur: :ginger,
    second_fur: :white,
    pattern: :solid,
    patch_seed: 0,
  }
}

// One small whorl, low on a hip, leaves the rest of the coat smooth.
pub const smooth = genes_with([Whorl { along: 88, around: 95, spin: :burst, reach: 25 }])

// These whorls' flows brush past each other along the spine.
pub const knotty = genes_with([
  Whorl { along: 60, around: -50, spin: :clockwise, reach: 65 },
  Whorl { along: 60, around: 50, spin: :clockwise, reach: 65 },
])

pub fn coat_after(visits: Int, genes: Genes) -> Coat {
  var grown = Coat.newborn(genes)
  for _ in 0..visits { grown.grow(genes) }
  grown
}

pub fn pig_after(visits: Int, genes: Genes) -> Pig {
  var grown = Pig(1, "Sample", :sow, genes)
  for _ in 0..visits { grown.rest() }
  grown
}

pub fn braid_of(spots: [Spot], ribbon: Ribbon) -> Touch {
  :braid(Map.of(spots, spot => (spot, 0)), ribbon)
}
