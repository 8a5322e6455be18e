// Untie takes the braid that shows where it's pressed.
import random
import test_tabs { BrowserTab, TestColor }
import ./drawing/angles { Angle }
import ./drawing/camera { Camera, Point }
import ./drawing/canvas { Fit }
import ./drawing/depths { Depths }
import ./drawing/figure { Figure }
import ./drawing/plaits { Plait }
import ./drawing/shapes { at }
import ./hands { click_at, drag_mouse, open_after, stage }
import ./rules/body { Heading }
import ./rules/herd { Herd }
import ./rules/lock { Ribbon }
import ./rules/samples
import ./stored { braid_sizes, saved_pig, store_herd }

with test_tabs

const no_braid = "There’s no braid there."

fn open_with_red_pigtail() -> BrowserTab {
  tab = open_after(["Biscuit", "Top", "Braid"])
  drag_mouse(tab, at(520.0, 470.0), at(520.0, 560.0))
  tab
}

test "of two pigtails, the near one is untied" {
  set_time_limit(120s)
  tab = open_with_red_pigtail()
  tab.click("teal ribbon")
  drag_mouse(tab, at(520.0, 325.0), at(520.0, 235.0))
  expect Set.of(braid_sizes(tab, "Biscuit")) == Set.of([(Ribbon.red, 32), (Ribbon.teal, 33)])
  for target in ["Untie", "Left"] { tab.click(target) }
  click_at(tab, at(595.0, 365.0))
  expect braid_sizes(tab, "Biscuit") == [(:red, 32)]
  expect tab.is_visible("Patience 114 of 135")
}

test "a pigtail on the far side can't be untied until the table is turned" {
  set_time_limit(120s)
  tab = open_with_red_pigtail()
  for target in ["Untie", "Left"] { tab.click(target) }
  click_at(tab, at(595.0, 340.0))
  expect braid_sizes(tab, "Biscuit") == [(:red, 32)]
  expect tab.is_visible(no_braid) and tab.is_visible("Patience 127 of 135")
  tab.click("Right")
  click_at(tab, at(517.0, 365.0))
  expect braid_sizes(tab, "Biscuit").is_empty()
}

// Biscuit has a braid in each ribbon, tied anywhere and pulled any way.
fn braided_herd(seed: u64) -> Herd {
  var animals = Herd(), luck = random.new(seed)
  for ribbon in Ribbon.all {
    place = body.skin_at(0.45 + 0.4 * luck.float(), 200.0 * luck.float() - 100.0).position
    spots = body.spots_where(root => root.position.distance_to(place) < 20.0)
    heading = Heading(luck.below(360))
    animals.groom(1, :braid(Map.of(spots, spot => (spot, heading)), ribbon))
  }

  animals
}

fn is_knot_of(ribbon: Ribbon, pixel: TestColor) -> Bool {
  color = plaits.color_of(ribbon).lit(0.2)
  [color.r - F64(pixel.r), color.g - F64(pixel.g), color.b - F64(pixel.b)].all(it => it.abs() < 2.0)
}

// Whether any of a braid is near this point, and not behind the body.
fn could_show(plait: Plait, figure: Figure, lens: Camera, point: Point) -> Bool {
  sight = Depths(lens)
  hair = figure.tufts.filter(it => it.lock.braid == plait.braid).flat_map(it => it.strand.points)
  (plait.points + hair).any(it => {
    (lens.project(it) - point).length() < 25.0 * lens.scale and not sight.is_buried(it)
  })
}

test "from any side, a bow that shows is untied, and a braid that's hidden never is" {
  set_time_limit(240s)
  angle = each(Angle.all)
  (animals, lens) = (braided_herd(u64(angle.pose.turn + angle.pose.tilt + 180)), Camera(angle.pose))
  before = animals.pigs.get(1) else panic("Biscuit is missing")
  figure = Figure(before.genes, before.coat)
  tab = open_after(["Biscuit", "Untie", angle.label])
  box = tab.bounding_box(stage)
  var bows = 0
  for end in figure.plaits.flat_map(it => [it.points[0], it.points[it.points.size - 1]]) {
    point = lens.project(end)
    store_herd(tab, animals)
    place = Fit(at(box.width, box.height)).to_box(point)
    pixel = tab.color_at(stage, place.x, place.y)
    click_at(tab, at(box.x, box.y) + place)
    after = saved_pig(tab, "Biscuit")
    untied = figure.plaits.filter(it => not after.coat.braids().has(it.braid))
    expect untied.all(it => could_show(it, figure, lens, point))
    expect untied.is_empty() == (after == before)
    if Ribbon.all.first_where(it => is_knot_of(it, pixel)) is some(ribbon) {
      expect untied.map(it => it.braid.ribbon) == [ribbon]
      bows += 1
    }
  }

  expect bows > 0
}

test "of two plaits that overlap beyond the rump, the near one is untied, even by its tassel" {
  set_time_limit(120s)
  var animals = Herd()
  for (around, ribbon) in [(-30.0, Ribbon.teal), (30.0, Ribbon.red)] {
    place = body.skin_at(0.85, around).position
    animals.groom(
      1,
      samples.braid_of(body.spots_where(it => it.position.distance_to(place) < 18.0), ribbon),
    )
  }

  biscuit = animals.pigs.get(1) else panic("Biscuit is missing")
  figure = Figure(biscuit.genes, biscuit.coat)
  tab = open_after(["Biscuit", "Untie"])
  box = tab.bounding_box(stage)
  for (angle, far) in [(Angle.left, Ribbon.red), (Angle.right, Ribbon.teal)] {
    tab.click(angle.label)
    near = figure.plaits.first_where(it => it.braid.ribbon != far) else panic("there are two")
    last = near.points.size - 1
    for aimed in [near.points[last - 2], near.points[last - 1].toward(near.points[last], 3.8)] {
      store_herd(tab, animals)
      point = Camera(angle.pose).project(aimed)
      click_at(tab, at(box.x, box.y) + Fit(at(box.width, box.height)).to_box(point))
      expect braid_sizes(tab, "Biscuit").map(it => it.0) == [far]
    }
  }
}
