import ./pig { Name }

const names: List<Name> = [
  "Waffle", "Juniper", "Nutmeg", "Pickle", "Marzipan", "Bramble", "Tofu", "Olive", "Crumpet",
  "Fennel", "Mochi", "Hazel", "Turnip", "Saffron", "Dumpling", "Poppy", "Gnocchi", "Clover",
  "Pretzel", "Quince", "Radish", "Toffee", "Sorrel", "Muffin", "Parsnip", "Fig", "Noodle",
]

// The list goes round again when it runs out, and skips any name that's in use.
pub fn name_for(id: Int, taken: [Name]) -> Name {
  start = id.floor_mod(names.size)
  (names[start..] + names[..start]).first_where(name => not taken.has(name)) else "Cavy"
}

expect name_for(1, []) == "Juniper"
expect name_for(26, ["Noodle", "Waffle"]) == "Juniper"
