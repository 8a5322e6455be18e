import ./rules/herd { Herd }
import ./views/likeness { Likeness }

var animals = Herd()

view Page() {
  <main>
    for _, pig in @animals.pigs { <Likeness pig={pig}/> }
  </main>
}
