// One animal's page in the stud book.
import extra/tree_view { Item }
import ../rules/studbook { Arrival }
import ../state/hutch
import ./tracing { Tracing }
import ./words

table how_it_came(arrival: Arrival) -> Str {
  :founder    => "a founder of the herd"
  :adopted    => "adopted"
  :born(_)    => "born here"
  :unrecorded => "who left before this book was kept"
}

pub view BookEntry(id: Int, on.open: Int) {
  live book = hutch.herd.book

  entry = @book.entries.get(id) else return

  <article class="panel" id="entry" aria-labelledby="entry-name">
    <header class="row">
      <hgroup>
        <h2 id="entry-name" tabindex="-1">{entry.name}</h2>
        <p>"No. {words.number(id)}. A {entry.sex.name}, {how_it_came(entry.arrival)}."</p>
      </hgroup>
      if not hutch.herd.pigs.has(id) { <span class="badge warning">"Has left"</span> }
    </header>
    <div class="halves">
      <section>
        <h3>"Whorls"</h3>
        if entry.whorls.is_empty() {
          <p class="muted">"No whorls are recorded."</p>
        } else {
          <Tracing id={id} entry={entry} on.open={on.open(value)}/>
        }
      </section>
      <section>
        <h3>"Parents and grandparents"</h3>
        <Pedigree id={id} on.open={on.open(value)}/>
        <h3>"Pups"</h3>
        <Pups id={id} on.open={on.open(value)}/>
      </section>
    </div>
  </article>
}

view Pedigree(id: Int, on.open: Int) {
  live items = elders(id, "", 2)

  if @items.is_empty() {
    <p class="muted">"No parents are recorded."</p>
  } else {
    <tree_view.Tree
      items={@items}
      label="Parents and grandparents"
      selects_branches={true}
      on.select={on.open(animal_at(value))}
    />
  }
}

// One animal may be in a tree twice, so an item's id is its path, such as "/5/0".
fn elders(id: Int, path: Str, generations: Int) -> List<Item> {
  if generations == 0 { return [] }
  parents = hutch.herd.book.parents_of(id) else return []
  [("Mother", parents.mother), ("Father", parents.father)].map(((role, elder)) => Item {
    id: "{path}/{elder}",
    label: "{role}: {words.mention(elder, hutch.herd)}",
    children: elders(elder, "{path}/{elder}", generations - 1),
    starts_open: true,
  })
}

fn animal_at(path: Str) -> Int {
  path.cut_last('/').1?.to_int() else panic("a path ends with an id")
}

view Pups(id: Int, on.open: Int) {
  live pups = hutch.herd.book.pups_of(id)

  if @pups.is_empty() {
    <p class="muted">"No pups."</p>
  } else {
    <ul id="pups">
      for pup in @pups {
        <li>
          <button class="link" on.click={on.open(pup)}>{words.mention(pup, hutch.herd)}</button>
        </li>
      }
    </ul>
  }
}
