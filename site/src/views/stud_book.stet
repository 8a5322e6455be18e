// The room where every animal that has lived in the herd can be looked up.
import fields
import extra/data_table
import ../state/hutch
import ./book_entry { BookEntry }
import ./words

data Listing { id: Int, number: Int, name: Text, status: Text }
Listing is fields.Fields

const columns = [
  data_table.column("number", "No.", sortable: false),
  data_table.column("name", "Name", sortable: false, cell_class: "wrap"),
  data_table.column("status", "Status", sortable: false),
]

var open_id = 0

pub fn open_entry(id: Int) {
  @open_id = id
  Window.focus("entry-name")
}

pub view StudBook() {
  live listings = hutch.herd.book.ids().map(id => Listing {
    id,
    number: words.number(id),
    name: hutch.herd.name_of(id),
    status: if hutch.herd.pigs.has(id) { "In the herd" } else { "Has left" },
  })

  live table = data_table.table(@listings, it => "{it.id}", columns)

  // A save from before the book, or another tab's new game, may not have the animal that was open.
  live shown_id = if hutch.herd.book.entries.has(@open_id) { @open_id } else { @listings[0].id }

  <div class="stud-book">
    <section class="panel" id="contents" aria-label="Every animal">
      <hgroup>
        <h2>"Stud book"</h2>
        <p>"{@listings.size.with_noun("animal", "animals")}, in order of arrival"</p>
      </hgroup>
      <data_table.Search table={@table}/>
      <data_table.Table table={@table} label="Animals" cards={false} class="listings">
        view cell(listing, field) {
          if field == "name" {
            <button
              class="link row-link"
              aria-label={words.mention(listing.id, hutch.herd)}
              aria-current={listing.id == @shown_id}
              on.click={open_entry(listing.id)}
            >
              {listing.name}
            </button>
          } else {
            {@table.cell_text(listing, field)}
          }
        }
      </data_table.Table>
      <data_table.Footer table={@table}/>
    </section>
    <BookEntry key={@shown_id} id={@shown_id} on.open={open_entry(value)}/>
  </div>
}
