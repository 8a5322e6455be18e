// An animal's whorls, and the line of the one that's chosen.
import ../rules/studbook { Entry, Link }
import ../state/hutch
import ./coat_map { Legend }
import ./whorl_map { WhorlMap }
import ./words

pub view Tracing(id: Int, entry: Entry, on.open: Int) {
  var chosen: Size? = none

  <div id="own-map">
    <WhorlMap name={entry.name} whorls={entry.whorls} marked={@chosen} on.choose={@chosen = value}/>
    <Legend is_of_whorls/>
  </div>
  <div class="whorls" role="group" aria-label="Whorl to trace">
    for index, whorl in entry.whorls key index {
      <button class="small" aria-pressed={@chosen == index} on.click={@chosen = index}>
        {words.whorl(index, whorl)}
      </button>
    }
  </div>
  if @chosen is some(index) {
    <Line whorl={Link { id, index }} on.open={on.open(value)}/>
  } else {
    <p>"Choose a whorl to see who passed it down."</p>
  }
}

view Line(whorl: Link, on.open: Int) {
  live book = hutch.herd.book
  live line = @book.line_of(whorl)

  <h3>"The line of whorl {whorl.index + 1}"</h3>
  <ol id="line" aria-label="Who passed it down, nearest first">
    for link in @line key link.id row_height 130 {
      carrier = @book.entry(link.id)
      <li>
        <div><WhorlMap name={carrier.name} whorls={carrier.whorls} marked={link.index}/></div>
        <button class="link" on.click={on.open(link.id)}>
          {words.mention(link.id, hutch.herd)}
        </button>
      </li>
    }
  </ol>
  <p id="origin" role="status">
    if @book.bringer_of(whorl) is some(bringer) {
      "{hutch.herd.name_of(bringer)} brought this whorl to the herd."
    } else {
      "Origin not recorded"
    }
  </p>
}
