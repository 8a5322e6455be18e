import ../state/chosen
import ../state/hutch
import ./likeness { Likeness }

// The whole herd, to choose who comes out.
pub view Roster() {
  <ul class="roster" aria-label="The herd">
    for id, pig in hutch.herd.pigs {
      <li>
        <button
          class="plain tile"
          aria-label={pig.name}
          aria-pressed={chosen.pig?.id == id}
          on.click={chosen.bring_out(id)}
        >
          <Likeness pig={pig}/>
          <span>{pig.name}</span>
          if pig.is_away { <small>"hiding"</small> }
        </button>
      </li>
    }
  </ul>
}
