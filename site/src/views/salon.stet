import ../state/bench
import ../state/hutch
import ./patience { Patience }
import ./profile { Profile }
import ./roster { Roster }
import ./stage { Stage }
import ./toolbar { Toolbar }
import ./visit { Wish, WishInBrief }

pub view Salon(on.look_up: Int) {
  <WishInBrief/>
  <div class="workspace">
    <Roster/>
    if bench.pig is some(pig) {
      <section class="bench" aria-label="Grooming table">
        <Patience pig={pig}/>
        <Stage key={pig.id} pig={pig}/>
        <Toolbar pig={pig}/>
      </section>
      <div class="sidebar">
        <Wish/>
        if hutch.herd.pigs.get(pig.id) is some(as_saved) {
          <Profile pig={as_saved} on.look_up={on.look_up(pig.id)}/>
        }
      </div>
    }
  </div>
}
