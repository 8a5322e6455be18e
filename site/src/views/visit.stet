import icons { Icon }
import widgets/dialog
import ../rules/guestbook { Visitor }
import ../rules/pig { Pig }
import ../state/visits { Report }
import ./likeness { Likeness }

// Who is coming, and whether anyone is ready for them.
pub view Wish() {
  live visitor = visits.book.expected

  <section class="wish" class.met={visits.star is not none} aria-label="The next visit">
    <small>"Visit {visits.book.visit} · {@visitor.called} would love to see"</small>
    <h3>{@visitor.wish.title}</h3>
    <p role="status">
      if visits.star is some(star) {
        <Icon name={icons.circle_check}/>
        "{star.name} is ready to be seen."
      } else {
        {@visitor.wish.recipe}
      }
    </p>
    <small class="later">
      "Then: {visits.book.after_that(visits.star is not none).wish.title}"
    </small>
  </section>
}

// On a narrow screen the wish is below the table, so this names it above.
pub view WishInBrief() {
  <p id="wish-in-brief">"Wished for: " <strong>{visits.book.expected.wish.title}</strong></p>
}

pub view Signatures() {
  <span class="signatures" id="signatures">
    <Icon name={icons.book_heart}/>
    "Guest book: {visits.book.signed.size} of {Visitor.all.size}"
  </span>
}

pub view VisitReport(report: Report) {
  <dialog.AlertDialog aria-label="The visit" on.close={visits.close_report()}>
    <div class="report">
      if report.star is some(star) {
        <div class="star"><Likeness pig={star}/></div>
        <h2>"“{report.visitor.remark}”"</h2>
        <p>"{report.visitor.called} admired {star.name}, and signed the guest book."</p>
      } else {
        <h2>"{report.visitor.called} came by"</h2>
        <p>
          "Nobody was on show with the style they’d hoped for: {report.visitor.wish.title}. They’ll call again."
        </p>
      }
      if report.has_filled_book {
        <p class="alert success">"The guest book is full. Yours is the finest salon in town!"</p>
      }
      if not report.pups.is_empty() { <Births pups={report.pups}/> }
      <p class="muted">"A week goes by. Hair grows, cowlicks spring back and patience returns."</p>
      <button class="primary" autofocus on.click={visits.close_report()}>"Carry on"</button>
    </div>
  </dialog.AlertDialog>
}

view Births(pups: [Pig]) {
  <h3>"The litter has arrived"</h3>
  <ul class="births">
    for pup in pups {
      <li><Likeness pig={pup}/>{pup.name}</li>
    }
  </ul>
}
