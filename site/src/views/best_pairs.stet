import extra/data_table
import ../rules/forecast { Goal }
import ../rules/studbook { Parents }
import ../state/hutch
import ../state/prospects
import ./words

const columns = [
  data_table.column("names", "Sow and boar", cell_class: "wrap", has_data: false),
  data_table.column("pups", "Pups in 1,000", sortable: false),
]

var goal = Goal.mohawk

pub view BestPairs(mother_id: Int?, father_id: Int?, on.choose: Parents) {
  live ranking = prospects.odds.map(odds => forecast.best_pairs(odds, @goal))
  live table =
    data_table.table(@ranking, it => "{it.pair.mother}-{it.pair.father}", columns, is_paged: false)

  task work_out {
    restart on prospects.crosses

    prospects.bring_up_to_date()
  }

  <section class="panel" id="best-pairs" aria-label="Best pairs">
    <header class="row">
      <h2>"Best pairs"</h2>
      <div class="segmented" role="group" aria-label="Goal">
        for choice in Goal.all {
          <button aria-pressed={@goal == choice} on.click={@goal = choice}>{choice.label}</button>
        }
      </div>
    </header>
    if prospects.crosses.is_empty() {
      <p class="advice">"There’s no grown sow and boar who aren’t close family. Try adopting."</p>
    } else {
      if @ranking is some(rows) and rows.all(it => it.pups == 0) {
        <p class="advice">"No pair’s imagined pups have {@goal.outcome}. Try adopting."</p>
      }
      <data_table.Table table={@table} label="Best pairs for {@goal.outcome}" cards={false}>
        view cell(row, field) {
          if field == "names" {
            <button
              class="link row-link"
              aria-current={row.pair.mother == mother_id and row.pair.father == father_id}
              on.click={on.choose(row.pair)}
            >
              {words.couple(row.pair, hutch.herd)}
            </button>
          } else {
            {row.pups.with_commas()}
          }
        }
      </data_table.Table>
    }
  </section>
}
