// The panels of figures.
import ./play
import ./rules/census { Ledger, Sounding, Survey }
import ./rules/drops { Dye }

pub view Totals() {
  live ledger = Ledger(play.world.hill)
  live survey = Survey(play.world.hill)

  <header class="panel totals">
    <h1>"Fill, Spill and Merge"</h1>
    <dl>
      <Figure label="In pools" count={@ledger.in_pools}/>
      <Figure label="In falls" count={@ledger.in_falls}/>
      <Figure label="Off the hill" count={@ledger.gone}/>
      <Figure label="Released" count={@ledger.released}/>
    </dl>
    <p class="muted wide-only">{describe_survey(@survey)}</p>
  </header>
}

pub view PoolCard(pool: Sounding) {
  <aside class="panel pool" aria-label="The pool under the pointer">
    <h2>{title_of(pool)}</h2>
    <dl>
      for dye in Dye.all {
        if pool.water.count(dye) > 0 {
          <Figure class="dye dye-{dye.name}" label={dye.label} count={pool.water.count(dye)}/>
        }
      }
    </dl>
    <p class="muted">{describe_room(pool.room)}</p>
  </aside>
}

view Figure(label: Str, count: Int, ...div) {
  <div ...><dt>{label}</dt><dd class="number">{count.with_commas()}</dd></div>
}

fn describe_survey(survey: Survey) -> Text {
  wet = survey.wet_basins.with_noun("basin is", "basins are")
  match survey.lakes {
    0 => "{wet} wet, and there are no lakes."
    1 => "{wet} wet. One lake joins {survey.largest_lake} of them."
    else => "{wet} wet. The largest of {survey.lakes} lakes joins {survey.largest_lake} of them."
  }
}

fn title_of(pool: Sounding) -> Text {
  if pool.water.total() == 0 { return "A dry basin" }
  if pool.basins.size == 1 { "A pool" } else { "A lake of {pool.basins.size} basins" }
}

fn describe_room(room: Int) -> Text {
  if room == 0 { return "Full to its lowest lip, which is ringed." }
  "{room.with_noun("drop", "drops")} short of its lowest lip, which is ringed."
}
