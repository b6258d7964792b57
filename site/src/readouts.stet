// The panels of figures.
import ./outlook { Outlook }
import ./play
import ./rules/census { Ledger, Sounding, Survey }
import ./rules/drops { Drops, Dye }
import ./rules/previews { Forecast }

pub view Totals() {
  live ledger = Ledger(play.world.hill)
  live survey = Survey(play.world.hill)

  <header class="panel totals">
    <h1>"Fill, Spill and Merge"</h1>
    <dl>
      <Figure label="In pools" count={@ledger.in_pools}/>
      <Figure label="In falls" count={@ledger.in_falls}/>
      <Figure label="Off the hill" count={@ledger.gone}/>
      <Figure label="Released" count={@ledger.released}/>
    </dl>
    <p class="muted wide-only">{describe_survey(@survey)}</p>
  </header>
}

// A preview changes the card's words and never its size. Otherwise the card could grow over the
// pointer, which would end the preview and shrink it again.
pub view PoolCard(pool: Sounding?, outlook: Outlook) {
  <aside class="panel pool" aria-label="The pool under the pointer">
    if pool is some(found) {
      <h2>{title_of(found)}</h2>
      <dl class="water"><DyeFigures drops={found.water}/></dl>
      <p class="muted">{describe_room(found.room)}</p>
    }
    if outlook.pointed is some(forecast) { <RouteFigures forecast={forecast}/> }
    if play.hand.lip is some(lip) {
      <RimFigures title="The rim under the tool" lip={lip} new_rise={outlook.new_rise}/>
    } else if pool?.outlet is some(lip) {
      <RimFigures title="Its outlet" lip={lip} new_rise={none}/>
    }
  </aside>
}

view RouteFigures(forecast: Forecast) {
  (now, after) = (forecast.now, forecast.after)

  <div class="route">
    <h3 class.changed={after is not none}>{describe_route(forecast)}</h3>
    <dl>
      <Change
        label="Spillways"
        now={now.stages.size}
        after={after.map(route => Int(route.stages.size))}
      />
      <Change label="Room" now={now.room} after={after?.room}/>
    </dl>
  </div>
}

view RimFigures(title: Str, lip: Size, new_rise: Int?) {
  stain = play.world.hill.stains[lip]

  <div class="rim">
    <h3>{title}</h3>
    <dl><Change label="Height" now={play.world.hill.stone.rise(lip)} after={new_rise}/></dl>
    <dl class="stain"><Figure label="Stain" count={stain.total()}/><DyeFigures drops={stain}/></dl>
  </div>
}

view DyeFigures(drops: Drops) {
  for dye in Dye.all {
    if drops.count(dye) > 0 {
      <Figure class="dye dye-{dye.name}" label={dye.label} count={drops.count(dye)}/>
    }
  }
}

// A figure, and what it would be after the stroke that's previewed.
view Change(label: Str, now: Int, after: Int?) {
  <div>
    <dt>{label}</dt>
    <dd class="number">
      {now.with_commas()}
      if after is some(count) { <span class="changed">" → {count.with_commas()}"</span> }
    </dd>
  </div>
}

view Figure(label: Str, count: Int, ...div) {
  <div ...><dt>{label}</dt><dd class="number">{count.with_commas()}</dd></div>
}

fn describe_survey(survey: Survey) -> Text {
  wet = survey.wet_basins.with_noun("basin is", "basins are")
  match survey.lakes {
    0 => "{wet} wet, and there are no lakes."
    1 => "{wet} wet. One lake joins {survey.largest_lake} of them."
    else => "{wet} wet. The largest of {survey.lakes} lakes joins {survey.largest_lake} of them."
  }
}

fn title_of(pool: Sounding) -> Text {
  if pool.water.total() == 0 { return "A dry basin" }
  if pool.basins.size == 1 { "A pool" } else { "A lake of {pool.basins.size} basins" }
}

fn describe_room(room: Int) -> Text {
  if room == 0 { return "Full to its lowest lip, which is ringed." }
  "{room.with_noun("drop", "drops")} short of its lowest lip, which is ringed."
}

fn describe_route(forecast: Forecast) -> Str {
  if forecast.after is none { return "Its route to the sea" }
  if forecast.turned() is none { "Spillways would stay the same" } else { "Its route would turn" }
}
