// The weighing at the end of an evening.
import fields
import extra/data_table
import widgets/dialog
import ../game
import ../keys
import ../rules/evening { Evening }
import ../rules/grandmother
import ../rules/plan { Plan }
import ../rules/weather { WindKind }
import ../rules/weighing { Permille, Score, Weighing, husk_penalty, star_scores, stars_for }
import ../words
import ./challenge { Challenge }
import ./grace { Grace }
import ./landing { Landing }
import ./stars { Stars }

pub view Outcome(is_best: Bool) {
  // The wind goes on blowing behind the dialog, so this keeps the evening as it's weighed.
  var evening = game.evening.at_the_scales()
  live weighing = @evening.weighing()
  live score = @weighing.score()
  live score_to_beat = grandmother.score_to_beat(@evening)

  <Grace>
    <dialog.AlertDialog
      class="outcome"
      aria-label="The weighing"
      on.close={game.show_title()}
      on.keydown={keys.disarm_repeat(event)}
    >
      <header>
        <p class="score">"{@score}"</p>
        <div>
          <p class="rank">
            <Stars score={@score}/>
            if @evening.kind == :shifting {
              <span class="kind">{words.name_of_kind(:shifting)}</span>
            }
            if is_best { <span class="record">"Your best yet"</span> }
          </p>
          <h2 tabindex="-1" autofocus>{words.praise(stars_for(@score))}</h2>
          <Rival score={@score} hers={@score_to_beat}/>
        </div>
      </header>
      <Scales weighing={@weighing}/>
      <Landing landed={@evening.floor.mat + @evening.floor.blown}/>
      if not @evening.floor.basket.is_empty() {
        <p class="unpoured">
          if @evening.ticks_left == 0 { "The sun set" } else { "You stopped" }
          " with {@evening.floor.basket.size.with_commas()} still in the basket, "
          "and they went into the sack as they were."
        </p>
      }
      if not @evening.earlier_passes.is_empty() {
        <Passes passes={@evening.earlier_passes + [@weighing]}/>
      }
      <Challenge plan={@evening.plan} number={@evening.number} kind={@evening.kind}/>
      <footer>
        <button on.click={game.show_title()}>"All crops"</button>
        <Onward plan={@evening.plan} kind={@evening.kind} score={@score}/>
      </footer>
    </dialog.AlertDialog>
  </Grace>
}

// Once there's a star for this crop, the next one is the obvious way on.
view Onward(plan: Plan, kind: WindKind, score: Score) {
  next = if stars_for(score) > 0 { plan.next() } else { none }

  <button class.primary={next is none} on.click={game.begin(plan, kind)}>"Play again"</button>
  if next is some(onward) {
    <button class="primary" on.click={game.begin(onward, kind)}>"On to {onward.name}"</button>
  }
}

view Rival(score: Score, hers: Score) {
  <p class="rival">
    if score > hers {
      "You beat Grandmother, who scored {hers} in this wind."
    } else if score == hers {
      "Grandmother scored {hers} in this wind too."
    } else {
      "Grandmother scored {hers} in this wind."
    }
    if star_scores.first_where(needed => needed > score) is some(needed) {
      " The next star is at {needed}."
    }
  </p>
}

view Scales(weighing: Weighing) {
  (kept, lost) = (weighing.kept, weighing.lost)

  <dl class="scales">
    <div class="purity">
      <dt>"Purity"</dt>
      <dd class="figure">{words.percent(weighing.purity())}</dd>
      <dd>"{kept.seeds.with_noun("seed", "seeds")} kept, {words.weight(kept.seed_weight)}"</dd>
      <dd>"{kept.husks.with_noun("husk", "husks")} kept, {words.weight(kept.husk_weight)}"</dd>
      <dd class="cost">{words.cost(husk_penalty * (1000 - weighing.purity()))}</dd>
    </div>
    <div class="loss">
      <dt>"Loss"</dt>
      <dd class="figure">{words.percent(weighing.loss())}</dd>
      <dd>"{lost.seeds.with_noun("seed", "seeds")} gone, {words.weight(lost.seed_weight)}"</dd>
      <dd>"{lost.husks.with_noun("husk", "husks")} gone, {words.weight(lost.husk_weight)}"</dd>
      <dd class="cost">{words.cost(weighing.loss())}</dd>
    </div>
  </dl>
}

data PassRow { pass: Int, seeds: Int, husks: Int, purity: Text, loss: Text, score: Int }
PassRow is fields.Fields

view Passes(passes: List<Weighing>) {
  live rows = List.filled_by(passes.size, index => row_for(index + 1, passes[index]))
  live columns = [
    ("pass", "Pass"), ("seeds", "Seeds"), ("husks", "Husks"),
    ("purity", "Purity"), ("loss", "Loss"), ("score", "Score"),
  ].map(((field, label)) => data_table.column(field, label, sortable: false, numeric: true))
  live table = data_table.table(@rows, row => "{row.pass}", @columns)

  <data_table.Table class="passes" table={@table} label="The heap after each pass" cards={false}/>
}

fn row_for(pass: Int, weighing: Weighing) -> PassRow {
  PassRow {
    pass,
    seeds: weighing.kept.seeds,
    husks: weighing.kept.husks,
    purity: words.percent(weighing.purity()),
    loss: words.percent(weighing.loss()),
    score: weighing.score(),
  }
}
