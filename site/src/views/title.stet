// The first screen, where a crop is chosen while Grandmother works behind it.
import icons { Icon }
import ../game
import ../paint/grass
import ../records
import ../rules/plan { Plan }
import ../rules/weather { WindKind }
import ../words
import ./stars { Stars }

pub view Title() {
  <div class="title">
    <hgroup>
      <h1>"Waiting for " <br/> "the Breeze"</h1>
      <p>
        "Pour your grain when the wind is just right. The husks blow away, and the seed falls on your mat."
      </p>
    </hgroup>
    <div class="kinds segmented" role="group" aria-label="Choose a wind">
      for kind in WindKind.all {
        <button aria-pressed={kind == game.chosen_kind} on.click={game.choose_kind(kind)}>
          {words.name_of_kind(kind)}
        </button>
      }
    </div>
    <section aria-label="Choose a crop">
      for plan in Plan.all { <CropCard plan={plan} kind={game.chosen_kind}/> }
    </section>
  </div>
}

view CropCard(plan: Plan, kind: WindKind) {
  story = words.story_of(plan)
  best = records.best_for(plan, kind)
  sheen = grass.color_in(plan.breeze.at(0.4))

  <button
    class="crop plain"
    aria-label="Winnow {plan.name}"
    aria-describedby="blurb-{plan.name} best-{plan.name}"
    autofocus={plan == (game.last_plan else :wheat)}
    on.click={game.begin(plan, kind)}
  >
    <strong><Icon name={icons.play}/>{story.title}</strong>
    <span class="best" id="best-{plan.name}">
      if best is some(score) { <span class="score">"{score}"</span> }
      <Stars score={best}/>
    </span>
    <span class="blurb" id="blurb-{plan.name}">{words.blurb_of(plan, kind)}</span>
    <span class="sheen">
      if kind == :usual {
        <svg viewBox="0 0 2 2" aria-hidden="true">
          <circle cx="1" cy="1" r="1" fill="rgb({sheen.red} {sheen.green} {sheen.blue})"/>
        </svg>
        "Pour in {story.sheen} grass"
      } else {
        "Use all three heights"
      }
    </span>
  </button>
}
