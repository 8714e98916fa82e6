// The figures and advice that lie over the picture while an evening is being played.
import icons { Icon }
import ../game
import ../grip
import ../layout
import ../rules/grain { Tally }
import ../rules/ledger { Ledger }
import ../sound
import ../words
import ../zoom
import ./choice { Choice }
import ./gauge { Gauge }
import ./height_buttons { HeightButtons }
import ./tap_button { TapButton }

pub view Hud() {
  live ledger = Ledger.of(game.evening.floor)
  live advice = if zoom.is_in_the_way {
    words.zoom_advice
  } else {
    words.advice(game.evening, grip.is_held)
  }

  <div
    class="hud"
    style.--lip-across={layout.lip_across}
    style.--ground-down={layout.ground_down}
    style.--least-width={layout.least_width}
    style.--least-height={layout.least_height}
    style.--highest-reach={layout.highest_reach}
    style.--panels-depth={layout.panels_depth}
  >
    <div class="upwind">
      <Daylight/>
      <Gauge
        plan={game.evening.plan}
        lift={game.evening.lift}
        wind_speed={game.evening.wind.speed_at(0.0)}
        tilt={game.evening.basket.tilt}
      />
    </div>
    <dl class="figures panel">
      <div>
        <dt>"Heap purity"</dt>
        <dd>
          if @ledger.heap_purity() is some(purity) { {words.percent(purity)} } else { "–" }
        </dd>
      </div>
      <div><dt>"Seed lost"</dt><dd>{words.percent(@ledger.loss_so_far())}</dd></div>
    </dl>
    if game.evening.phase == :resting { <Choice/> } else { <p class="advice panel">{@advice}</p> }
    <Controls/>
    <HeightButtons/>
    <dl class="ledger panel">
      <Place name="In the basket" tally={@ledger.basket}/>
      <Place name="In the air" tally={@ledger.air}/>
      <Place name="On the mat" tally={@ledger.mat}/>
      <Place name="Blown away" tally={@ledger.blown}/>
    </dl>
  </div>
}

view Daylight() {
  seconds = game.evening.seconds_left()

  <section class="daylight panel">
    <h1>{words.story_of(game.evening.plan).title}</h1>
    <p class="pass">"Pass {game.evening.earlier_passes.size + 1}"</p>
    if game.evening.kind == :shifting { <p class="kind">{words.name_of_kind(:shifting)}</p> }
    <p
      class="clock"
      class.late={seconds <= words.last_light_seconds}
      role="timer"
      aria-label="Time to sunset"
    >
      <Icon name={icons.sunset}/>
      "{seconds / 60}:{(seconds % 60).zero_pad(2)}"
    </p>
  </section>
}

view Controls() {
  <div class="controls">
    <TapButton
      class="control"
      aria-label="Pause and help"
      data-tip="Pause and help"
      data-tip-keys="P"
      on.press={game.pause()}
    >
      <Icon name={icons.pause}/>
    </TapButton>
    <TapButton
      class="control"
      aria-label="Sound"
      aria-pressed={sound.is_on}
      data-tip="Sound"
      data-tip-keys="M"
      on.press={sound.toggle()}
    >
      <Icon name={if sound.is_on { icons.volume_2 } else { icons.volume_x }}/>
    </TapButton>
  </div>
}

view Place(name: Str, tally: Tally) {
  <div>
    <dt>{name}</dt>
    <dd class="seeds">{tally.seeds.with_noun("seed", "seeds")}</dd>
    <dd class="husks">{tally.husks.with_noun("husk", "husks")}</dd>
  </div>
}
