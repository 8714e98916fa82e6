// The pause menu, which is also where the game is explained.
import widgets/dialog
import widgets/shortcuts
import ../game
import ../keys
import ../rules/weighing { husk_penalty }
import ../words

pub view Pause() {
  (plan, kind) = (game.evening.plan, game.evening.kind)

  <dialog.Dialog
    aria-label="Paused"
    on.close={game.resume()}
    on.keydown={keys.press_in_pause(event)}
  >
    <h2>"Paused. The sun will wait."</h2>
    <ul>
      <li>
        <strong>"Hold to pour. "</strong>
        "Use Space, the mouse or a finger. The stream thickens as you hold, and a thick one "
        "shelters its husks, so let go now and then."
      </li>
      <li>
        <strong>"Read the grass. "</strong>
        "Gusts come from the left. As the wind rises, the grass leans and turns from green to "
        "lime, gold, silver and violet."
        if kind == :usual {
          " At Middle, pour {plan.name} in {words.story_of(plan).sheen}."
        }
      </li>
      <li>
        <strong>"Raise and lower. "</strong>
        "The basket has three heights, and the gauge marks each one's breeze. Go High in light air "
        "and Low in a hard wind."
        if kind == :shifting {
          " This wind needs all three, so move before each gust arrives."
        }
      </li>
      <li>
        <strong>"Pour again, or weigh. "</strong>
        "Whatever lands on the mat can have another pass before sunset. The rest is gone."
      </li>
      <li>
        <strong>"Stop when you like. "</strong>
        "From your first pour until sunset, you can weigh with W or from this menu. Whatever is in "
        "the basket goes into the sack, husks and all."
      </li>
      <li>
        <strong>"Aim for 100. "</strong>
        "Each percent of your seed that's lost costs 1 point, and each percent of husk in the "
        "sack costs {husk_penalty}."
      </li>
    </ul>
    <shortcuts.Sheet class="keys" commands={keys.commands}/>
    <footer>
      if game.evening.score_if_weighed() is some(score) {
        <div class="offer">
          <p id="offer">"Weighed now, this would score " <strong>"{score}"</strong> "."</p>
          <button aria-describedby="offer" on.click={game.weigh()}>"Weigh now"</button>
        </div>
      }
      <button on.click={game.show_title()}>"All crops"</button>
      <button on.click={game.begin(plan, kind)}>"Start over"</button>
      <button class="primary" autofocus on.click={game.resume()}>"Carry on"</button>
    </footer>
  </dialog.Dialog>
}
