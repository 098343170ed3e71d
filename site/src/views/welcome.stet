// What the notebook shows before the first pinch.
import ../game

pub view Welcome() {
  <div class="leaves welcome">
    <h2>"The water is too green to count them."</h2>
    <ol>
      <li><b>"Throw a pinch of flakes."</b>" Two or three goldfish will come up."</li>
      <li><b>"Say who’s new and who’s back."</b>" No two have quite the same patches and fins."</li>
      <li>
        <b>"Guess how many live here,"</b>" counting any that never rose. Then the pond clears."
      </li>
    </ol>
  </div>
  <footer>
    <button class="primary" on.click={game.move_on()}>"Throw the first pinch"</button>
  </footer>
}
