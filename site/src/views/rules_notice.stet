// The question that a save from other rules has to wait for.
import widgets/dialog
import ../play

// Escape does nothing, since either answer replaces the save.
pub view RulesNotice() {
  <dialog.AlertDialog aria-labelledby="rules-notice" on.close={{}}>
    <h2 id="rules-notice">"The rules have changed"</h2>
    <p>
      "Your game was saved under other rules. It has been played again under the present ones, so its figures may differ."
    </p>
    if play.lost_decisions > 0 {
      <p class="alert warning">
        "{play.lost_decisions.with_noun("decision", "decisions")} could no longer be made."
      </p>
    }
    <p>"You can carry on with this shop, or give it up for a new one."</p>
    <footer>
      <button on.click={play.start_over()}>"Start a new game"</button>
      <button class="primary" autofocus on.click={play.carry_on()}>"Carry on"</button>
    </footer>
  </dialog.AlertDialog>
}
