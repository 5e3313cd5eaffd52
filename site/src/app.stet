import widgets/dialog
import widgets/toasts
import ./game
import ./saving
import ./story/tableau
import ./views/adult { Adult }
import ./views/basket { Basket }
import ./views/nest { Nest }
import ./views/notice { Notice }
import ./views/result { Result }
import ./views/scene { Scene }
import ./views/standing { Standing }
import ./views/talks { Talks }
import ./views/today { Today }
import ./views/toolbar { Toolbar }

// Nothing but a hatching, a vote or a release writes to the save, and none goes round the test that
// keeps one tab from writing over another's game.
claim never uses Storage.set except [game.hatch, game.call_vote, game.release]
claim never uses Storage.set except [saving.take_step]

// No adult is released unless the keeper has said yes.
claim before game.release(_) { dialog.confirm returned true }

view Page() {
  <div class="page light">
    <header class="masthead">
      <h1>"Three Heads, One Stomach"</h1>
      if not game.is_at_nest and game.phase.pet_at_vote() is some(pet) {
        <Today name={game.name} pet={pet}/>
      }
      <Toolbar/>
    </header>
    if saving.damage is some(damage) { <Notice damage={damage}/> }
    if game.is_at_nest { <Nest/> } else { <Game/> }
    <dialog.ConfirmDialog/>
    <toasts.ToastList/>
  </div>
}

view Game() {
  live shown = tableau.of(game.phase)

  <main class="game">
    <div class="stage">
      <Scene tableau={@shown} name={game.name}/>
      <Tray/>
    </div>
    <Standing pet={game.told.pet} offers={game.told.offers}/>
  </main>
}

view Tray() {
  <div id="tray" class="sheet tray" tabindex="-1">
    match game.phase {
      :choosing(pet, offers) => <Basket pet={pet} offers={offers}/>
      :talks(_, spoken) => <Talks lines={spoken}/>
      :result(episode) => <Result episode={episode}/>
      :adult(life) => <Adult life={life}/>
    }
  </div>
}
