import widgets/dialog
import widgets/toasts
import ./game
import ./saving
import ./story/tableau
import ./views/adult { Adult }
import ./views/basket { Basket }
import ./views/nest { Nest }
import ./views/notice { Notice }
import ./views/result { Result }
import ./views/scene { Scene }
import ./views/standing { Standing }
import ./views/talks { Talks }
import ./views/today { Today }
import ./views/toolbar { Toolbar }

// Nothing but a hatching, a vote or a release writes to the save, and none goes round the test that
// keeps one tab from writing over another's game.
claim never uses Storage.set except [game.hatch, game.call_vote, game.release]
claim never uses Storage.set except [saving.take_step]

// No adult is released unless the keeper has said yes.
claim before game.release(_) { dialog.confirm returned true }

view Page() {
  <div class="page light">
    <header class="masthead">
      <h1>"Three Heads, One Stomach"</h1>
      if not game.is_at_nest and not game.pet_at_vote.is_grown() {
        <Today name={game.name} pet={game.pet_at_vote}/>
      }
      <Toolbar/>
    </header>
    if saving.damage is some(damage) { <Notice damage={damage}/> }
    if game.is_at_nest { <Nest/> } else { <Game/> }
    <dialog.ConfirmDialog/>
    <toasts.ToastList/>
  </div>
}

view Game() {
  live shown = match game.episode {
    some(episode) if not game.spoken.is_empty() => tableau.haggled(episode, game.spoken)
    some(episode) => tableau.decided(episode)
    none if game.life.pet.is_grown() => tableau.grown(game.life.pet)
    none => tableau.tempted(game.life.pet, game.offers)
  }

  <main class="game">
    <div class="stage">
      <Scene tableau={@shown} name={game.name}/>
      <Tray/>
    </div>
    <Standing pet={game.pet_as_told} offers={game.offers_as_told}/>
  </main>
}

view Tray() {
  <div id="tray" class="sheet tray" tabindex="-1">
    match game.episode {
      some(_) if not game.spoken.is_empty() => <Talks lines={game.spoken}/>
      some(episode) => <Result episode={episode}/>
      none if game.life.pet.is_grown() => <Adult name={game.name} life={game.life}/>
      none => <Basket pet={game.life.pet}/>
    }
  </div>
}
