import ./game
import ./story/tableau
import ./views/basket { Basket }
import ./views/nest { Nest }
import ./views/result { Result }
import ./views/scene { Scene }
import ./views/talks { Talks }

view Page() {
  <div class="page light">
    <header class="masthead"><h1>"Three Heads, One Stomach"</h1></header>
    if game.has_hatched { <main><Stage/></main> } else { <Nest/> }
  </div>
}

view Stage() {
  live shown = match game.episode {
    some(episode) if not game.spoken.is_empty() => tableau.haggled(episode, game.spoken)
    some(episode) => tableau.decided(episode)
    none => tableau.tempted(game.life.pet, game.offers)
  }

  <div class="stage">
    <Scene tableau={@shown} name={game.name}/>
    <div class="sheet tray" tabindex="-1">
      if not game.spoken.is_empty() {
        <Talks lines={game.spoken}/>
      } else if game.episode is some(episode) {
        <Result episode={episode}/>
      } else {
        <Basket pet={game.life.pet}/>
      }
    </div>
  </div>
}
