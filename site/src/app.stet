import ./game
import ./story/tableau
import ./views/basket { Basket }
import ./views/nest { Nest }
import ./views/result { Result }
import ./views/scene { Scene }
import ./views/standing { Standing }
import ./views/talks { Talks }
import ./views/today { Today }

view Page() {
  <div class="page light">
    <header class="masthead">
      <h1>"Three Heads, One Stomach"</h1>
      if game.has_hatched and not game.pet_at_vote.is_grown() {
        <Today name={game.name} pet={game.pet_at_vote}/>
      }
    </header>
    if game.has_hatched {
      <main class="game"><Stage/><Standing pet={game.pet_as_told}/></main>
    } else {
      <Nest/>
    }
  </div>
}

view Stage() {
  live shown = match game.episode {
    some(episode) if not game.spoken.is_empty() => tableau.haggled(episode, game.spoken)
    some(episode) => tableau.decided(episode)
    none => tableau.tempted(game.life.pet, game.offers)
  }

  <div class="stage">
    <Scene tableau={@shown} name={game.name}/>
    <div class="sheet tray" tabindex="-1">
      if not game.spoken.is_empty() {
        <Talks lines={game.spoken}/>
      } else if game.episode is some(episode) {
        <Result episode={episode}/>
      } else {
        <Basket pet={game.life.pet}/>
      }
    </div>
  </div>
}
