import ./game
import ./story/tableau
import ./views/nest { Nest }
import ./views/scene { Scene }

view Page() {
  <div class="page light">
    <header class="masthead"><h1>"Three Heads, One Stomach"</h1></header>
    if game.has_hatched {
      <main><Scene tableau={tableau.at_rest(game.life.pet)} name={game.name}/></main>
    } else {
      <Nest/>
    }
  </div>
}
