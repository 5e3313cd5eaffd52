// The last screen.
import ../game
import ../rules/fate
import ../rules/life { Life }
import ../story/epilogue

pub view Adult(name: Str, life: Life) {
  live outcome = fate.of(life.pet.council.trust)

  <div class="epilogue">
    <h2>"{name} {epilogue.title(@outcome)}"</h2>
    <p>{epilogue.story(@outcome)}</p>
  </div>
  <footer class="controls">
    <Figures life={life}/>
    <button class="primary" on.click={game.visit_nest()}>"Raise another"</button>
  </footer>
}

pub view Figures(life: Life) {
  <dl>
    for (label, figure) in epilogue.figures(life) key label {
      <div><dt>{label}</dt><dd>"{figure}"</dd></div>
    }
  </dl>
}
