// The last screen.
import ../game
import ../rules/life { Life }
import ../story/epilogue

pub view Adult(life: Life) {
  <div class="epilogue">
    <h2>{epilogue.full_name(life)}</h2>
    <p>{epilogue.story(life.pet.fate())}</p>
  </div>
  <footer class="controls">
    <Figures life={life}/>
    <button class="primary" on.click={game.visit_nest()}>"Raise another"</button>
  </footer>
}

pub view Figures(life: Life) {
  <dl>
    for (label, figure) in epilogue.figures(life) key label {
      <div><dt>{label}</dt><dd>"{figure}"</dd></div>
    }
  </dl>
}
