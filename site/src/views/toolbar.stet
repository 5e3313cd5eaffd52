// The buttons at the top of the page, and the dialogs that they open.
import icons { Icon }
import widgets/dialog
import widgets/tooltips
import ../game
import ./diary { Diary }
import ./help { Help }

type Book = diary | help

pub view Toolbar() {
  var open: Book? = none

  <div class="tools">
    <Tool label="How to play" icon={icons.circle_question_mark} on.click={@open = :help}/>
    <Tool label="Diary" icon={icons.book_open} on.click={@open = :diary}/>
    <Tool label="New egg" icon={icons.egg} on.click={game.visit_nest()}/>
  </div>
  <tooltips.Tooltips/>
  match @open {
    some(:help) => <Booklet title="How to play" on.close={@open = none}><Help/></Booklet>
    some(:diary) => <Booklet title="{game.name}'s diary" on.close={@open = none}>
      <Diary
        episodes={game.life.episodes.filter(episode => episode.before.turn < game.pet_as_told.turn)}
      />
    </Booklet>
    none => {}
  }
}

view Tool(label: Str, icon: icons.Drawing, ...button) {
  <button class="ghost icon" aria-label={label} data-tip={label} ...><Icon name={icon}/></button>
}

view Booklet(title: Str, children: view(), on.close) {
  <dialog.Dialog class="booklet" aria-label={title} on.close={on.close()}>
    <header>
      <h2>{title}</h2>
      <button class="ghost icon" aria-label="Close" on.click={on.close()}>
        <Icon name={icons.x}/>
      </button>
    </header>
    children()
  </dialog.Dialog>
}
