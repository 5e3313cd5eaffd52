// The buttons at the top of the page, and the dialogs that they open.
import icons { Icon }
import widgets/tooltips
import ../game
import ./album { Album }
import ./booklet { Booklet }
import ./diary { Diary }
import ./help { Help }

// The album stays open when a release leads to the nest.
pub view Toolbar() {
  var is_album_open = false

  // The button that opened the album may have been replaced by the nest's.
  fn close_album() {
    @is_album_open = false
    Window.focus("open-album")
  }

  <Tools key={game.is_at_nest} on.album={@is_album_open = true}/>
  if @is_album_open {
    <Booklet title="Album" on.close={close_album()}>
      <Album adults={game.album}/>
    </Booklet>
  }
}

type Book = diary | help

view Tools(on.album) {
  var open: Book? = none

  <div class="tools">
    if game.is_at_nest {
      <button id="open-album" class="ghost" on.click={on.album()}>
        <Icon name={icons.images}/>"Album"
      </button>
    } else {
      <Tool label="How to play" icon={icons.circle_question_mark} on.click={@open = :help}/>
      <Tool label="Diary" icon={icons.book_open} on.click={@open = :diary}/>
      <Tool id="open-album" label="Album" icon={icons.images} on.click={on.album()}/>
      <Tool label="New egg" icon={icons.egg} on.click={game.visit_nest()}/>
    }
  </div>
  <tooltips.Tooltips/>
  match @open {
    some(:help) => <Booklet title="How to play" on.close={@open = none}><Help/></Booklet>
    some(:diary) => <Booklet title="{game.name}'s diary" on.close={@open = none}>
      <Diary legacy={game.told.legacy} episodes={game.told.episodes}/>
    </Booklet>
    none => {}
  }
}

view Tool(label: Str, icon: icons.Drawing, ...button) {
  <button class="ghost icon" aria-label={label} data-tip={label} ...><Icon name={icon}/></button>
}
