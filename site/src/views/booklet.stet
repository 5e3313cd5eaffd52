// A dialog to read.
import icons { Icon }
import widgets/dialog

pub view Booklet(title: Str, children: view(), on.close) {
  <dialog.Dialog class="booklet" aria-label={title} on.close={on.close()}>
    <header>
      <h2>{title}</h2>
      <button class="ghost icon" aria-label="Close" on.click={on.close()}>
        <Icon name={icons.x}/>
      </button>
    </header>
    children()
  </dialog.Dialog>
}
