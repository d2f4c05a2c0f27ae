import icons { Icon }
import widgets/dialog { Dialog }

// A dialog with a title and a way to close it.
pub view Panel(title: Str, on.close, children: view()) {
  <Dialog class="panel" aria-label={title} on.close={on.close()}>
    <div class="top">
      <h2>{title}</h2>
      <button class="ghost icon" aria-label="Close" on.click={on.close()}>
        <Icon name={icons.x}/>
      </button>
    </div>
    children()
  </Dialog>
}
