// The notebook, which opens over the game.
import icons { Icon }
import widgets/dialog
import ../state/filing
import ./conclusions
import ./history { History }
import ./tallies { Tallies }

pub view NotebookButton() {
  var is_open = false

  <button class="ghost" aria-label="Notebook" on.click={@is_open = true}>
    <Icon name={icons.notebook_pen}/><span class="wide-only">"Notebook"</span>
  </button>
  if @is_open { <OpenNotebook on.close={@is_open = false}/> }
}

view OpenNotebook(on.close) {
  live is_blank = filing.book.trays.is_empty()

  fn clear() {
    await filing.clear()

    // On a phone, the button is far below the words that say that the notebook is empty.
    if @is_blank { Window.scroll_into_view("notebook-headline") }
  }

  <dialog.Dialog class="notebook" aria-labelledby="notebook-title" on.close={on.close()}>
    <header>
      <span class="eyebrow" id="notebook-title" tabindex="-1" autofocus>"Your notebook"</span>
      <button class="ghost icon" aria-label="Close" on.click={on.close()}>
        <Icon name={icons.x}/>
      </button>
    </header>
    <div class="pages">
      <hgroup id="notebook-headline">
        <h2>{conclusions.notebook_headline(filing.tallies)}</h2>
        if @is_blank { <p class="blank">"Finish a tray to start your notebook."</p> }
      </hgroup>
      <Tallies tallies={filing.tallies}/>
      if not @is_blank { <History entries={filing.book.entries()}/> }
      <button class="clear" disabled={@is_blank} on.click={await clear()}>
        <Icon name={icons.eraser}/>"Clear notebook"
      </button>
    </div>
  </dialog.Dialog>
}
