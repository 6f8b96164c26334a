import icons { Icon }
import ../state/dialogs
import ../state/work

pub view TopBar() {
  <header class="top">
    <h1><img src="/icon.svg" alt=""/>"Palette Fitter"</h1>
    <p class="tagline">"Paint freely. See what an old console could show."</p>
    <div class="actions">
      <button
        class="ghost icon"
        aria-label="Undo"
        data-tip="Undo"
        disabled={not work.can_undo}
        on.click={work.undo()}
      >
        <Icon name={icons.undo_2}/>
      </button>
      <button
        class="ghost icon"
        aria-label="Redo"
        data-tip="Redo"
        disabled={not work.can_redo}
        on.click={work.redo()}
      >
        <Icon name={icons.redo_2}/>
      </button>
      <button class="primary" on.click={dialogs.show(:exporting)}>"Export"</button>
    </div>
  </header>
}
