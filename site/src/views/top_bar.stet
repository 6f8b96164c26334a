import icons { Icon }
import uploads { FileButton }
import widgets/menus { Menu, MenuItem }
import ../state/dialogs
import ../state/files
import ../state/work
import ./pixels { Pixels }

pub view TopBar() {
  <header class="top">
    <h1><img src="/icon.svg" alt=""/>"Palette Fitter"</h1>
    <p class="tagline">"Paint freely. See what an old console could show."</p>
    <div class="actions">
      <button
        class="ghost icon"
        aria-label="Undo"
        data-tip="Undo"
        disabled={not work.can_undo}
        on.click={work.undo()}
      >
        <Icon name={icons.undo_2}/>
      </button>
      <button
        class="ghost icon"
        aria-label="Redo"
        data-tip="Redo"
        disabled={not work.can_redo}
        on.click={work.redo()}
      >
        <Icon name={icons.redo_2}/>
      </button>
      <button class="ghost icon" aria-label="Help" data-tip="Help" on.click={dialogs.show(:help)}>
        <Icon name={icons.circle_question_mark}/>
      </button>
      <SceneMenu/>
      <FileButton
        class="ghost"
        accept="image/*,.txt"
        multiple={false}
        on.files={files.open_first(value)}
      >
        "Open"
      </FileButton>
      <button class="primary" on.click={dialogs.show(:exporting)}>"Export"</button>
    </div>
  </header>
}

view SceneMenu() {
  <Menu class="ghost">
    view label() { "Scene" <Icon name={icons.chevron_down}/> }
    <MenuItem on.click={dialogs.show(:new_scene)}>"New…"</MenuItem>
    <MenuItem on.click={dialogs.show(:resizing)}>"Resize…"</MenuItem>
    <MenuItem on.click={files.save_picture()}>"Save as PNG"</MenuItem>
    <MenuItem on.click={files.open_castle()}>"Open the example"</MenuItem>
    for position, project in work.earlier_scenes key position {
      <MenuItem on.click={files.bring_back(position)}>
        <span class="earlier-scene">
          <Pixels picture={project.scene} aria-hidden="true"/>
          "Bring back earlier scene {position + 1}"
        </span>
      </MenuItem>
    }
  </Menu>
}
