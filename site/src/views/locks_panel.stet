// What's locked, and the ways to change that.
import uploads { FileButton }
import ../state/files
import ../state/locking
import ../state/work

pub view LocksPanel() {
  hint = if locking.can_lock { none } else { some("Only a scene that fits can be locked.") }

  <section class="locks">
    <h2>
      "Locks"
      <small role="status">
        if work.locks.is_empty() { "Nothing is locked" } else { "{work.locks.summary()} locked" }
      </small>
    </h2>
    <div class="choices">
      <button
        class="small"
        disabled={not locking.can_lock}
        title={hint}
        on.click={locking.lock(:palettes)}
      >
        "Lock palettes"
      </button>
      <button
        class="small"
        disabled={not locking.can_lock}
        title={hint}
        on.click={locking.lock(:palettes_and_tiles)}
      >
        "Lock palettes and tiles"
      </button>
      <button class="small" disabled={work.locks.is_empty()} on.click={locking.unlock()}>
        "Unlock"
      </button>
      <FileButton
        class="small"
        accept=".txt"
        multiple={false}
        on.files={if value.first() is some(file) { files.load_locks(file) }}
      >
        "Load locks from a file"
      </FileButton>
    </div>
  </section>
}
