// Fits the scene whenever it changes. That's done in a worker, so painting never waits for it.
import worker
import ../search/report { Report }
import ./settings
import ./work

// The latest report, which is a moment behind the project after each change.
pub var latest: Report? = none

pub live is_current = @latest is some(found)
  and found.order == settings.order
  and found.fit.limits == work.project.limits
  and found.fit.locks == work.locks
  and found.fit.scene == work.project.scene

task refit {
  restart on work.project, settings.order

  (scene, limits, locks) = (work.project.scene, work.project.limits, work.locks)
  order = settings.order
  @latest = await worker.run(() => Report(scene, limits, locks, order))
    else Report(scene, limits, locks, order)
}
