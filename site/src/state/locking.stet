// Locks the palettes and tiles that the scene fits with, and unlocks them.
import ../rules/fit { Lockable }
import ../rules/locks { unlocked }
import ./analysis
import ./work

pub live can_lock = analysis.is_current and analysis.latest?.flaws.is_empty() == true

pub fn lock(lockable: Lockable) {
  if not analysis.is_current { return }
  found = analysis.latest?.fit.locks_for(lockable) else return
  work.set_locks(found, work.project.limits)
}

pub fn unlock() { work.set_locks(unlocked, work.project.limits) }
