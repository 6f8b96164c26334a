// The export that's on offer, which is always of the scene, limits and locks as they are now.
import ../rules/exporting { is_export_of }
import ./analysis
import ./settings
import ./work

// It's none while the scene is being fitted, or if it has a marked tile.
pub live text: Text? = current_text()

fn current_text() -> Text? {
  spec project = old work.project
  claim if result is some(found) {
    is_export_of(found, project.scene, project.limits, project.locks.value)
  }

  // It has the palettes and tiles that the page shows, in the order that the box asks for.
  claim if result is some(found) {
    (old analysis.latest) is some(report)
      and report.order == old settings.order
      and exporting.lists(found, report.fit.tileset)
  }

  // A scene that has been fitted, with nothing marked, is never refused.
  claim if (old analysis.latest) is some(report)
      and report.fit.scene == project.scene
      and report.fit.limits == project.limits
      and report.fit.locks == project.locks.value
      and report.order == old settings.order
      and report.flaws.is_empty() {
    result is not none
  }

  report = analysis.latest else return none
  if analysis.is_current { exporting.text_of(report.fit) } else { none }
}

pub fn download() {
  spec project = old work.project
  claim before Files.from_bytes(_, _, bytes) {
    (old @text) is some(offered)
      and bytes == offered.bytes
      and is_export_of(offered, project.scene, project.limits, project.locks.value)
  }

  claim before Files.download(file) { last Files.from_bytes returned file }
  claim if (old @text) is not none { Files.download called }

  offered = @text else return
  Files.download(Files.from_bytes("scene.txt", "text/plain", offered))
}
