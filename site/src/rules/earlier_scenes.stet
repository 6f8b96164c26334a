// The earlier scenes that the Scene menu brings back, with the newest first. Each is kept as a
// whole project, with its limits and locks.
import json { Json }
import ./project { Project }

// The largest scene is saved as almost 1 MB, and a browser keeps about 5 MB for a site.
const most_projects = 3

pub data EarlierScenes { projects: List<Project> = [] }
EarlierScenes is Json

// Puts a project first, and pushes the oldest out. There's room for so few that one with the same
// pixels gives way to it, whatever its limits and locks.
pub fn EarlierScenes.add(edit self, project: Project) {
  claim @projects.size >= 1 and @projects[0] == project

  @projects.retain(other => other.scene != project.scene)
  @projects.truncate(most_projects - 1)
  @projects.insert(0, project)
}

// Takes a project out, and puts the one that it replaces first, if that's to be kept. This must
// lose nothing, so it compares whole projects, and one with the same pixels but other limits or
// locks stays. Undo can take one that has since been pushed out, and then there are too many for a
// while.
pub fn EarlierScenes.exchange(edit self, taken: Project, given: Project?) {
  claim every project in old @projects { project == taken or @projects.has(project) }
  claim if given is some(project) { @projects.has(project) }

  @projects.retain(other => other != taken and other != given)
  if given is some(project) { @projects.insert(0, project) }
}
