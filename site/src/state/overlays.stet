// What's drawn over the scene. Marks can be hidden for a clear look, but the verdict stays.

pub var shows_grid = true
pub var shows_marks = true

pub fn toggle_grid() { @shows_grid = not @shows_grid }

pub fn toggle_marks() { @shows_marks = not @shows_marks }
