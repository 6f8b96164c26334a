// Which dialog is open.

pub type Kind = exporting | new_scene | resizing | help

pub var showing: Kind? = none

pub fn show(kind: Kind) { @showing = kind }

pub fn close() { @showing = none }
