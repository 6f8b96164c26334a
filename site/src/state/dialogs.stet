// Which dialog is open.

pub type Kind = exporting

pub var showing: Kind? = none

pub fn show(kind: Kind) { @showing = kind }

pub fn close() { @showing = none }
