// Which dialog about one lifter is open. Each is modal, so there's never more than one.

// A lifter's own dialog, or the one for their next weight.
pub type Dialog = lifter(Int) | weight(Int)

pub var shown: Dialog? = none

pub fn open(dialog: Dialog) { @shown = dialog }

pub fn close() { @shown = none }
