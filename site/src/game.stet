// The case that's open, and the state of the desk.
import ./camera
import ./rules/layout
import ./rules/mystery { Mystery }

pub var mystery = Mystery(1, :constable)
pub var desk = layout.tip_out(@mystery, 1.3)

pub fn show_all() { camera.show(layout.extent(@desk, @desk.groups())) }
