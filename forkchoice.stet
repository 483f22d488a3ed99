// Keeps a state on the best of several competing histories.

pub module
