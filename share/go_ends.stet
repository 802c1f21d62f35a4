// How a go stopped standing, and when.

// An earlier build didn't save when it withdrew a go.
pub type GoEnd = ran_out(at: Moment) | withdrawn(at: Moment?)
