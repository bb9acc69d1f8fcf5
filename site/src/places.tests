// Places that several tests use. A tower is given by the middles of its volumes, in order.

// Below the table's top, on the second volume of a cart of them.
pub const cart = (70, -500)

pub const first_step_at_par = [(-75, 20), (48, 60)]

// Its second volume isn't needed.
pub const first_step_over_par = [(-75, 20), (-200, 190), (48, 60)]

pub const counterweight_at_par = [(-5, 20), (-145, 190), (132, 60)]
pub const counterweight_over_par = [(-110, 20), (-70, 60), (0, 100), (140, 140)]

// A flat volume, with two on end on it.
pub const goalposts = [(-200, 20), (-320, 190), (-80, 190)]
