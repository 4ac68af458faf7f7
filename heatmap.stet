// Turns grids of numbers into colored pictures with matching legends.

pub module
