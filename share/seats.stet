// How many can play at a pond.
pub const fewest = 2
pub const most = 6
