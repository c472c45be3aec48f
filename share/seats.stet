// Who can play at a pond.

pub const fewest = 2
pub const most = 6

// The computer player goes by this wherever a person has their user id. No account can have it.
pub const frog_id: Text = "frog"
