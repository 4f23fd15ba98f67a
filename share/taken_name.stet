// How the server tells the page which yard holds a name that it refuses as taken.

// The refusal's code is this, and then the holder's id.
pub const held_by = "name_held_by:"
