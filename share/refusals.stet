// The codes of the refusals that the page answers with more than their message.

// A typed time is long ago, and nobody has agreed to it yet.
pub const long_ago = "long-ago"
