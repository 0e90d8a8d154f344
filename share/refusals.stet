// The codes of the refusals that the page answers with more than their message.

// A typed time is long ago, and nobody has agreed to it yet.
pub const long_ago = "long-ago"

// A setting's unit or kind isn't the one that its value was typed for.
pub const changed_meaning = "changed-meaning"
