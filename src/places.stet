// Where things are in a site. Only `public` is to be served.
pub const public = "public"
pub const records = "oldpaths"
pub const register = "{records}/register.json"

// The register as it will be once the change that's under way is done.
pub const pending = "{records}/pending.json"

// Withdrawn files, each at the last path that it had in the tree.
pub const withdrawn = "{records}/withdrawn"

// What's being made ready for the tree. It's never the only copy of anything.
pub const staging = "{records}/staging"

// The same once the change is decided. It's swapped with what's in the tree, which is left here.
pub const exchange = "{records}/exchange"

// A staging or exchange folder that a user may not clear away gets this and a number after its
// name.
pub const set_aside = ".set-aside-"

// Files that someone put in the tree just as their place was swapped out.
pub const rescued = "{records}/rescued"

// An empty folder that's being given its permissions, before it gets its name.
pub const new_folder = "{records}/new-folder"
