// Which table a guest asks for. It isn't called a Table, since that's shared_state's kind of map.

// The open table has no name, so no name can lead to it.
pub type Venue = open | named(Text)
