// Who may change the data.
import server/verbs { HasRole }

pub const writer_role = 1

// Writers aren't the library's Staff, whose small changes may use the memory that a full server
// holds in reserve. Feeds would use all of it, and removing a run needs some.
pub type Writer = HasRole<Text, writer_role>
