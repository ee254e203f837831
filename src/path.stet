// Paths, which say where a value is in a document.

// One step down: to the value that has this key in a map, or this index in a list.
pub type Step = key(Text) | index(Size)

// The steps from the top of a document to a value. The empty path is the whole document.
pub type Path = List<Step>

// A path to something that's in a list or a map, which rules out the whole document.
pub type ChildPath = Path where not it.is_empty(), "can't be the whole document"
