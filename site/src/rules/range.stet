// A range of whole numbers, which includes both of its ends. A type and the field that takes its
// numbers share one, so that they can't disagree.
pub data Range { least: Int, most: Int }
