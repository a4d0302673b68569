// A range of whole numbers, which includes both of its ends. Each number that can be typed has one,
// which gives both its type's bounds and what its field takes.
pub data Range { least: Int, most: Int }
