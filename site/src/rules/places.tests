// A station's name is one of the first list, and then one of the second.
pub fn name_parts() -> List<List<Text>> { [beginnings, endings] }
