// Every known function's full name, with its family.
pub fn families() -> List<(Text, Family)> {
  by_path.map((path, entry) => (Text(path), entry.family))
}

test "no function has two entries" {
  expect by_path.size == entries.sum(entry => entry.names.words().count())
}
