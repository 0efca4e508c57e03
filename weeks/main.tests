// Where each of a line's first five words ends.
fn right_edges(line: Str) -> List<Int> {
  ends =
    List.filled_by(line.size, at => at).filter(at => line[at] != ' ' and line.get(at + 1) == ' ')
  copy ends.first_items(5)
}

test "whatever the counts, the columns are apart and lined up" (counts: [[Size; 4]; 12]) {
  rows = counts.map(four => Row { counts: four, lags: "0 to 1" })
  lines = table_of(rows)
  for index, row in rows {
    line = lines[index + 1]
    cells = row.counts.map(count => count.with_commas()).join(" ")
    expect line.words().list().join(" ") == "{index + 1} {cells} 0 to 1"
    expect right_edges(line) == right_edges(lines[0])
  }
}
