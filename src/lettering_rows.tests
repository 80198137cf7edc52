import ./studio { Studio }

test "a lettering reads back from its row, in each state" {
  var it = Studio {}
  it.invite(["Ann Lee"], "Bath")
  (id, is_ruined) = (it.start("Ann"), each(true, false))
  spoiled_by = if each(true, false) { some(it.readdress("Ann", "York")) } else { none }
  if is_ruined { it.ruin(id) }

  row = LetteringRow(id, it.desk.letterings[id])
  expect row.spoiled_by == spoiled_by and row.is_ruined == is_ruined
  expect row.lettering() == it.desk.letterings[id]
}
