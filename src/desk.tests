import ./studio { Studio }

test "an envelope stays lettered through edits that leave its wording alone" {
  var it = Studio {}
  it.reformat(:first_names, 30)
  it.invite(["Ann Lee"], "Bath")
  inked = it.start("Ann")
  it.rename("Ann", "Ann Fox")
  it.reformat(:first_names, 10)
  it.readdress("Ann", " Bath ")
  it.invite(["Bo Lee"], "York")
  expect it.lettering("Ann") == inked and it.lettering("Bo") is none
  expect it.desk.envelopes[it.home("Ann")].version == EditId(2)
}

test "a lettering is spoiled by the first edit to change its words, until they're changed back" {
  var it = Studio {}
  it.invite(["Ann Lee"], "Bath")
  inked = it.start("Ann")
  moved = it.readdress("Ann", "York")
  it.readdress("Ann", "Hull")
  expect it.lettering("Ann") is none and it.desk.letterings[inked].as_spare().spoiled_by == moved

  it.readdress("Ann", "Bath")
  expect it.lettering("Ann") == inked and it.desk.letterings[inked].is_in_use()
}

test "dividing a joined household brings both letterings back" {
  var it = Studio {}
  it.invite(["Ann Lee"], "Bath")
  it.invite(["Bo Fox"], "York")
  (ann, bo) = (it.start("Ann"), it.start("Bo"))
  it.join("Ann", "Bo")
  expect it.desk.matches().is_empty()

  it.divide("Ann", "Bath")
  expect it.lettering("Ann") == ann and it.lettering("Bo") == bo
}

test "a guest who is removed and invited again has their old envelope" {
  var it = Studio {}
  it.invite(["Ann Lee"], "Bath")
  inked = it.start("Ann")
  it.remove("Ann")
  it.invite(["Ann Lee"], "Bath")
  expect it.lettering("Ann") == inked
}

test "two households with the same wording don't share a lettering, or take each other's" {
  var it = Studio {}
  it.invite(["Ann Lee"], "Bath")
  it.invite(["Ann Lee"], "Bath")
  inked = it.start("Ann")
  it.invite(["Bo Fox"], "York")
  expect it.desk.matches() == Map.of_pairs([(it.home("Ann"), inked)])

  it.remove("Ann")
  expect it.desk.matches() == Map.of_pairs([(it.home("Ann"), inked)])
}

test "she can't start wording that's out of date, or letter an envelope twice" {
  var it = Studio {}
  seen = it.invite(["Ann Lee"], "Bath")
  it.readdress("Ann", "York")
  expect it.desk.start(it.list, it.home("Ann"), seen) fails :wording_changed
  it.start("Ann")
  expect it.start("Ann") fails :already_lettered
  expect it.desk.start(it.list, HouseholdId(99), seen) fails :no_such_envelope
  expect it.desk.finish(LetteringId(99)) fails :no_such_lettering
}

test "she can't withdraw a lettering that's finished, or that a charge is for" {
  var it = Studio {}
  it.invite(["Ann Lee"], "Bath")
  first = it.start("Ann")
  it.readdress("Ann", "York")
  second = it.start("Ann")
  it.desk.finish(second)
  expect it.desk.withdraw(first) fails :already_redone
  expect it.desk.withdraw(second) fails :already_finished
}

test "a spoiled lettering goes back to its own household, and not to one with the same wording" {
  var it = Studio {}
  it.invite(["Ann Lee", "Bo Lee"], "Bath")
  it.invite(["Ann Lee", "Bo Lee"], "Bath")
  inked = it.start("Ann")
  it.reformat(:full_names, 10)
  it.reformat(:full_names, 30)
  expect it.lettering("Ann") == inked
}

test "an envelope whose lettering is ruined takes a spare with its wording" {
  var it = Studio {}
  it.invite(["Ann Lee"], "Bath")
  first = it.start("Ann")
  it.invite(["Ann Lee"], "Bath")
  second = it.start("Ann")
  it.remove("Ann")
  it.ruin(first)
  expect it.lettering("Ann") == second and it.desk.spares().is_empty()

  moved = it.readdress("Ann", "York")
  expect redos.pending(it.desk)[it.home("Ann")].caused_by == moved
}
