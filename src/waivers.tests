import ./studio { Studio, joined_and_redone }

fn Studio.ruin_ink_of(edit self, name: Str) { @ruin(@lettering(name) else panic("it's inked")) }

// Ann is back on her first lettering (1), which is paid for. Its redo (2) is an unpaid spare.
fn changed_back() -> Studio {
  var it = Studio {}
  it.invite(["Ann"], "Bath")
  it.start("Ann")
  it.readdress("Ann", "York")
  it.start("Ann")
  it.readdress("Ann", "Bath")
  it
}

test "an older spare makes no redo, whether an edit comes before the ruin or after it" {
  var it = if each(true, false) { joined_and_redone(["Ann"], "Cy") } else { changed_back() }
  inked = it.lettering("Ann") else panic("it's inked")
  if each(true, false) { it.readdress("Ann", "Ely") }
  it.ruin(inked)
  expect it.to_redo().is_empty()
  for town in ["Hull", "Bath"] {
    it.readdress("Ann", town)
    expect it.to_redo().is_empty()
  }

  it.start("Ann")
  expect it.desk.charges.size == 1
}

test "a join still wastes the other household's lettering, before the ruin or after it" {
  var it = joined_and_redone(["Ann"], "Cy")
  it.invite(["Di"], "Ely")
  (dis, ruins_first) = (it.start("Di"), each(true, false))
  if ruins_first { it.ruin(LetteringId(3)) }
  joined = it.join("Di", "Ann")
  it.ruin(LetteringId(3))
  expect redos.pending(it.desk).values()
    == [redos.Redo { replaces: dis, charged_for: dis, caused_by: joined }]
  it.divide("Di", "Ely")
  expect it.to_redo().is_empty()
}

test "a ruined family's envelope is free, though an inked household has joined it since" {
  var it = joined_and_redone(["Ann"], "Cy")
  it.name_family("Ann", "Lee")
  it.start("Ann")
  it.ruin_ink_of("Ann")
  it.invite(["Di"], "Ely")
  it.start("Di")
  it.join("Di", "Ann")
  expect it.to_redo().is_empty()
}

test "a ruin frees one envelope, so a guest who leaves it is charged for their own spare" {
  var it = joined_and_redone(["Ann"], "Cy")
  it.ruin_ink_of("Ann")
  it.divide("Cy", "Ely")
  it.readdress("Ann", "Hull")
  expect it.redo_wordings() == ["Cy/Ely"]
  for name in each(["Ann", "Cy"], ["Cy", "Ann"]) { it.start(name) }
  expect it.desk.charges.size == 2
}

test "a waiver follows its guests to another household" {
  var it = changed_back()
  it.ruin_ink_of("Ann")
  it.invite(["Di"], "Ely")
  it.join("Ann", "Di")
  expect it.to_redo().is_empty()
  it.divide("Ann", each("Bath", "Hull"))
  expect it.to_redo().is_empty()
}

test "going back to a lettering that was ruined after its redo wastes that redo" {
  var it = changed_back()
  it.readdress("Ann", "Hull")
  it.start("Ann")
  it.ruin(LetteringId(1))
  it.readdress("Ann", "Bath")
  expect it.redo_wordings() == ["Ann/Bath"]
}

test "a waived spare that's used again can be wasted, but not by going back" {
  var it = changed_back()
  it.ruin_ink_of("Ann")
  for town in ["Hull", "York"] { it.readdress("Ann", town) }
  expect it.lettering("Ann") == LetteringId(2)
  if each(true, false) {
    it.readdress("Ann", "Ely")
    expect it.redo_wordings() == ["Ann/Ely"]
  }

  for town in [each("Hull", "Bath"), "Rye"] {
    it.readdress("Ann", town)
    expect it.to_redo().is_empty()
  }
}

test "a waiver goes with those who were left in its household, and not with one who left before" {
  var it = joined_and_redone(["Ann"], "Cy")
  it.ruin_ink_of("Ann")
  it.divide("Ann", "Hull")
  it.invite(["Di"], "Ely")
  it.join("Cy", "Di")
  it.divide("Cy", "Bath")
  expect it.to_redo().is_empty()
}

test "a spare that's ruined before anything else is started can be gone back to, free" {
  var it = changed_back()
  it.readdress("Ann", "York")
  it.ruin(LetteringId(1))
  it.readdress("Ann", "Bath")
  expect it.lettering("Ann") is none and it.to_redo().is_empty()
}

// ## Starts that are withdrawn

test "a ruined envelope is free once each start since is withdrawn, and not before" {
  var it = joined_and_redone(["Ann"], "Cy")
  ruins_at = each(0..3)
  for at, town in ["Hull", "Ely", "Rye"] {
    it.readdress("Ann", town)
    it.start("Ann")
    if at == ruins_at { it.ruin(LetteringId(3)) }
  }

  for id in [6, 5, 4] {
    it.desk.withdraw(LetteringId(id))
    expect it.to_redo().is_empty() == (id == 4)
  }
}

test "a replaced spare's waiver comes back with all the starts since, or with just its redo" {
  var it = Studio {}
  it.invite(["Ann", "Bo"], "York")
  ruined = it.start("Ann")
  it.divide("Bo", "Ely")
  (bos, anns) = (it.start("Bo"), it.start("Ann"))
  it.ruin(ruined)
  expect it.desk.waivers.map((_, waiver) => copy waiver.usage.value)
    == [Usage([Set.of([bos, anns]), Set.of([anns])])]
}

test "a withdrawn redo is free after a ruin, though a guest who left has been inked" {
  var it = Studio {}
  it.invite(["Ann", "Bo"], "York")
  it.start("Ann")
  for town in ["Bath", "Hull"] {
    it.readdress("Ann", town)
    it.desk.finish(it.start("Ann"))
  }

  it.readdress("Ann", "Bath")
  it.divide("Bo", "Ely")
  it.desk.finish(it.start("Bo"))
  started = it.start("Ann")
  it.ruin(LetteringId(2))
  it.desk.withdraw(started)
  expect it.to_redo().is_empty()
}

test "a waiver follows its envelope while the start that used it can be withdrawn" {
  var it = changed_back()
  it.ruin_ink_of("Ann")
  it.readdress("Ann", "Hull")
  started = it.start("Ann")
  it.readdress("Ann", "York")
  it.desk.withdraw(started)
  it.readdress("Ann", "Hull")
  expect it.to_redo().is_empty()
}
