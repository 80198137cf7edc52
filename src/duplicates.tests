import ./ids { GuestId }
import ./old_weddings
import ./redos
import ./samples { address_of, named, phrase_of }
import ./studio { Studio, joined_and_redone }

const lees = HouseholdId(1)

fn Studio.move_house(edit self, id: HouseholdId, address: Str) {
  @edit_list(list => list.correct_address(id, address_of(address)))
}

// Cy has joined the Lees, which was redone and left her lettering unpaid. Then they were all typed
// in again, so a name finds the duplicate.
fn joined_twice() -> Studio {
  var it = joined_and_redone(["Ann Lee", "Bo Lee"], "Cy Fox")
  it.invite(["Ann Lee", "Bo Lee", "Cy Fox"], "Bath")
  it
}

// Ann's envelope is inked. Another inked one was corrected to read the same, and is a redo.
fn corrected_to_match() -> Studio {
  var it = Studio {}
  for town in ["Bath", "York"] {
    it.invite(["Ann Lee"], town)
    it.start("Ann")
  }

  it.readdress("Ann", "Bath")
  expect it.to_redo() == [it.home("Ann")]
  it
}

test "edits to both duplicates cost nothing, in whatever order they're made and reversed" {
  var it = joined_twice()
  (before, other) = (it.desk.matches(), it.home("Ann"))
  for id in each([lees, other], [other, lees]) { it.move_house(id, "Hull") }
  for id in each([lees, other], [other, lees]) { it.move_house(id, "Bath") }
  expect it.desk.matches() == before and it.to_redo().is_empty()
}

test "a start for someone else doesn't get a reversed edit charged" {
  var it = joined_twice()
  it.move_house(lees, "Hull")
  it.invite(["Di Cox"], "Ely")
  it.start("Di")
  it.move_house(lees, "Bath")
  expect it.to_redo().is_empty()
}

test "a duplicate keeps the lettering once the edit has been started, unless that's withdrawn" {
  var it = joined_twice()
  it.move_house(lees, "Hull")
  started = it.desk.start(it.list, lees, it.last_edit)
  it.move_house(lees, "Bath")
  expect it.to_redo() == [lees]
  it.desk.withdraw(started)
  expect it.to_redo().is_empty() and it.desk.charges.size == 1
}

test "a duplicate that has its own lettering leaves the other's edit a redo" {
  var it = joined_twice()
  for town in ["Hull", "Bath"] { it.move_house(lees, town) }
  own = it.start("Ann")
  it.move_house(lees, "Hull")
  expect it.lettering("Ann") == own and it.to_redo() == [lees]
}

test "dividing a duplicate and joining it again costs nothing, though it used the old letterings" {
  var it = joined_twice()
  it.divide("Cy", "York")
  expect it.desk.spares().is_empty()
  it.join("Cy", "Ann")
  expect it.to_redo().is_empty()
}

test "a duplicate that's a redo is the same redo after an edit is reversed" {
  var it = corrected_to_match()
  before = redos.pending(it.desk)
  for town in [each("Hull", "York"), "Bath"] { it.move_house(lees, town) }
  expect redos.pending(it.desk) == before
}

test "a household that's removed and typed in again takes its lettering back from a duplicate" {
  var it = corrected_to_match()
  before = redos.pending(it.desk)
  it.edit_list(list => list.remove_household(lees))
  expect it.to_redo().is_empty()
  it.invite(["Ann Lee"], "Bath")
  expect redos.pending(it.desk) == before
}

test "a waiting duplicate that's removed and typed in again isn't taken for one that went before" {
  var it = corrected_to_match()
  it.invite(["Ann Lee"], "Bath")
  it.edit_list(list => list.remove_household(lees))
  it.remove("Ann")
  it.invite(["Ann Lee"], "Bath")
  expect it.to_redo().is_empty()
}

test "a spare that was lent to a duplicate has followed its own household's edits" {
  var it = Studio {}
  it.invite(["Ann Lee"], "1 Elm St/Bath")
  it.start("Ann")
  it.readdress("Ann", "2 Elm St/Bath")
  it.invite(["Ann Lee"], "2 Elm St/Bath")
  it.readdress("Ann", "1 Elm St/Bath")
  it.move_house(lees, "1 Elm St/York")
  it.move_house(lees, "2 Elm St/Bath")
  made_again = it.last_edit
  it.readdress("Ann", "2 Elm St/Bath")
  expect it.to_redo() == [lees] and redos.pending(it.desk)[lees].caused_by == made_again
}

test "a duplicate gives back a spare that it has spoiled, however it gets back to its wording" {
  var it = joined_twice()
  it.divide("Cy", "York")
  it.rename("Bo", "Bob Lee")
  it.join("Cy", "Ann")
  expect it.to_redo() == [it.home("Ann")]
  it.rename("Bob", "Bo Lee")
  expect it.to_redo().is_empty()
  it.rename("Bo", "Bob Lee")
  expect it.to_redo().is_empty()
}

test "a household gets its lettering back under a new id, with a guest who was invited again" {
  var it = joined_twice()
  it.edit_list(list => list.remove_guest(GuestId(3)))
  it.invite(["Di Cox"], "Ely")
  (coxes, guests) = (it.home("Di"), it.list.members(lees))
  it.edit_list(list => list.join(lees, coxes))
  it.edit_list(list => { _ = list.divide(coxes, Set.of(guests), address_of("Bath")) })
  it.edit_list(list => {
    _ = list.add_guest(list.guest(guests[0]).household_id, named("Bo Lee"))
  })

  expect it.lettering("Bo") is not none and it.to_redo().is_empty()
}

// ## Families

// Ann's envelope was redone as her family's, which left Bo's unpaid. Cy's family reads the same.
fn two_families() -> Studio {
  var it = Studio {}
  for name in ["Ann", "Bo"] {
    it.invite([name], "Bath")
    it.start(name)
  }

  it.join("Bo", "Ann")
  it.name_family("Ann", "Lee")
  it.start("Ann")
  it.invite(["Cy"], "Bath")
  it.name_family("Cy", "Lee")
  it
}

test "a family that joins its duplicate has its ink back when it's divided again" {
  var it = two_families()
  inked = it.lettering("Ann")
  it.join("Ann", "Cy")
  expect it.lettering("Cy") == inked
  if each(true, false) { it.add("Di", "Cy") }

  (id, leaving) = (it.home("Cy"), Set.of([it.guest("Ann"), it.guest("Bo")]))
  it.edit_list(list => {
    divided = list.divide(id, leaving, address_of("Bath"))
    list.set_family_name(divided, each(none, some(phrase_of("Lee"))))
  })

  it.name_family("Ann", "Lee")
  expect it.lettering("Ann") == inked and it.to_redo().is_empty()
}

test "a family that joined another household isn't back when that one is typed in again" {
  var it = two_families()
  it.invite(["Di"], "Bath")
  it.join("Ann", "Di")
  it.name_family("Di", "Lee")
  (id, inked) = (it.home("Di"), it.lettering("Cy"))
  it.edit_list(list => list.remove_household(id))
  it.edit_list(list => {
    (again, _) =
      list.add_household(address_of("Bath"), ["Ann", "Bo", "Di"].map(name => named(name)))
    list.set_family_name(again, phrase_of("Lee"))
  })

  expect inked is not none and it.lettering("Cy") == inked
}

test "loading a wedding doesn't give a family's ink to the guest that it was started for" {
  var it = Studio {}
  it.invite(["Ann"], "Bath")
  it.name_family("Ann", "Lee")
  inked = it.start("Ann")
  it.add("Bo", "Ann")
  it.divide("Ann", "Bath")
  old_weddings.recover_custody(edit it.desk, it.list)
  it.name_family("Ann", "Lee")
  expect it.lettering("Bo") == inked
}

// ## Several spares that read the same

test "a duplicate borrows the same spare again, when the edit that returned it is reversed" {
  var it = joined_twice()
  borrowed = it.start("Ann")
  it.readdress("Ann", "York")
  it.invite(["Ann Lee", "Bo Lee", "Cy Fox"], "York")
  it.readdress("Ann", "Bath")
  it.move_house(lees, "Hull")
  expect it.lettering("Ann") == borrowed and it.to_redo() == [lees]

  for town in ["York", "Bath"] { it.readdress("Ann", town) }
  expect it.lettering("Ann") == borrowed and it.to_redo() == [lees]
}

// ## Ruined letterings

test "a reversed edit costs nothing, though the ink was ruined while a duplicate had it" {
  var it = joined_twice()
  it.move_house(lees, "Hull")
  it.ruin(it.lettering("Ann") else panic("the duplicate has it"))
  if each(true, false) { it.start("Ann") }
  it.move_house(lees, "Bath")
  expect it.to_redo().is_empty() and not it.desk.matches().has(lees)
}

test "a household whose lettering is ruined doesn't take back one that it passed to a duplicate" {
  var it = corrected_to_match()
  it.invite(["Ann Lee"], "Bath")
  own = it.start("Ann")
  (third, second) = (it.home("Ann"), HouseholdId(3))
  it.move_house(lees, "Hull")
  it.edit_list(list => list.remove_household(third))
  it.move_house(lees, "Bath")
  expect it.desk.matches().size == 2

  (inked, kept) = (it.desk.matches()[lees], it.desk.matches()[second])
  expect Set.of([inked, kept]) == Set.of([LetteringId(1), own])
  it.ruin(inked)
  it.invite(["Di Cox"], "Ely")
  expect it.desk.matches() == Map.of_pairs([(second, kept)]) and it.to_redo().is_empty()
}

test "a duplicate that was a redo is still one when the other's lettering is ruined" {
  var it = corrected_to_match()
  for town in ["Hull", "Bath"] { it.move_house(lees, town) }
  before = redos.pending(it.desk)
  it.ruin(it.desk.matches()[lees])
  expect redos.pending(it.desk) == before
}

test "a withdrawn start doesn't get a ruin charged, though it had left the ink with a duplicate" {
  var it = joined_twice()
  it.move_house(lees, "Hull")
  started = it.desk.start(it.list, lees, it.last_edit)
  if each(true, false) { it.move_house(lees, "Bath") }
  it.ruin(it.lettering("Ann") else panic("the duplicate has it"))
  it.desk.withdraw(started)
  it.move_house(lees, "Bath")
  expect it.to_redo().is_empty() and it.desk.charges.size == 1
}

test "a withdrawn redo is free if it would have taken a duplicate's spare, but for a ruin" {
  var it = corrected_to_match()
  started = it.start("Ann")
  it.edit_list(list => list.remove_household(lees))
  it.ruin(LetteringId(1))
  it.desk.withdraw(started)
  expect it.to_redo().is_empty() and it.desk.charges.is_empty()
}

test "an old join keeps its redo, though the ruined lettering had passed to a duplicate" {
  var it = Studio {}
  for (name, town) in [("Di", "Bath"), ("Cy", "York")] {
    it.invite([name], town)
    it.start(name)
  }

  it.join("Cy", "Di")
  was_passed_on = each(true, false)
  if was_passed_on { it.invite(["Cy"], "York") }
  for _, edit lettering in it.desk.letterings { lettering.custody = none }
  old_weddings.recover_custody(edit it.desk, it.list)
  if not was_passed_on { it.invite(["Cy"], "York") }
  it.ruin(LetteringId(2))
  expect it.to_redo() == [it.home("Di")]
}
