import ./samples { address_of }
import ./studio { Studio, joined_and_redone, two_inked }

fn inked() -> Studio { two_inked(["Ann Lee", "Bo Lee"], "Cy Fox") }

test "an edit before any ink is free" {
  var it = Studio {}
  it.invite(["Ann Lee"], "Bath")
  it.readdress("Ann", "York")
  expect it.to_redo().is_empty()
  it.start("Ann")
  expect it.desk.charges.is_empty()
}

test "several edits make one redo, and reversing them cancels it" {
  var it = inked()
  it.readdress("Cy", "Hull")
  it.rename("Cy", "Cy Cox")
  expect it.redo_wordings() == ["Cy Cox/Hull"]
  it.readdress("Cy", "York")
  it.rename("Cy", "Cy Fox")
  expect it.to_redo().is_empty() and it.desk.charges.is_empty()
}

test "a started redo stays charged, and is used if the couple changes their mind again" {
  var it = inked()
  it.readdress("Cy", "Hull")
  redone = it.start("Cy")
  it.readdress("Cy", "York")
  expect it.to_redo().is_empty() and it.desk.charges.size == 1
  it.readdress("Cy", "Hull")
  expect it.lettering("Cy") == redone and it.desk.charges.size == 1
}

test "a lettering that came back into use is chargeable when it's spoiled again" {
  var it = inked()
  it.readdress("Cy", "Hull")
  it.start("Cy")
  it.readdress("Cy", "York")
  it.readdress("Cy", "Ely")
  it.start("Cy")
  expect it.desk.charges.values().map(charge => charge.old_wording[1]) == ["York", "York"]
}

test "a join is one redo, and dividing again cancels it" {
  var it = inked()
  it.join("Cy", "Ann")
  expect it.redo_wordings() == ["Ann Lee, Bo Lee and Cy Fox/Bath"]
  it.divide("Cy", "York")
  expect it.to_redo().is_empty()
}

test "joining a household that wasn't inked is a redo too" {
  var it = inked()
  it.invite(["Di Fox"], "Hull")
  it.join("Cy", "Di")
  expect it.redo_wordings() == ["Cy Fox and Di Fox/Hull"]
}

test "a divide is charged once, whichever half she letters first" {
  var it = inked()
  it.divide("Ann", "Hull")
  expect it.redo_wordings() == ["Bo Lee/Bath"]
  for name in each(["Ann", "Bo"], ["Bo", "Ann"]) { it.start(name) }
  expect it.desk.charges.size == 1
}

test "rejoining and dividing again adds no charge for the half that was free" {
  var it = inked()
  it.divide("Ann", "Hull")
  it.start("Bo")
  it.join("Ann", "Bo")
  it.divide("Ann", "Hull")
  expect it.to_redo().is_empty() and it.lettering("Ann") is none
}

test "moving a guest between inked households redoes each" {
  var it = inked()
  (ann, foxes) = (it.guest("Ann"), it.home("Cy"))
  it.edit_list(list => list.move_guest(ann, foxes))
  expect it.redo_wordings() == ["Ann Lee and Cy Fox/York", "Bo Lee/Bath"]
  expect pending(it.desk)[foxes].replaces == LetteringId(2)
}

test "removing a household is no redo, and nor is inviting someone else" {
  var it = inked()
  it.remove("Cy")
  it.invite(["Di Fox"], "York")
  expect it.to_redo().is_empty()
}

test "a guest who was invited again is charged like any other" {
  var it = inked()
  it.remove("Cy")
  it.invite(["Cy Fox"], "York")
  it.readdress("Cy", "Hull")
  expect it.redo_wordings() == ["Cy Fox/Hull"]
}

test "a new format redoes only the envelopes whose lines change" {
  var it = inked()
  it.reformat(:formal, 10)
  expect it.redo_wordings() == ["Ann Lee/and Bo Lee/Bath"]
}

test "a guest who has been given a removed guest's lettering has an inked envelope from then on" {
  var it = inked()
  it.remove("Cy")
  it.invite(["Cy Fxo"], "York")
  it.rename("Cy", "Cy Fox")
  expect it.lettering("Cy") is not none
  it.rename("Cy", each("Cy Cox", "Cy Fxo"))
  expect it.to_redo().size == 1
}

test "a withdrawn lettering counts as never started" {
  var it = inked()
  first = it.lettering("Ann") else panic("it's inked")
  it.divide("Ann", "Bath")
  it.start("Ann")
  it.join("Ann", "Bo")
  it.desk.withdraw(first)

  // The join wasted Ann's own lettering, and now there's no other to go back to.
  expect it.redo_wordings() == ["Ann Lee and Bo Lee/Bath"]
}

test "two wasted letterings are two redos, even if the first household could take either" {
  var it = inked()
  it.invite(["Di Cox"], "Hull")
  it.join("Ann", "Di")
  it.join("Cy", "Di")
  it.divide("Bo", "Ely")
  expect it.redo_wordings() == ["Ann Lee, Cy Fox and Di Cox/Hull", "Bo Lee/Ely"]
}

test "a redo is shown with the lettering that it's charged for, and not with another redo's" {
  var it = inked()
  it.invite(["Di Cox"], "Hull")
  joined = it.join("Cy", "Di")
  (ann, coxes) = (it.guest("Ann"), it.home("Di"))
  moved = it.edit_list(list => list.move_guest(ann, coxes))
  for name in each(["Bo", "Di"], ["Di", "Bo"]) { it.start(name) }
  bill = it.desk.charges.map((_, charge) => (charge.old_wording.join("/"), Int(charge.caused_by)))
  expect bill.sorted() == [("Ann Lee and Bo Lee/Bath", Int(moved)), ("Cy Fox/York", Int(joined))]
}

test "a redo is shown with the guest's last lettering, though it's charged for their one before" {
  var it = inked()
  it.join("Cy", "Ann")
  joint = it.start("Ann")
  divided = it.divide("Cy", "Ely")
  it.readdress("Ann", "Hull")
  expect pending(it.desk)[it.home("Cy")]
    == Redo { replaces: joint, charged_for: LetteringId(2), caused_by: divided }
}

test "a later divide is charged for a spare that's left over from a join" {
  var it = joined_and_redone(["Ann Lee", "Bo Lee"], "Cy Fox")
  (home, leaving) = (it.home("Ann"), Set.of([it.guest("Bo"), it.guest("Cy")]))
  it.edit_list(list => { _ = list.divide(home, leaving, address_of("Ely")) })
  expect it.redo_wordings() == ["Ann Lee/Bath", "Bo Lee and Cy Fox/Ely"]
}
