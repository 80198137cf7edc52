import ./redos
import ./samples { address_of }
import ./studio { Studio }

fn inked() -> Studio {
  var it = Studio {}
  it.invite(["Ann Lee", "Bo Lee"], "Flat 2/Bath")
  it.start("Ann")
  it
}

fn cause_for(it: Studio, name: Str) -> EditId { redos.pending(it.desk)[it.home(name)].caused_by }

test "the cause is the first edit that made the ink wrong" {
  var it = inked()
  it.invite(["Cy Fox"], "York")
  it.reformat(:formal, 40)
  moved = it.readdress("Ann", "Hull")
  it.readdress("Ann", "Ely")
  it.rename("Bo", "Bob Lee")
  expect cause_for(it, "Ann") == moved
}

test "an edit that was reversed isn't blamed, even if both were on one line" {
  var it = inked()
  it.rename("Ann", "Anne Lee")
  renamed = it.rename("Bo", "Bob Lee")
  it.rename("Anne", "Ann Lee")
  expect cause_for(it, "Ann") == renamed
}

test "an edit that only takes something away can be the cause" {
  var it = inked()
  it.rename("Ann", "Anne Lee")
  shortened = it.readdress("Ann", "Bath")
  it.rename("Anne", "Ann Lee")
  expect cause_for(it, "Ann") == shortened
}

test "a new line width is the cause only while the words are the same" {
  var it = inked()
  it.readdress("Ann", "Hull")
  narrowed = it.reformat(:full_names, 10)
  it.readdress("Ann", "Flat 2/Bath")
  expect cause_for(it, "Ann") == narrowed

  moved = it.readdress("Ann", "Ely")
  it.reformat(:full_names, 30)
  expect cause_for(it, "Ann") == moved
}

test "a join is the cause, and not what the other household did before it" {
  var it = inked()
  it.invite(["Cy Fox"], "York")
  it.readdress("Cy", "Hull")
  joined = it.join("Ann", "Cy")
  it.readdress("Cy", "Ely")
  expect cause_for(it, "Ann") == joined
}

test "a divide that reverses a join, but takes someone extra, is the cause" {
  var it = inked()
  it.invite(["Cy Fox", "Di Fox"], "York")
  it.join("Ann", "Cy")
  (id, leaving) = (it.home("Ann"), Set.of(["Ann", "Bo", "Cy"].map(name => it.guest(name))))
  divided = it.edit_list(list => { _ = list.divide(id, leaving, address_of("Flat 2/Bath")) })
  expect cause_for(it, "Ann") == divided
}

test "going back to an old lettering isn't blamed for the next redo" {
  var it = inked()
  it.readdress("Ann", "Hull")
  it.start("Ann")
  it.readdress("Ann", "Flat 2/Bath")
  renamed = it.rename("Bo", "Bob Lee")
  expect cause_for(it, "Ann") == renamed
}

test "an envelope forgets parts that came and went without being inked" {
  var it = inked()
  for number in 0..20 { it.readdress("Ann", "{number} Elm St") }
  parts = it.desk.envelopes[it.home("Ann")].changes.value.parts
  expect parts.keys().sorted() == ["19 Elm St", "Ann Lee", "Bath", "Bo Lee", "Flat 2"]
}

// ## Titled guests, in the formal style

fn formal() -> Studio {
  var it = Studio {}
  it.reformat(:formal, 36)
  it.invite(["Dr. Ann Lee", "Mr. Bo Lee"], "1 Elm St/Bath")
  it.invite(["Ms. Cy Fox"], "2 Oak Rd/York")
  for name in ["Ann", "Cy"] { it.desk.finish(it.start(name)) }
  it
}

fn pending_causes(it: Studio) -> List<EditId> {
  redos.pending(it.desk).map((_, redo) => redo.caused_by)
}

test "a guest's coming still stands after their name is corrected" {
  var it = formal()
  added = it.add("Ms. Di Ray", "Cy")
  it.rename("Di", "Ms. Dee Ray")
  expect pending_causes(it) == [added]
}

test "putting a style back isn't blamed for a guest who came before it" {
  var it = formal()
  added = it.add("Ms. Di Ray", "Cy")
  it.reformat(:full_names, 36)
  it.reformat(:formal, 36)
  expect pending_causes(it) == [added]
}

test "a style that was put back isn't blamed for a name that was corrected under it" {
  var it = formal()
  it.reformat(:full_names, 36)
  corrected = it.rename("Cy", "Ms. Cyd Fox")
  it.reformat(:formal, 36)
  expect pending_causes(it) == [corrected]
}

test "a join that was divided again isn't blamed for a name that was corrected in between" {
  var it = formal()
  it.join("Cy", "Ann")
  corrected = it.rename("Cy", "Ms. Cyd Fox")
  it.divide("Cyd", "2 Oak Rd/York")
  expect pending_causes(it) == [corrected]
}

test "a divide that was joined again isn't blamed for a name that was corrected in between" {
  var it = formal()
  it.divide("Bo", "1 Elm St/Bath")
  corrected = it.rename("Bo", "Mr. Bob Lee")
  it.join("Bob", "Ann")
  expect pending_causes(it) == [corrected]
}

test "marking a child is the cause if it reorders the names, and not a width that was put back" {
  var it = formal()
  marked = it.mark_child("Ann")
  it.reformat(:formal, 20)
  it.reformat(:formal, 36)
  expect pending_causes(it) == [marked]
}

test "each part of a name is a change of its own" {
  var it = formal()
  it.rename("Cy", "Dr. Cy Fox")
  second = it.rename("Cy", "Dr. Cyd Fox")
  it.rename("Cyd", "Ms. Cyd Fox")
  expect pending_causes(it) == [second]
}

test "a started redo keeps its cause, and putting the style back then spoils its ink" {
  var it = formal()
  restyled = it.reformat(:full_names, 36)
  it.rename("Cy", "Ms. Cyd Fox")
  expect pending_causes(it) == [restyled, restyled]

  it.start("Cyd")
  returned = it.reformat(:formal, 36)
  expect it.desk.charges.map((_, charge) => charge.caused_by) == [restyled]
  expect pending_causes(it) == [returned] and cause_for(it, "Cyd") == returned
}
