import ./redos
import ./samples { address_of }
import ./studio { Studio }

fn inked() -> Studio {
  var it = Studio {}
  it.invite(["Ann Lee", "Bo Lee"], "Flat 2/Bath")
  it.start("Ann")
  it
}

fn cause_for(it: Studio, name: Str) -> EditId { redos.pending(it.desk)[it.home(name)].caused_by }

test "the cause is the first edit that made the ink wrong" {
  var it = inked()
  it.invite(["Cy Fox"], "York")
  it.reformat(:formal, 40)
  moved = it.readdress("Ann", "Hull")
  it.readdress("Ann", "Ely")
  it.rename("Bo", "Bob Lee")
  expect cause_for(it, "Ann") == moved
}

test "an edit that was reversed isn't blamed, even if both were on one line" {
  var it = inked()
  it.rename("Ann", "Anne Lee")
  renamed = it.rename("Bo", "Bob Lee")
  it.rename("Anne", "Ann Lee")
  expect cause_for(it, "Ann") == renamed
}

test "an edit that only takes something away can be the cause" {
  var it = inked()
  it.rename("Ann", "Anne Lee")
  shortened = it.readdress("Ann", "Bath")
  it.rename("Anne", "Ann Lee")
  expect cause_for(it, "Ann") == shortened
}

test "a new line width is the cause only while the words are the same" {
  var it = inked()
  it.readdress("Ann", "Hull")
  narrowed = it.reformat(:full_names, 10)
  it.readdress("Ann", "Flat 2/Bath")
  expect cause_for(it, "Ann") == narrowed

  moved = it.readdress("Ann", "Ely")
  it.reformat(:full_names, 30)
  expect cause_for(it, "Ann") == moved
}

test "a join is the cause, and not what the other household did before it" {
  var it = inked()
  it.invite(["Cy Fox"], "York")
  it.readdress("Cy", "Hull")
  joined = it.join("Ann", "Cy")
  it.readdress("Cy", "Ely")
  expect cause_for(it, "Ann") == joined
}

test "a divide that reverses a join, but takes someone extra, is the cause" {
  var it = inked()
  it.invite(["Cy Fox", "Di Fox"], "York")
  it.join("Ann", "Cy")
  (id, leaving) = (it.home("Ann"), Set.of(["Ann", "Bo", "Cy"].map(name => it.guest(name))))
  divided = it.edit_list(list => { _ = list.divide(id, leaving, address_of("Flat 2/Bath")) })
  expect cause_for(it, "Ann") == divided
}

test "going back to an old lettering isn't blamed for the next redo" {
  var it = inked()
  it.readdress("Ann", "Hull")
  it.start("Ann")
  it.readdress("Ann", "Flat 2/Bath")
  renamed = it.rename("Bo", "Bob Lee")
  expect cause_for(it, "Ann") == renamed
}

test "an envelope forgets parts that came and went without being inked" {
  var it = inked()
  for number in 0..20 { it.readdress("Ann", "{number} Elm St") }
  parts = it.desk.envelopes[it.home("Ann")].changes.value.parts
  expect parts.keys().sorted() == ["19 Elm St", "Ann Lee", "Bath", "Bo Lee", "Flat 2"]
}
