import ./samples { address_of, named }
import ./studio { Studio }
import ./wording { Form, Name }

fn inked() -> Studio {
  var it = Studio {}
  it.invite(["Ann Lee", "Bo Lee"], "Flat 2/Bath")
  it.start("Ann")
  it
}

test "the cause is the first edit that made the ink wrong" {
  var it = inked()
  it.invite(["Cy Fox"], "York")
  it.reformat(:formal, 40)
  moved = it.readdress("Ann", "Hull")
  it.readdress("Ann", "Ely")
  it.rename("Bo", "Bob Lee")
  expect it.cause_for("Ann") == moved
}

test "an edit that was reversed isn't blamed, even if both were on one line" {
  var it = inked()
  it.rename("Ann", "Anne Lee")
  renamed = it.rename("Bo", "Bob Lee")
  it.rename("Anne", "Ann Lee")
  expect it.cause_for("Ann") == renamed
}

test "an edit that only takes something away can be the cause" {
  var it = inked()
  it.rename("Ann", "Anne Lee")
  shortened = it.readdress("Ann", "Bath")
  it.rename("Anne", "Ann Lee")
  expect it.cause_for("Ann") == shortened
}

test "a new line width is the cause only while the words are the same" {
  var it = inked()
  it.readdress("Ann", "Hull")
  narrowed = it.reformat(:full_names, 10)
  it.readdress("Ann", "Flat 2/Bath")
  expect it.cause_for("Ann") == narrowed

  moved = it.readdress("Ann", "Ely")
  it.reformat(:full_names, 30)
  expect it.cause_for("Ann") == moved
}

test "a join is the cause, and not what the other household did before it" {
  var it = inked()
  it.invite(["Cy Fox"], "York")
  it.readdress("Cy", "Hull")
  joined = it.join("Ann", "Cy")
  it.readdress("Cy", "Ely")
  expect it.cause_for("Ann") == joined
}

test "a join is still the cause if the divide that reverses it takes someone extra" {
  var it = inked()
  it.invite(["Cy Fox", "Di Fox"], "York")
  joined = it.join("Ann", "Cy")
  (id, leaving) = (it.home("Ann"), Set.of(["Ann", "Bo", "Cy"].map(name => it.guest(name))))
  it.edit_list(list => { _ = list.divide(id, leaving, address_of("Flat 2/Bath")) })
  expect it.cause_for("Ann") == joined
}

test "going back to an old lettering isn't blamed for the next redo" {
  var it = inked()
  it.readdress("Ann", "Hull")
  it.start("Ann")
  it.readdress("Ann", "Flat 2/Bath")
  renamed = it.rename("Bo", "Bob Lee")
  expect it.cause_for("Ann") == renamed
}

test "a spare forgets addresses and guests that came and went" {
  var it = inked()
  it.readdress("Ann", "Hull")
  var quiet = copy it
  for number in 0..20 {
    it.readdress("Ann", "{number} Elm St")
    it.add("Di {number}", "Ann")
    it.remove("Di")
  }

  quiet.last_edit = it.last_edit
  quiet.readdress("Ann", "Ely")
  it.readdress("Ann", "Ely")
  expect it.desk.letterings == quiet.desk.letterings
}

// ## Titled guests, in the formal style

fn formal() -> Studio {
  var it = Studio {}
  it.reformat(:formal, 36)
  it.invite(["Dr. Ann Lee", "Mr. Bo Lee"], "1 Elm St/Bath")
  it.invite(["Ms. Cy Fox"], "2 Oak Rd/York")
  for name in ["Ann", "Cy"] { it.desk.finish(it.start(name)) }
  it
}

test "a guest's coming still stands after their name is corrected" {
  var it = formal()
  added = it.add("Ms. Di Ray", "Cy")
  it.rename("Di", "Ms. Dee Ray")
  expect it.causes() == [added]
}

test "putting a style back isn't blamed for a guest who came before it" {
  var it = formal()
  added = it.add("Ms. Di Ray", "Cy")
  it.reformat(:full_names, 36)
  it.reformat(:formal, 36)
  expect it.causes() == [added]
}

test "a style that was put back isn't blamed for a name that was corrected under it" {
  var it = formal()
  it.reformat(:full_names, 36)
  corrected = it.rename("Cy", "Ms. Cyd Fox")
  it.reformat(:formal, 36)
  expect it.causes() == [corrected]
}

test "a join that was divided again isn't blamed for a name that was corrected in between" {
  var it = formal()
  it.join("Cy", "Ann")
  corrected = it.rename("Cy", "Ms. Cyd Fox")
  it.divide("Cyd", "2 Oak Rd/York")
  expect it.causes() == [corrected]
}

test "a divide that was joined again isn't blamed for a name that was corrected in between" {
  var it = formal()
  it.divide("Bo", "1 Elm St/Bath")
  corrected = it.rename("Bo", "Mr. Bob Lee")
  it.join("Bob", "Ann")
  expect it.causes() == [corrected]
}

test "marking a child is the cause if it reorders the names, and not a width that was put back" {
  var it = formal()
  marked = it.mark_child("Ann")
  it.reformat(:formal, 20)
  it.reformat(:formal, 36)
  expect it.causes() == [marked]
}

test "each part of a name is a change of its own" {
  var it = formal()
  it.rename("Cy", "Dr. Cy Fox")
  second = it.rename("Cy", "Dr. Cyd Fox")
  it.rename("Cyd", "Ms. Cyd Fox")
  expect it.causes() == [second]
}

test "a started redo keeps its cause, and putting the style back then spoils its ink" {
  var it = formal()
  restyled = it.reformat(:full_names, 36)
  it.rename("Cy", "Ms. Cyd Fox")
  expect it.causes() == [restyled, restyled]

  it.start("Cyd")
  returned = it.reformat(:formal, 36)
  expect it.desk.charges.map((_, charge) => charge.caused_by) == [restyled]
  expect it.causes() == [returned] and it.cause_for("Cyd") == returned
}

// ## What stands

test "a guest who is invited again under the same name is back, and can then be corrected" {
  var it = formal()
  it.remove("Bo")
  it.readdress("Ann", "Hull")
  it.add("Mr. Bo Lee", "Ann")
  it.rename("Bo", "Mr. Bob Lee")
  second = it.rename("Bob", "Mr. Bob Lea")
  it.rename("Bob", "Mr. Bo Lea")
  it.readdress("Ann", "1 Elm St/Bath")
  expect it.causes() == [second]
}

test "a correction still stands after its guest is removed and invited again" {
  var it = formal()
  corrected = it.rename("Bo", "Mr. Bob Lee")
  removed = it.remove("Bob")
  expect it.causes() == [removed]
  it.add("Mr. Bob Lee", "Ann")
  expect it.causes() == [corrected]
}

test "a namesake in another household doesn't keep a guest from coming back" {
  var it = formal()
  it.remove("Bo")
  it.invite(["Mr. Bo Lee"], "Hull")
  moved = it.readdress("Ann", "Ely")
  it.add("Mr. Bo Lee", "Ann")
  it.rename("Bo", "Mr. Bob Lee")
  expect it.causes() == [moved]
}

test "a namesake who came and went doesn't keep a corrected guest from coming back" {
  var it = formal()
  corrected = it.rename("Bo", "Mr. Bob Lee")
  it.remove("Bob")
  it.invite(["Mr. Bo Lee"], "Hull")
  it.remove("Bo")
  it.add("Mr. Bob Lee", "Ann")
  expect it.causes() == [corrected]
}

test "a change that was put back and made again dates from the second time" {
  var it = formal()
  it.readdress("Cy", "Hull")
  corrected = it.rename("Cy", "Ms. Cyd Fox")
  it.readdress("Cy", "2 Oak Rd/York")
  it.readdress("Cy", "Hull")
  expect it.causes() == [corrected]
}

test "a guest's going is the cause, and not a divide that was joined again before or after it" {
  var it = Studio {}
  it.invite(["Ann Lee", "Bo Lee", "Di Lee"], "1 Elm St/Bath")
  it.start("Ann")
  goes_first = each(true, false)
  var removed = if goes_first { it.remove("Di") } else { EditId(0) }
  it.divide("Bo", "1 Elm St/Bath")
  if not goes_first { removed = it.remove("Di") }
  (name, into) = each(("Ann", "Bo"), ("Bo", "Ann"))
  it.join(name, into)
  expect it.causes() == [removed]
}

test "putting a hidden title back as it was inked isn't blamed when a style brings it out" {
  var it = Studio {}
  it.invite(["Ms. Cy Fox"], "2 Oak Rd/York")
  it.start("Cy")
  it.rename("Cy", "Dr. Cy Fox")
  it.readdress("Cy", "Hull")
  it.rename("Cy", "Ms. Cy Fox")
  restyled = it.reformat(:formal, 36)
  it.readdress("Cy", "2 Oak Rd/York")
  expect it.cause_for("Cy") == restyled
}

test "putting something back as it was inked is the cause if nothing else spoiled the ink" {
  var it = Studio {}
  it.invite(["Ms. Cy Fox"], "York")
  it.start("Cy")
  it.rename("Cy", "Cy Fox")
  it.reformat(:formal, 30)
  titled = it.rename("Cy", "Ms. Cy Fox")
  expect it.causes() == [titled]
}

test "a withdrawn redo's cause is worked out from the ink before it" {
  var it = formal()
  it.readdress("Cy", "Hull")
  started = it.start("Cy")
  corrected = it.rename("Cy", "Ms. Cyd Fox")
  it.readdress("Cy", "2 Oak Rd/York")
  it.desk.withdraw(started)
  expect it.causes() == [corrected]
}

// ## What shows

test "a title doesn't show in a style that leaves it out" {
  var it = formal()
  retitled = it.rename("Cy", "Dr. Cy Fox")
  restyled = it.reformat(:full_names, 36)
  expect it.cause_for("Cy") == restyled
  it.reformat(:formal, 36)
  expect it.causes() == [retitled]
}

test "a style is the cause where it and a title's removal would each do the same" {
  var it = formal()
  restyled = it.reformat(:full_names, 36)
  it.rename("Cy", "Cy Fox")
  it.rename("Cy", "Cyd Fox")
  expect it.cause_for("Cyd") == restyled
}

test "edits that leave the names reading the same don't show" {
  var it = inked()
  it.readdress("Ann", "Hull")
  match each(0..5) {
    0 => it.reformat(:formal, 30)
    1 => it.mark_child("Bo")
    2 => for name in ["Ann", "Bo"] { it.mark_child(name) }
    3 => for (name, to) in [("Ann", "Al Lee"), ("Bo", "Ann Lee"), ("Al", "Bo Lee")] {
      it.rename(name, to)
    }
    else => {
      it.remove("Bo")
      it.add("Mr. Bo Lee", "Ann")
    }
  }

  added = it.add("Abe Lee", "Ann")
  it.readdress("Ann", "Flat 2/Bath")
  expect it.causes() == [added]
}

test "marking a child doesn't show once a correction has put them in the same place" {
  var it = formal()
  it.add("Ms. Di Lee", "Ann")
  it.start("Ann")
  it.mark_child("Bo")
  bo = it.guest("Bo")
  retitled =
    it.edit_list(list => list.correct_name(bo, Name { ..named("Prof. Bo Lee"), is_child: true }))
  it.mark_child("Ann")
  expect it.causes() == [retitled]
}

test "a width gives way to a later change, even if it moved the lines first" {
  var it = formal()
  narrowed = it.reformat(:formal, 20)
  expect it.causes() == [narrowed]
  corrected = it.rename("Bo", "Mr. Bob Lee")
  expect it.causes() == [corrected]
}

test "a guest who is made into two is blamed ahead of a width, though their line is the same" {
  var it = Studio {}
  it.invite(["Bo and Cy"], "12 Long Meadow Lane")
  it.start("Bo")
  it.reformat(:full_names, 12)
  renamed = it.rename("Bo", "Bo")
  it.add("Cy", "Bo")
  expect it.causes() == [renamed]
}

// ## The lines of an address

// Gives Cy each address in turn, and returns which of those edits is blamed, counting from 1.
fn blamed_among(take it: Studio, addresses: [Str]) -> Int {
  before = Int(it.last_edit)
  for address in addresses { it.readdress("Cy", address) }
  [cause] = it.causes() else panic("there's one redo")
  Int(cause) - before
}

test "a street that was put back isn't blamed for a new town" {
  expect blamed_among(formal(), ["3 Oak Rd/York", "3 Oak Rd/Hull", "2 Oak Rd/Hull"]) == 2
}

test "a line that came and went isn't blamed, though it moved the others" {
  expect blamed_among(formal(), ["Flat 2/2 Oak Rd/York", "Flat 2/2 Oak Rd/Hull", "2 Oak Rd/Hull"])
    == 2
}

test "a line's going still stands after what took its place is corrected" {
  expect blamed_among(formal(), ["3 Oak Rd/York", "4 Oak Rd/York"]) == 1
}

test "an edit that puts one line back and changes another is a new change" {
  var it = formal()
  it.readdress("Cy", "3 Oak Rd/York")
  corrected = it.rename("Cy", "Ms. Cyd Fox")
  it.readdress("Cy", "2 Oak Rd/Hull")
  expect it.causes() == [corrected]
}

test "a new order for the lines is a change of its own" {
  expect blamed_among(formal(), ["2 Oak Rd/York/England", "York/2 Oak Rd/England", "York/2 Oak Rd"])
    == 2
}

fn inked_at(address: Str) -> Studio {
  var it = Studio {}
  it.reformat(:full_names, 8)
  it.invite(["Cy Fox"], address)
  it.start("Cy")
  it
}

test "a new order stands if another takes its place, but not if its lines are swapped back" {
  expect blamed_among(inked_at("A/B/C"), ["B/A/C", "A/C/B"]) == 1
  expect blamed_among(inked_at("A/B/C/D"), ["B/A/C/D", "B/A/D/C", "A/B/D/C"]) == 2
  expect blamed_among(inked_at("A/B/C/D"), ["B/A/C/D", "A/B/D/C"]) == 2
}

test "a line that's there twice is two lines" {
  expect blamed_among(inked_at("Ely/Kent"), ["Ely/Ely/Kent", "Ely/Ely/Fife"]) == 1
  expect blamed_among(inked_at("Ely/Ely/Kent"), ["Ely/Kent", "Ely/Fife", "Ely/Ely/Fife"]) == 2
}

test "splitting a line where it wraps doesn't show" {
  expect blamed_among(inked_at("2 Long Road/York"), [
    "2 Long Road/Hull",
    "2 Long/Road/Hull",
    "2 Long/Road/York/UK",
  ]) == 3
}

test "putting a split line back as it was inked isn't blamed when a width brings it out" {
  var it = inked_at("2 Long Road/York")
  for address in ["2 Long/Road/York", "2 Long/Road/Hull", "2 Long Road/Hull"] {
    it.readdress("Cy", address)
  }

  it.reformat(:full_names, 30)
  expect blamed_among(it, ["2 Long Road/York/UK"]) == 1
}

// ## Families

test "a family name hides what was done to the guests, until it's cleared" {
  var it = formal()
  hidden = match each(0..5) {
    0 => it.add("Di Lee", "Ann")
    1 => it.remove("Bo")
    2 => it.rename("Bo", "Mr. Bob Lee")
    3 => it.mark_child("Ann")
    else => it.reformat(:first_names, 36)
  }

  set = it.name_family("Ann", "Lee")
  it.name_family("Ann", "Lea")
  expect it.cause_for("Ann") == set
  it.name_family("Ann", none)
  expect it.cause_for("Ann") == hidden
}

fn inked_family() -> Studio {
  var it = Studio {}
  it.invite(["Ann Lee", "Bo Lee"], "1 Elm St/Bath")
  it.name_family("Ann", "Lee")
  it.start("Ann")
  it
}

test "a baby who joined an inked family isn't blamed when its name is cleared" {
  var it = inked_family()
  if each(true, false) { it.readdress("Ann", "Hull") }
  it.add("Di Lee", "Ann")
  cleared = it.name_family("Ann", none)
  it.readdress("Ann", "1 Elm St/Bath")
  expect it.causes() == [cleared]
}

test "a width is the cause for a family, whatever has become of its guests and the style" {
  var it = inked_family()
  narrowed = it.reformat(:full_names, 5)
  it.add("Di Lee", "Ann")
  it.reformat(:first_names, 5)
  expect it.causes() == [narrowed]
}

test "a join that lost a family name stands, if the divide doesn't give it back" {
  var it = inked_family()
  it.remove("Bo")
  it.invite(["Cy Fox"], "York")
  joined = it.join("Ann", "Cy")
  it.divide("Ann", "1 Elm St/Bath")
  expect it.causes() == [joined]
}

// ## Pairs

fn inked_smiths(form: Form?, others: [Str] = []) -> Studio {
  var it = Studio {}
  it.reformat(:formal, 60)
  it.invite(["Mr. John Smith", "Mrs. Jane Smith"], "Bath")
  for name in others { it.add(name, "John") }
  if form is some(chosen) { it.pair("John", "Jane", chosen) }
  it.start("John")
  it
}

test "a pair's order and its form are each a change" {
  var it = inked_smiths(:traditional)
  it.pair("Jane", "John", :traditional)
  reformed = it.pair("Jane", "John", :shared)
  it.pair("John", "Jane", :shared)
  expect it.causes() == [reformed]

  reordered = it.pair("Jane", "John", :shared)
  it.pair("Jane", "John", :traditional)
  expect it.causes() == [reordered]
}

test "a new form still stands after its pair is ended and made again" {
  var it = inked_smiths(:traditional)
  reformed = it.pair("John", "Jane", :shared)
  unpaired = it.unpair("Jane")
  expect it.causes() == [unpaired]
  it.pair("John", "Jane", :shared)
  expect it.causes() == [reformed]
}

test "a removal that ended a pair stands until they're paired again, in any form" {
  var it = inked_smiths(:traditional)
  removed = it.remove("Jane")
  it.add("Mrs. Jane Smith", "John")
  moved = it.readdress("John", "Hull")
  expect it.causes() == [removed]
  it.pair("John", "Jane", each(Form.all))
  expect it.causes() == [moved]
}

test "a pair that came back under a new id is missed when it's ended" {
  var it = inked_smiths(:traditional)
  it.remove("Jane")
  it.add("Mrs. Jane Smith", "John")
  it.pair("John", "Jane", :traditional)
  unpaired = it.unpair("John")
  it.readdress("John", "Hull")
  expect it.causes() == [unpaired]
}

test "a given name that a pair leaves out doesn't show, until the pair is ended" {
  var it = inked_smiths(none)
  corrected = it.rename("Jane", "Mrs. Janet Smith")
  paired = it.pair("John", "Janet", :traditional)
  expect it.causes() == [paired]
  it.unpair("John")
  expect it.causes() == [corrected]
}

test "taking away a family name doesn't show if the pair would leave it out anyway" {
  var it = inked_smiths(none, ["Amy Smith"])
  it.rename("John", "Mr. John")
  paired = it.pair("John", "Jane", :shared)
  expect it.causes() == [paired]
}

test "a given name that an inked pair left out isn't blamed when the pair is ended" {
  var it = inked_smiths(:traditional)
  if each(true, false) { it.readdress("John", "Hull") }
  it.rename("Jane", "Mrs. Janet Smith")
  unpaired = it.unpair("John")
  it.readdress("John", "Bath")
  expect it.causes() == [unpaired]
}

test "a new partner doesn't show if the pair is written the same" {
  var it = inked_smiths(:traditional)
  it.remove("Jane")
  it.add("Mrs. Mary Smith", "John")
  other = match each(0..3) {
    0 => it.readdress("John", "Hull")
    1 => it.add("Amy Smith", "John")
    else => it.rename("John", "Mr. Johnny Smith")
  }

  it.pair("John", "Mary", :traditional)
  expect it.causes() == [other]
}

test "a partner's going shows if another inked guest takes her place" {
  var it = inked_smiths(:traditional, ["Mrs. Mary Smith"])
  removed = it.remove("Jane")
  it.pair("John", "Mary", :traditional)
  it.readdress("John", "Hull")
  expect it.causes() == [removed]
}

test "a pair that swaps both names and places doesn't show" {
  var it = inked_smiths(:shared)
  swapped = it.rename("John", "Al")
  for (name, to) in [("Jane", "Mr. John Smith"), ("Al", "Mrs. Jane Smith")] { it.rename(name, to) }
  added = it.add("Amy Smith", "John")
  expect it.causes() == [swapped]
  it.pair("John", "Jane", :shared)
  expect it.causes() == [added]
}

test "a pair or a form that changes nothing on the paper isn't blamed" {
  var it = inked_smiths(each(none, some(Form.separate)))
  it.readdress("John", "Hull")
  it.pair("John", "Jane", each(Form.all))
  corrected = it.rename("Jane", "Mrs. Jane Jones")
  it.readdress("John", "Bath")
  expect it.causes() == [corrected]
}

test "what keeps a pair from showing is blamed, and not a change to the pair" {
  var it = inked_smiths(:traditional)
  if each(true, false) { it.unpair("John") } else { it.pair("Jane", "John", :shared) }
  parted = if each(true, false) { it.mark_child("Jane") } else { it.divide("Jane", "York") }
  it.readdress("John", "Hull")
  expect it.causes() == [parted]
}

test "marking a child doesn't show once a pair has put them last anyway" {
  var it = inked_smiths(none, ["Abe Smith"])
  it.mark_child("Abe")
  paired = it.pair("John", "Jane", :shared)
  expect it.causes() == [paired]
}
