import ./samples { named }
import ./studio { Studio }

// Returns what the first lettering was inked from, and the guess that's made from its parts alone.
fn inked_and_guessed(it: Studio) -> (Draft, Draft) {
  spare = it.desk.letterings[LetteringId(1)]
  inked = spare.inked
  parts = wording.written_names(inked.names.values(), inked.format.style)
    + inked.address.map(line => copy line.written)
  (copy inked, guessed_draft(spare.content, parts, it.list))
}

fn with_ink(names: [Str]) -> Studio {
  var it = Studio {}
  it.reformat(:formal, 36)
  it.invite(names, "1 Elm St/Bath")
  it.start("Ann")
  it
}

test "the usual edits are seen through" {
  var it = with_ink(["Mr. Bo Lee", "Dr. Ann Lee", "Cy van Dam"])
  match each(0..6) {
    0 => it.readdress("Ann", "Hull")
    1 => it.reformat(:first_names, 36)
    2 => it.mark_child("Ann")
    3 => it.divide("Bo", "York")
    4 => for (name, to) in [("Bo", "Bob Lee"), ("Ann", "Dr. Ann Lea")] { it.rename(name, to) }
    else => {
      it.remove("Cy")
      it.rename("Ann", "Dr. Anne Lee")
    }
  }

  (inked, guessed) = inked_and_guessed(it)
  expect guessed == inked
}

test "a width that doesn't give the ink's lines isn't taken for the ink's" {
  var it = with_ink(["Dr. Ann Lee", "Mr. Bo Lee"])
  it.reformat(:formal, 20)
  (inked, guessed) = inked_and_guessed(it)
  expect guessed.names == inked.names and guessed.format.line_width == 26
}

test "a guessed name is written as the ink is" (text: Text, style: Style) {
  written = Phrase.read(each(text, "Dr. {text}"))?.written else return
  expect written_as(named("Ms. Ann Lee"), written, style).written(style) == written
}
