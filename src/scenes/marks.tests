// Invisible marks in what a couple sends.
import unicode
import ../ids { EditId }
import ../main { with_server }
import ../progress { EnvelopeView }
import ./clients { add_wedding }
import ./openings { di_and_cy, each_kind_of_edit }

with main

test "a name that's pasted again with an invisible joiner is no redo" {
  with_server(() => {
    ann = add_wedding()
    _ = ann.invite_and_ink("Di Lee", "Bath")
    _ = ann.rename(2, "Di Lee\u{200d}")
    expect ann.bill().items.is_empty() and ann.envelopes()[0].status == :finished
  })
}

test "a mark in a word with a sign is no redo, unless that's an emoji" {
  with_server(() => {
    ann = di_and_cy()
    (inked, pasted) = each(("N°5", "N°5\u{200d}"), ("№5", "№5\u{200c}"))
    eds = ann.invite_and_ink("Mr. Ed Roe", "{inked} Rue Haute/Lyon")
    before = ann.envelopes()
    _ = ann.readdress(eds, "{pasted} Rue Haute/Lyon")
    expect ann.envelopes() == before and ann.has_no_redos()

    flos = ann.invite_and_ink("Ms. Flo Orr", "Rose \u{2764} Cottage/Lyon")
    _ = ann.readdress(flos, "Rose \u{2764}\u{fe0f} Cottage/Lyon")
    expect ann.totals() == (0, 450)
  })
}

test "a mark beside an emoji that's also ordinary text is no redo" {
  with_server(() => {
    ann = di_and_cy()
    eds = ann.invite_and_ink("Mr. Ed Roe", "Westward Ho\u{203c}/Devon")
    _ = ann.readdress(eds, "Westward Ho\u{203c}\u{fe0f}/Devon")
    expect ann.envelopes()[2] is EnvelopeView { status: :finished, version: EditId(3), .. }
    expect ann.has_no_redos()
  })
}

test "a line or a name that's pasted with direction marks is accepted without them" {
  with_server(() => {
    ann = di_and_cy()
    (list, before) = (ann.get("list").body, ann.envelopes())
    address = `{"type":"correct_address","household_id":1,"address":["LINE","Bath"]}`
    name = `
      {"type":"correct_name","guest_id":2,
      "name":{"title":"Dr.","given_name":"\u2068Di\u2069","family_name":"Lee"}}
      `
    for change in [address.replace("LINE", `\u202a1 Elm St\u202c`), name] {
      expect ann.send(change).status() == 201
      expect ann.get("list").body == list and ann.envelopes() == before
    }

    for line in [`\u202a\u202c`, `1 Elm\u0007 St`] {
      expect ann.send(address.replace("LINE", line)).status() == 400
    }
  })
}

// Unicode's own list.
fn invisible_marks() -> List<Char> {
  var marks = List<Char>()
  for code in 0..0xe1000 {
    c = Char.of(u32(code)) else continue
    if unicode.is_default_ignorable(c) { marks.push(c) }
  }

  marks
}

test "no invisible mark spoils ink in the Latin, Greek or Cyrillic alphabet" {
  with_server(() => {
    ann = add_wedding()
    lee = ann.invite_and_ink("Di Lee", "1 Zoë St./Αθήνα/Київ")
    for chunk in invisible_marks().chunks(28) {
      m = chunk.map(c => "{c}").join("")
      _ = ann.readdress(lee, "{m}1 Zoe{m}\u{308} St./Αθ{m}ήνα{m}/{m}Київ {m}")
    }

    // Its version is that of the last edit to change its wording.
    expect ann.envelopes()[0] is EnvelopeView { status: :finished, version: EditId(1), .. }
  })
}

test "an invisible mark is dropped from each part and line of each kind of edit" {
  with_server(() => {
    (plain, marked) = (add_wedding("ann"), add_wedding("cy"))
    for clients in [plain, marked] { _ = clients.invite(["Di Lee"], "Bath") }
    for example in each_kind_of_edit {
      change = example
        .replace(`[4,6]`, `[4,6],"address":["Ely"],"family_name":"Fox"`)
        .replace(`"guests"`, `"family_name":"Fox","guests"`)
        .replace(`"suffix"`, `"family_name":"Fox","suffix"`)
      var pasted = change
      for text in ["York", "Ed", "Flo", "Al", "Hull", "Dr.", "Di", "Fox", "Jr.", "Ely"] {
        pasted = pasted.replace("\"{text}\"", "\"{text}\u{fe0f}\"")
      }

      expect plain.send(change).status() == 201 and marked.send(pasted).status() == 201
      expect marked.get("list").body == plain.get("list").body
    }
  })
}
