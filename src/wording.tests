import ./samples { address_of, named, phrase_of }

fn lines_for(names: [Str], line_width: LineWidth, address: Str = "Bath") -> Text {
  format = Format { style: :full_names, line_width }
  compose(Addressees { singles: names.map(name => named(name)) }, address_of(address), format)
    .join("/")
}

test "each style writes its own parts of a name" {
  name = Name { ..named("John Smith"), title: phrase_of("Dr."), suffix: phrase_of("Jr.") }
  expect name.written(:formal) == "Dr. John Smith Jr."
  expect name.written(:full_names) == "John Smith Jr."
  expect name.written(:first_names) == "John"
  expect named("Cher").written(each(Style.all)) == "Cher"
}

test "adults come first, whatever order they were added in" {
  names = [Name { ..named("Abe"), is_child: true }, named("Zoe"), named("bo")]
  expect written_names(names, :formal) == ["bo", "Zoe", "Abe"]
  expect written_names(names.reversed(), :formal) == ["bo", "Zoe", "Abe"]
}

// A letter with an accent comes after Z. Changing that would spoil ink.
expect written_names([named("Émile"), named("Zoe")], :formal) == ["Zoe", "Émile"]

test "lines break between names" {
  names = ["Ann Lee", "Bo Lee", "Cy Lee"]
  expect lines_for(names, 26) == "Ann Lee, Bo Lee and Cy Lee/Bath"
  expect lines_for(names, 25) == "Ann Lee, Bo Lee/and Cy Lee/Bath"
  expect lines_for(names, 14) == "Ann Lee/Bo Lee/and Cy Lee/Bath"
  expect lines_for(names, 9) == "Ann Lee/Bo Lee/and/Cy Lee/Bath"
}

test "an address keeps its own lines, and wraps at spaces" {
  expect lines_for(["Ann"], 12, "12 Long Meadow Lane/Bath") == "Ann/12 Long/Meadow Lane/Bath"
}

test "a name that's wider than the line stays whole, and is reported" {
  to = Addressees { singles: [named("Ann van der Berg"), named("Bo")] }
  wording = compose(to, address_of("Bath"), Format { style: :formal, line_width: 10 })
  expect wording == ["Ann van der Berg", "and Bo", "Bath"]
  expect is_too_wide(wording, 15) and not is_too_wide(wording, 16)
}

// A letter with two accents is one character, though it has no single code.
expect fits("Ọ̀ṣun", 4) and not fits("Ọ̀ṣun", 3)

type Sample = short | long | spaced | has_and

table Sample.text(self) -> Str {
  :short   => "Al"
  :long    => "Wolfeschlegelstein"
  :spaced  => "Mary Jo de la Cruz"
  :has_and => "Bo and, Co"
}

test "every name is whole, and only a lone name is too wide" (
  samples: List<Sample>,
  width: LineWidth,
) {
  names = samples.map(sample => sample.text())
  lines = lines_for(names, width, "X").split('/').list()
  for name in names {
    expect lines.sum(line => line.count(name)) == names.count(other => other == name)
  }

  expect lines.all(line => line.size <= width or names.has(line))
}

test "a family's line takes the place of the names, and is whole in any style and width" (
  format: Format,
) {
  to = Addressees { family_name: phrase_of("van Dam"), singles: [named("Ann Lee")] }
  expect compose(to, address_of("Ely"), format) == ["The van Dam Family", "Ely"]
}

// ## Pairs

// A name that ends in " Jr." has that as its suffix.
fn pair_of(first: Str, second: Str, form: Form) -> PairedNames {
  names = [first, second].map(text => match text.strip_suffix(" Jr.") {
    some(rest) => Name { ..named(rest), suffix: phrase_of("Jr.") }
    none => named(text)
  })

  PairedNames { first: names[0], second: names[1], form }
}

fn traditional(first: Str, second: Str, style: Style = :formal) -> Text {
  pair_of(first, second, :traditional).written(style).join(" + ")
}

test "a form that doesn't suit the names or the style gives way to the next" {
  expect traditional("Mr. Al Lee Jr.", "Mrs. Di Lee") == "Mr. and Mrs. Al Lee Jr."
  expect traditional("Mr. Al Lee", "Mrs. Di Lee", :full_names) == "Al and Di Lee"
  expect traditional("Mr. Al Lee", "Di Lee") == "Mr. Al and Di Lee"
  expect traditional("Al Lee", "Mrs. Di Lee") == "Al and Mrs. Di Lee"
  expect traditional("Mr. Al Lee", "Mrs. Di Lee", :first_names) == "Al + Di"
  expect traditional("Mr. Al Lee", "Mrs. Di Lee Jr.") == "Mr. Al Lee + Mrs. Di Lee Jr."
  expect traditional("Al Lee Jr.", "Di Lee") == "Al Lee Jr. + Di Lee"
  expect traditional("Mr. Al Lee", "Mrs. Di LEE") == "Mr. Al Lee + Mrs. Di LEE"
  expect traditional("Mr. Al", "Mrs. Di") == "Mr. Al + Mrs. Di"
}

test "pairs come first, in the order of how they're written, and break only between two names" {
  pairs = [
    pair_of("Mr. Bo Fox", "Guest", :shared),
    pair_of("Mr. Zed Lee", "Mrs. Di Lee", :traditional),
    pair_of("Mr. Al Ray", "Dr. Jo Ray", :shared),
  ]

  to = Addressees {
    pairs: each(copy pairs[..], pairs.reversed()),
    singles: [named("Cy"), named("Abe")],
  }

  expect to.lines(Format { style: :formal, line_width: 500 }).join("/")
    == "Mr. Al and Dr. Jo Ray/Mr. and Mrs. Zed Lee/Mr. Bo Fox and Guest/Abe and Cy"
  expect to.lines(Format { style: :formal, line_width: 8 }).join("/")
    == "Mr. Al and Dr. Jo Ray/Mr. and Mrs. Zed Lee/Mr. Bo Fox/and/Guest/Abe/and Cy"
}
