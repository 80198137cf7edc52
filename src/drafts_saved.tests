import ./samples { address_of, named, phrase_of }

test "a draft reads back as it was saved" {
  full = Name { ..named("Dr. Di van der Berg"), suffix: phrase_of("Jr."), is_child: true }
  draft = Draft {
    names: Map.of_pairs([(GuestId(2), full), (GuestId(3), named("Ed"))]),
    address: address_of("1 Elm St/Bath"),
    format: Format { style: :first_names, line_width: 20 },
    family_name: phrase_of("Berg"),
    pairs: pairs.by_partners([
      Pair { first_guest_id: GuestId(3), second_guest_id: GuestId(2), form: :shared },
    ]),
  }

  expect json.decode_saved<Draft>(json.encode(draft)) == draft
}
