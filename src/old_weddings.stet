// Fills in what older builds didn't save, as a wedding is loaded. Its next change saves the result.
import json { Json }
import unicode
import ./causes { Revision, Spoilage }
import ./custody { Custody, Holder }
import ./desk { Desk }
import ./drafts { Draft, Thing }
import ./envelopes { Content }
import ./guest_list { GuestList }
import ./ids { EditId, GuestId, HouseholdId, LetteringId }
import ./lettering_rows { LetteringRow }
import ./letterings { Lettering }
import ./phrase { Phrase }
import ./wording { Format, Name, Style }

// ## Letterings from before `add_spoilage`

// `parts` has the last edit to add or remove each name or line of the address. `layout` is the last
// to change the wording and leave those the same.
pub data Changes { parts: Map<Text, EditId>, layout: EditId }
pub Changes is Json { is_saved = true }

pub data Records { parts: Map<LetteringId, List<Text>>, changes: Map<HouseholdId, Changes> }

// One that's in use reads as the list does now, so that gives its draft. A spare has only its
// `parts`, which are its names as they were written, and then its address. So its draft is a guess
// that writes those, and its changes are dated by the record that each envelope used to keep.
pub fn recover_drafts(edit rows: List<LetteringRow>, list: GuestList, records: Records) {
  // It changes nothing but `inked` and `spoilage`.
  claim rows.size == (old rows).size
  claim every at in 0..rows.size {
    identical(rows[at], LetteringRow {
      ..(old rows)[at],
      inked: rows[at].inked,
      spoilage: rows[at].spoilage,
    })
  }

  empty = GuestList(list.format)
  whole_list = Revision(EditId(0), empty, list)
  for edit row in rows {
    (household_id, parts) = (row.household_id, records.parts[row.id])
    spoiled_by = row.spoiled_by else {
      row.inked = json.AsText(Draft(list, household_id, row.content.guest_ids))
      continue
    }

    ink = guessed_draft(row.content, parts, list)
    spoilage = Spoilage.recovered(ink, household_id, whole_list, (home, now, thing) => {
      wanted = parts_of(now, none)
      differing =
        (parts_of(ink, thing) + parts_of(now, thing)).filter(it => parts.has(it) != wanted.has(it))
      records.changes[home].earliest(differing, spoiled_by)
    })

    row.spoilage = json.AsText(spoilage)
    row.inked = json.AsText(ink)
  }
}

// The ink was right until `spoiled_by`, so no earlier edit is to blame.
fn Changes.earliest(self, differing: [Text], spoiled_by: EditId) -> EditId {
  edits = differing.map(part => Int(@parts.get(part) else spoiled_by))
  EditId(max(edits.min() else Int(@layout), Int(spoiled_by)))
}

// Returns the parts that `thing` can change, or with none, all of them.
fn parts_of(draft: Draft, thing: Thing?) -> List<Text> {
  guest_ids = draft.names.keys().filter(id => match thing {
    none | some(:style) => true
    some(:coming(it) | :going(it) | :part(it, _) | :child(it)) => id == it
    some(:address | :line(_) | :order(_) | :width | :family_name) => false
    some(:pair(_) | :pair_order(_) | :pair_form(_)) => false
  })

  names = guest_ids.map(id => draft.names[id].written(draft.format.style))
  if thing is none | some(:line(_) | :order(_)) {
    names + draft.address.map(line => copy line.written)
  } else {
    names
  }
}

// ## Guessing a spare's draft

// Whatever the list has now is taken to be unchanged, if it fits the ink.
fn guessed_draft(spare: Content, parts: [Text], list: GuestList) -> Draft {
  guest_ids = spare.guest_ids
  (written, lines) = (parts[..guest_ids.size], parts[guest_ids.size..])
  invited = guest_ids.filter_map(id => list.guests.get(id)?.name)
  var format = list.format
  for style in Style.all {
    if count_written(invited, style, written) > count_written(invited, format.style, written) {
      format.style = style
    }
  }

  var draft = Draft {
    names: guessed_names(guest_ids, written, list, format.style),
    address: lines.map(line => Phrase.restore(line)),
    format,
  }

  if wording.written_names(draft.names.values(), format.style) != written {
    mark_children(edit draft, written)
  }

  if wording.compose(draft.addressees(), draft.address, format) != spare.wording {
    widest =
      spare.wording.map(line => unicode.grapheme_count(line)).max() else panic("it has lines")
    draft.format.line_width = widest.clamp(3, 500)
  }

  draft
}

fn count_written(names: [Name], style: Style, written: [Text]) -> Int {
  names.count(name => written.has(name.written(style)))
}

// Guests whose names are on the ink take those first. Then each of the others takes the one that's
// most like theirs, and those who have been removed take what's left.
fn guessed_names(
  guest_ids: [GuestId],
  written: [Text],
  list: GuestList,
  style: Style,
) -> Map<GuestId, Name> {
  var names = Map<GuestId, Name>(), left = copy written
  for id in guest_ids {
    name = list.guests.get(id)?.name else continue
    _ = left.remove(left.find(name.written(style)) else continue)
    names[id] = name
  }

  for id in guest_ids.filter(id => not names.has(id)).sorted_by(id => not list.guests.has(id)) {
    name = list.guests.get(id)?.name else Name { given_name: Phrase.restore("") }
    pairs = letter_pairs(name.written(style))
    likest = left.find_max_by(text => letter_pairs(text).intersection(pairs).size)
    names[id] = written_as(name, left.remove(likest else panic("each guest has a name")), style)
  }

  names
}

fn letter_pairs(text: Str) -> Set<(Char, Char)> {
  chars = text.char_list()
  var pairs = Set<(Char, Char)>()
  for at in 1..chars.size { pairs.add((chars[at - 1], chars[at])) }
  pairs
}

// A wrong split only makes more of the name count as changed.
fn written_as(name: Name, text: Str, style: Style) -> Name {
  if style == :first_names { return Name { ..name, given_name: Phrase.restore(text) } }

  var title = if style == :formal { none } else { name.title }, untitled = text
  if style == :formal and text.cut(' ') is (first, some(rest)) and first.ends_with(".") {
    title = Phrase.restore(first)
    untitled = rest
  }

  (given, family) = untitled.cut(' ')
  Name {
    title,
    given_name: Phrase.restore(given),
    family_name: family.map(it => Phrase.restore(it)),
    is_child: name.is_child,
  }
}

// Adults are named first, so the children begin where the alphabet starts again.
fn mark_children(edit draft: Draft, written: [Text]) {
  var adults = min(1, written.size)
  while adults < written.size
      and unicode.name_key(written[adults - 1]) <= unicode.name_key(written[adults]) {
    adults += 1
  }

  for _, edit name in draft.names {
    name.is_child = written[adults..].has(name.written(draft.format.style))
  }
}

// ## Letterings from before `add_custody`

// That build kept no holders, but a lettering's first is known by the guests that it was started
// for.
//
// This runs on every load, since nothing in a row says which build saved it, and this one also
// keeps no custody for a lettering that's undisputed. So it finds holders in new weddings too, as
// when an inked guest moves out and a namesake stays, and skipping those could change who has ink.
pub fn recover_custody(edit desk: Desk, list: GuestList) {
  claim desk.has_same_ink(old desk) and identical(desk.envelopes, old desk.envelopes)

  var has_found_any = false
  for id, edit lettering in desk.letterings {
    if lettering.is_ruined() { continue }
    if lettering.custody is none and first_holder(id, lettering, list) is some(holder) {
      lettering.custody = Custody { holders: [holder] }
      has_found_any = true
    }

    correct_guess(edit lettering)
  }

  if has_found_any { desk.rematch() }
}

// Returns none unless those of them who are still invited are together in another household.
fn first_holder(id: LetteringId, lettering: Lettering, list: GuestList) -> Holder? {
  // That build had no families, which keep their ink whoever leaves them.
  if lettering.is_for_a_family() { return none }

  guest_ids = lettering.inked.names.keys().filter(guest => list.guests.has(guest))
  [household_id] =
    Set.of(guest_ids.map(guest => list.guests[guest].household_id)).keys() else return none
  if household_id == lettering.household_id { return none }
  Holder {
    household_id,
    guest_ids,
    envelopes_alike: 1,
    last_lettering_id: Int(id),
    is_guessed: true,
  }
}

// A spare that was never passed on does record its household, wherever its guests have gone since.
// Builds from before `is_guessed` saved their guesses too, so this can't go by that.
fn correct_guess(edit lettering: Lettering) {
  if not lettering.is_spare() or lettering.is_for_a_family() { return }
  edit custody = lettering.custody else return
  if custody.holders.size != 1 { return }
  edit holder = custody.holders[0]
  if holder.guest_ids.any(id => lettering.content.guest_ids.has(id)) {
    holder.household_id = lettering.household_id
    holder.is_guessed = false
  }
}
