// Finds the edit that caused a redo.
//
// That's usually the one that spoiled the lettering. But a couple can change an address, then a
// name, and then put the address back. So each envelope remembers when each of its parts came or
// went, and the cause is the earliest edit whose change still stands.
import json { Json }
import ./envelopes { Content }
import ./ids { EditId }

// `parts` has the last edit to add or remove each name or line of the address. `layout` is the last
// to change the wording and leave those the same, as a new line width does.
pub data Changes { parts: Map<Text, EditId>, layout: EditId }
pub Changes is Json { is_saved = true }

// For an envelope that `edit_id` has just created.
pub fn Changes.new(content: Content, edit_id: EditId) -> Changes {
  Changes { parts: Map.of(content.parts, part => (copy part, edit_id)), layout: edit_id }
}

// A part that has gone only matters if some lettering has it, so `inked` keeps the record small.
pub fn Changes.note(edit self, before: Content, after: Content, edit_id: EditId, inked: Set<Text>) {
  changed = differing_parts(before, after)
  for part in changed { @parts[part] = edit_id }
  @parts.retain((part, _) => after.parts.has(part) or inked.has(part))
  if changed.is_empty() and before.wording != after.wording { @layout = edit_id }
}

// The ink was right until `spoiled_by`, so no earlier edit is to blame.
pub fn Changes.cause(self, inked: Content, wanted: Content, spoiled_by: EditId) -> EditId {
  standing = differing_parts(inked, wanted).map(part => Int(@parts.get(part) else spoiled_by))
  EditId(max(standing.min() else Int(@layout), Int(spoiled_by)))
}

fn differing_parts(a: Content, b: Content) -> List<Text> {
  a.parts.filter(part => not b.parts.has(part)) + b.parts.filter(part => not a.parts.has(part))
}
