// Why a change to a project isn't allowed.

pub type Refusal =
  | across_grain
  | too_big
  | other_material(part: Text, sheet: Text)
  | not_placed
  | already_cut
  | blocked
  | nothing_to_cut

pub fn Refusal.message(self) -> Text {
  match self {
    :across_grain => "That would turn the part across its grain."
    :too_big => "The part doesn't fit on this sheet that way."
    :other_material(part, sheet) => "That part is {part}, and this sheet is {sheet}."
    :not_placed => "That part isn't on a sheet yet."
    :already_cut => "That sheet has been cut, so it and its parts can't change."
    :blocked => "First move the parts that are marked !"
    :nothing_to_cut => "There are no parts on this sheet."
  }
}
