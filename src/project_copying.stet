// Copying a project, to build it again.
part of project

// It has the original's parts in their places, its saw, and its sheets with their orders of cuts.
// None of those is cut or from the rack.
pub spec fn is_copy_of(duplicate: Project, original: Project) -> Bool {
  duplicate.parts == original.parts
    and duplicate.saw == original.saw
    and duplicate.sheets.size == original.sheets.size
    and every at, sheet in duplicate.sheets {
      sheet.board == original.sheets[at].board
        and sheet.order == original.sheets[at].order
        and sheet.cut_with is none
        and sheet.origin() is not :rack
    }
}

// Returns the same parts and layout, to build again from new sheets. A leftover can be used only
// once, so even a sheet that came from the rack becomes a new one of its size.
pub fn Project.duplicate(self, name: Str) -> Project {
  claim is_copy_of(result, self) and result.name == name

  sheets = @sheets.map(sheet => {
    origin: Origin = if sheet.is_stock_size() { :bought } else { :replacement }
    Sheet.new(sheet.board, origin, sheet.order)
  })

  Project { name, saw: @saw, parts: @parts, sheets }
}
