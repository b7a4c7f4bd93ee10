// One sheet of a project as the screen or the page shows it. It knows its own saw, which isn't the
// project's if the sheet has been cut, so nothing that describes it has to pick one.
import ./bench { Outline, Piece }
import ./measure { Units }
import ./planner { Fate, Saw }
import ./project { Part, Project, Sheet }

// `at` is the sheet's position in the project.
pub data ShownSheet { project: read Project, at: Size, units: Units }

pub fn ShownSheet.sheet(self) -> read Sheet { @project.sheets[@at] }

pub fn ShownSheet.saw(self) -> Saw { @project.saw_for(@at) }

pub fn ShownSheet.fate(self, piece: Piece) -> Fate { planner.fate(piece, @saw()) }

pub fn ShownSheet.part(self, outline: Outline) -> read Part { @project.parts[outline.part] }
