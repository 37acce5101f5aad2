// Inputs that several modules' tests use. Each model stays beside the test that it serves.
import ./verdict { Settings }

// Forty rings, which don't resemble themselves at any other offset.
pub const pattern: List<Size> = [
  2, 0, 0, 3, 1, 0, 0, 0, 0, 2, 0, 3, 0, 0, 0, 0, 0, 0, 3, 0,
  0, 0, 1, 2, 0, 0, 0, 3, 0, 0, 0, 0, 0, 2, 0, 1, 0, 0, 0, 3,
]

// The command's defaults.
pub const usual = Settings { max_edits: 2, min_overlap: 30, top: 3, width: 60 }

// Few enough for a model to try every reading.
pub type FewEdits = Int where 0 <= it <= 3
