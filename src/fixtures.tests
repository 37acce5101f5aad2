// Inputs that several modules' tests use. Each model stays beside the test that it serves.
import random
import ./verdict { Settings }

// Forty rings, which don't resemble themselves at any other offset.
pub const pattern: List<Size> = [
  2, 0, 0, 3, 1, 0, 0, 0, 0, 2, 0, 3, 0, 0, 0, 0, 0, 0, 3, 0,
  0, 0, 1, 2, 0, 0, 0, 3, 0, 0, 0, 0, 0, 2, 0, 1, 0, 0, 0, 3,
]

// The command's defaults.
pub const usual = Settings { max_edits: 2, min_overlap: 30, top: 3, width: 60 }

// Few enough for a model to try every reading.
pub type FewEdits = Int where 0 <= it <= 3

pub type Fault = drop_a_ring | add_a_ring | shuffle | no_fault

// Gives the rings one of `faults`, anywhere. `new_height` draws the height of an added ring.
pub fn damage(
  edit rings: List<Size>,
  edit rng: random.Rng,
  faults: [Fault] = [:drop_a_ring, :add_a_ring],
  new_height: fn(edit random.Rng) -> Size = faint_mark,
) {
  at = rng.below(rings.size)
  match faults[rng.below(faults.size)] {
    :drop_a_ring => _ = rings.remove(at)
    :add_a_ring => rings.insert(at, new_height(edit rng))
    :shuffle => rng.shuffle(edit rings)
    :no_fault => {}
  }
}

pub fn faint_mark(edit rng: random.Rng) -> Size { rng.below(3) }
