// Checks the colors that a caller names for a palette's marks.

import colors { Color }
import ./ramp { Ramp }

pub type Mark = missing | below | above

// A named color that other cells would have too. `shared_with` is their mark, or none if they're on
// the scale.
pub data BadMark { mark: Mark, color: Color, shared_with: Mark? }

pub BadMark is Shown {
  fn text(self) -> Text {
    owner = if @shared_with is some(other) {
      "the mark for {other.name}"
    } else {
      "one of the palette's shades"
    }

    "the mark for {@mark.name} can't be {@color}, since that's also {owner}"
  }
}

// A mark that isn't named is none.
pub data NamedMarks { missing: Color? = none, below: Color? = none, above: Color? = none }

// Refuses a named color that would make a marked cell pass for a shade, or for a missing cell.
pub fn NamedMarks.check(self, shades: Ramp) fails BadMark {
  claim succeeds == @can_mark(shades)

  check_mark(:missing, @missing, shades, none)
  check_mark(:below, @below, shades, @missing)
  check_mark(:above, @above, shades, @missing)
}

// Whether no named color is a shade, and missing's isn't also an end's.
pub spec fn NamedMarks.can_mark(self, shades: Ramp) -> Bool {
  (@missing is none or (@missing != @below and @missing != @above))
    and every level in 0..=shades.top() {
      shade = shades.shade(level)
      shade != @missing and shade != @below and shade != @above
    }
}

fn check_mark(mark: Mark, named: Color?, shades: Ramp, missing: Color?) fails BadMark {
  claim succeeds
    == (named is none
      or (named != missing and every level in 0..=shades.top() { shades.shade(level) != named }))

  color = named else return
  if shades.has_shade(color) { fail BadMark { mark, color, shared_with: none } }
  if color == missing { fail BadMark { mark, color, shared_with: Mark.missing } }
}
