// The notes on a chart, which point out its worst moments.
import ./axes { Axes }
import ./running_order { Entry }
import ./wording { duration, shortened }

// SVG can't wrap or measure text, so a note's width is estimated from its length.
const letter_width = 5.6
const gap = 14.0
const widest = (axes.width - gap) / 2.0
const longest_name = 18

// In seconds. Anything less isn't worth pointing out.
const shortest_wait = 15

// The note's text begins at `left`, and it points at the lift at `x` and `y`.
pub data Note { title: Text, detail: Text, x: F64, y: F64, left: F64 = 0.0 }

pub fn Note.width(self) -> F64 {
  min(F64(max(@title.char_count(), @detail.char_count())) * letter_width, widest)
}

// Picks the biggest drop of the bar and the longest wait. The lifters in the headline come first.
pub fn notes(entries: [Entry], hardest_hit: [Int], scale: Axes) -> List<Note> {
  var found = List<Note>()
  drops = entries.filter(it => it.kilos < it.from)
  if drops.max_by(it => (hardest_hit.has(it.lifter), it.from - it.kilos)) is some(drop) {
    found.push(Note {
      title: "Stripped from {drop.from} to {drop.kilos} kg",
      detail: "{shortened(drop.name, longest_name)} moves {drop.plates} plates",
      x: scale.x(drop.time),
      y: scale.y(drop.kilos),
    })
  }

  waits = entries.filter(it => it.wait >= shortest_wait)
  if waits.max_by(it => (hardest_hit.has(it.lifter), it.wait)) is some(early) {
    found.push(Note {
      title: "A wait of {duration(early.wait)}",
      detail: "{shortened(early.name, longest_name)} goes early at {early.kilos} kg",
      x: scale.x(early.time),
      y: scale.y(early.kilos),
    })
  }

  side_by_side(found)
}

// Centers each note over its lift, as nearly as the edges and the other note allow.
fn side_by_side(unplaced: [Note]) -> List<Note> {
  var placed = unplaced.sorted_by(note => note.x.round().to_int() else 0)
  var free_from = 0.0, needed = placed.sum(note => note.width() + gap) - gap
  for edit note in placed {
    note.left = max(free_from, min(note.x - note.width() / 2.0, axes.width - needed))
    free_from = note.left + note.width() + gap
    needed -= note.width() + gap
  }

  placed
}
