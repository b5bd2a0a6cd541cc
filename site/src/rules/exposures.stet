// The exposure list, which has the same marks as the chart, in figures.
import csv
import fields
import ./flags { flag_at, is_overheld, seen_move }
import ./measure { Mm }
import ./pins { key_letter }
import ./plan { Plan }
import ./shot { Shot, key_name }

pub data Exposure {
  mark: Int,
  // The letter of a key pose, and otherwise empty.
  letter: Text,
  first_frame: Int,
  hold: Int,
  across: Mm,
  up: Mm,
  along: Mm,
  // Along the arc to the next mark. The last mark has none.
  next_move: Mm?,
  // Why the move to the next mark is flagged, and otherwise empty.
  flag: Text,
  is_overheld: Bool,
}

pub Exposure is fields.Fields

pub fn Exposure.frames(self) -> Text {
  if @hold == 1 { "{@first_frame}" } else { "{@first_frame}–{@first_frame + @hold - 1}" }
}

// Every figure and word in a row is that of the mark at `index`.
spec fn describes(row: Exposure, plan: Plan, index: Size) -> Bool {
  mark = plan.marks[index]
  row.mark == index + 1
    and row.first_frame == mark.frame
    and row.hold == mark.hold
    and row.across == mark.spot.place.x
    and row.up == mark.spot.place.y
    and row.along == mark.spot.along
    and has_letter(row, plan.shot)
    and has_next_move(row, plan.marks.get(index + 1)?.spot.along)
    and has_flag(row, plan, index)
    and row.is_overheld == is_overheld(plan, index)
}

// A row has a key's letter if it starts on that key's frame, and otherwise has none.
spec fn has_letter(row: Exposure, shot: Shot) -> Bool {
  row.letter.is_empty() == every key in shot.keys { key.frame != row.first_frame }
    and every i, key in shot.keys {
      if key.frame == row.first_frame { row.letter == key_name(i) }
    }
}

spec fn has_next_move(row: Exposure, next_along: Mm?) -> Bool {
  next = next_along else return row.next_move is none
  row.next_move is some(length) and row.along.units + length.units == next.units
}

spec fn has_flag(row: Exposure, plan: Plan, index: Size) -> Bool {
  flag = flag_at(plan, index)
  row.flag.is_empty() == (flag is none)
    and (flag != :too_small or row.flag == "Too small: {seen_move(plan, index)} apart")
    and (flag != :jolt or row.flag == "Jolt from still")
}

pub fn exposure_at(plan: Plan, index: Size) -> Exposure {
  require index < plan.marks.size
  claim describes(result, plan, index)

  mark = plan.marks[index]
  Exposure {
    mark: index + 1,
    letter: key_letter(plan, index) else "",
    first_frame: mark.frame,
    hold: mark.hold,
    across: mark.spot.place.x,
    up: mark.spot.place.y,
    along: mark.spot.along,
    next_move: plan.next_move(index),
    flag: match flag_at(plan, index) {
      some(:too_small) => "Too small: {seen_move(plan, index)} apart"
      some(:jolt) => "Jolt from still"
      none => ""
    },
    is_overheld: is_overheld(plan, index),
  }
}

pub fn exposures_of(plan: Plan) -> List<Exposure> {
  claim result.size == plan.marks.size
  claim every index, row in result { describes(row, plan, index) }

  List.filled_by(plan.marks.size, index => exposure_at(plan, index))
}

// How a spreadsheet's settings expect its cells and its decimals to be marked.
pub table Dialect | separator: csv.Separator | decimal_mark: Str {
  english         | ','                      | "."
  czech           | ';'                      | ","
}

pub fn to_csv(plan: Plan, dialect: Dialect = :english) -> Text {
  var out = csv.Writer.for_people(dialect.separator)
  out.write_row([
    "Mark", "Key", "First frame", "Hold", "Across mm", "Up mm", "Along mm", "Next move mm", "Flag",
  ])
  for row in exposures_of(plan) {
    next_move = row.next_move.map(length => "{length}") else ""
    cells: List<Text> = [
      "{row.mark}", row.letter, "{row.first_frame}", "{row.hold}",
      "{row.across}", "{row.up}", "{row.along}", next_move, row.flag,
    ]

    // A cell has no full stop but a decimal point.
    out.write_row(cells.map(cell => cell.replace(".", dialect.decimal_mark)))
  }

  out.take_text()
}
