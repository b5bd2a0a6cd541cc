// A pin is a mark as it's drawn, on the screen or on paper.
import ./flags { Flag, flag_at, is_overheld }
import ./labels
import ./measure { to_float }
import ./plan { Plan }
import ./projection { Projection, outline }
import ./shot { key_name }
import ./vector { Vector }

pub data Pin {
  key number: Int,
  // The number, after the letter if it's a key.
  name: Text,
  at: Vector,
  label_at: Vector? = none,
  hold: Int,
  is_key: Bool,
  flag: Flag?,
  is_overheld: Bool,
}

// The letter of the key that a mark is, if it's one.
pub fn key_letter(plan: Plan, index: Size) -> Text? {
  require index < plan.marks.size
  claim (result is not none) == plan.marks[index].spot.is_key
  claim every i, key in plan.shot.keys {
    if key.frame == plan.marks[index].frame { result == key_name(i) }
  }

  plan.shot.keys.find_where(key => key.frame == plan.marks[index].frame).map(key_name)
}

// On a screen, where she can zoom in, a crowd of marks reads best with only every fifth or tenth
// one numbered, or fewer still.
pub fn stride_for(plan: Plan, projection: Projection, text_size: F64) -> Int {
  gap = to_float(plan.length()) * projection.scale / F64(plan.marks.size)
  if gap >= text_size { return 1 }
  [5, 10, 20].first_where(stride => gap * F64(stride) >= 2.5 * text_size) else 50
}

// A pin has the number, letter, hold, flag and warning of the mark at `index`.
spec fn stands_for(pin: Pin, plan: Plan, index: Size) -> Bool {
  mark = plan.marks[index]
  pin.number == index + 1
    and pin.hold == mark.hold
    and pin.is_key == mark.spot.is_key
    and pin.flag == flag_at(plan, index)
    and pin.is_overheld == is_overheld(plan, index)
    and if key_letter(plan, index) is some(letter) {
      pin.name == "{letter}·{pin.number}"
    } else {
      pin.name == "{pin.number}"
    }
}

// Keys are numbered, and so is each mark whose number is a multiple of `stride`, if there's room.
pub fn pins_of(plan: Plan, projection: Projection, text_size: F64, stride: Int = 1) -> List<Pin> {
  claim result.size == plan.marks.size
  claim every index, pin in result { stands_for(pin, plan, index) }

  var pins = List<Pin>()
  for index, mark in plan.marks {
    number = index + 1
    pins.push(Pin {
      number,
      name: if key_letter(plan, index) is some(letter) { "{letter}·{number}" } else { "{number}" },
      at: projection.draw(mark.spot.place.point()),
      hold: mark.hold,
      is_key: mark.spot.is_key,
      flag: flag_at(plan, index),
      is_overheld: is_overheld(plan, index),
    })
  }

  requests = pins.map(pin => labels.Request {
    at: pin.at,
    characters: pin.name.char_count(),
    is_key: pin.is_key,
    is_wanted: pin.is_key or pin.number % stride == 0,
  })

  arc = outline(plan.arcs()).map(point => projection.draw(point))
  for index, label_at in labels.place(requests, arc, text_size) { pins[index].label_at = label_at }

  pins
}
