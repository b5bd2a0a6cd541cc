fn in_a_row(count: Size, gap: F64) -> List<Request> {
  List.filled_by(count, i => Request { at: Vector { x: F64(i) * gap }, characters: 2 })
}

fn overlap(a: Bounds, b: Bounds) -> Bool {
  a.low.x < b.high.x and b.low.x < a.high.x and a.low.y < b.high.y and b.low.y < a.high.y
}

test "marks with room have their numbers in a line on one side" {
  expect place(in_a_row(3, 30.0), [], 10.0).map(label => label?.y) == [-19.0, -19.0, -19.0]
}

test "marks that are closer than a number is wide are all numbered" {
  expect place(in_a_row(20, 9.0), [], 10.0).all(label => label is not none)
}

test "in a crowd, a key keeps its number" {
  var requests = in_a_row(80, 0.1)
  requests[79].is_key = true
  found = place(requests, [], 10.0)
  expect found[79] is not none and found[78] is none
}

test "no number covers a mark or another number, or strays far" (
  first: (u8, u8),
  rest: List<(u8, u8)>,
) {
  requests = ([first] + rest).map(((x, y)) => Request {
    at: Vector { x: F64(x), y: F64(y) } / 4.0,
    characters: 5,
  })

  var boxes = List<Bounds>()
  for index, label in place(requests, [], 10.0) {
    middle = label else continue
    box = box_of(middle, 5, 10.0)
    expect not boxes.any(other => overlap(box, other))
    expect not requests.any(request => overlap(box, Bounds { low: request.at, high: request.at }))
    expect (middle - requests[index].at).length() + box.size().length() / 2.0 <= max_reach * 10.0
    boxes.push(box)
  }
}

test "a number's line doesn't cross another part of the arc, if there's room on its own side" {
  corners = [(-90.0, -20.0), (90.0, -20.0), (90.0, 20.0), (-90.0, 20.0)]
  around = corners.map(((x, y)) => Vector { x, y })
  label = place(in_a_row(1, 0.0), around, 10.0)[0] else panic("there's room")
  expect label.y.abs() < 20.0
}
