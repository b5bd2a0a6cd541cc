import json
import ./helpers { Sketch, level_shot }

test "the spreadsheet has a row for each mark" {
  expect to_csv(Plan(level_shot(8, [(1, 10.0), (5, 19.0), (6, 19.2)]))).split_text("\r\n").list()
    == [
      "Mark,Key,First frame,Hold,Across mm,Up mm,Along mm,Next move mm,Flag",
      "1,A,1,2,10.0,100.0,0.0,4.5,",
      "2,,3,2,14.5,100.0,4.5,4.5,",
      "3,B,5,1,19.0,100.0,9.0,0.2,Too small: 0.2 apart",
      "4,C,6,3,19.2,100.0,9.2,,",
      "",
    ]
}

test "the spreadsheet reads back as the list, flags and all" (sketch: Sketch) {
  plan = Plan(sketch.shot(shrink: each(1, 40)))
  lines = csv.rows(to_csv(plan), ',')[1..]
  expect lines.size == plan.marks.size
  for index, row in exposures_of(plan) {
    [mark, letter, frame, hold, across, up, along, next_move, flag] =
      lines[index] else panic("a row has nine cells")
    expect (mark.to_int(), frame.to_int(), hold.to_int()) == (row.mark, row.first_frame, row.hold)
    expect (Mm.read(across), Mm.read(up), Mm.read(along)) == (row.across, row.up, row.along)
    expect Mm.read(next_move) == row.next_move and letter == row.letter and flag == row.flag
  }
}

test "the Czech spreadsheet has the same cells, with decimal commas" (sketch: Sketch) {
  plan = Plan(sketch.shot(shrink: each(1, 40)))
  czech = to_csv(plan, dialect: :czech)
  expect not czech.has('.')
  expect csv.rows(czech, ';').map(row => row.map(cell => cell.replace(",", ".")))
    == csv.rows(to_csv(plan), ',')
}

// A shot as a file holds it, with an ease that a key has cut.
const sample_file = `{"title":"Mávání","part":"head","rate":25,"jump_limit":12.0,"gauge":1.0,`
  + `"frame_count":16,"keys":[{"frame":1,"place":{"x":140.0,"y":110.0},`
  + `"leaving":{"x":8.0,"y":52.0},"is_corner":false,"is_on_ones":false,`
  + `"ease":{"leaving":{"time":40,"distance":8},"arriving":{"time":70,"distance":60},`
  + `"exact":{"time":{"first":0.4,"last":0.3},"distance":{"first":0.08,"last":0.4}}}},`
  + `{"frame":13,"place":{"x":172.0,"y":144.0},"arriving":{"x":-18.0,"y":0.0}}]}`

test "a file with any one byte damaged is refused, or gives a list of all its frames" {
  expect json.try_decode<Shot>(sample_file)?.frame_count == 16
  for at in 0..sample_file.size {
    for byte in "019-.e\"".bytes {
      var damaged: List<u8> = copy sample_file.bytes
      damaged[at] = byte
      shot = json.try_decode<Shot>(damaged.utf8_lossy()) else continue
      expect exposures_of(Plan(shot)).sum(row => row.hold) == shot.frame_count
    }
  }
}
