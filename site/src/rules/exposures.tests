import ./helpers { Sketch, level_shot }

test "the spreadsheet has a row for each mark" {
  expect to_csv(Plan(level_shot(8, [(1, 10.0), (5, 19.0), (6, 19.2)]))).split_text("\r\n").list()
    == [
      "Mark,Key,First frame,Hold,Across mm,Up mm,Along mm,Next move mm,Flag",
      "1,A,1,2,10.0,100.0,0.0,4.5,",
      "2,,3,2,14.5,100.0,4.5,4.5,",
      "3,B,5,1,19.0,100.0,9.0,0.2,Too small: 0.2 apart",
      "4,C,6,3,19.2,100.0,9.2,,",
      "",
    ]
}

test "the spreadsheet reads back as the list, flags and all" (sketch: Sketch) {
  plan = Plan(sketch.shot(shrink: each(1, 40)))
  lines = csv.rows(to_csv(plan), ',')[1..]
  expect lines.size == plan.marks.size
  for index, row in exposures_of(plan) {
    [mark, letter, frame, hold, across, up, along, step, flag] =
      lines[index] else panic("a row has nine cells")
    expect (mark.to_int(), frame.to_int(), hold.to_int()) == (row.mark, row.first_frame, row.hold)
    expect (Mm.read(across), Mm.read(up), Mm.read(along)) == (row.across, row.up, row.along)
    expect Mm.read(step) == row.step and letter == row.letter and flag == row.flag
  }
}
