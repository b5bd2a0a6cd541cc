// The plan in a few figures.
import markup
import ../rules/plan { Plan }
import ../rules/vector { Vector }
import ./measured { Measured }

// The holds as a sum, longest first, such as "9 × 2 + 6 × 1 = 24 frames".
pub fn sum_of_holds(plan: Plan) -> Text {
  var counts = Map<Int, Int>()
  for mark in plan.marks.sorted_by(mark => -mark.hold) { counts.get_or_insert(mark.hold, 0) += 1 }

  terms = counts.map((hold, count) => "{count} × {hold}")
  "{terms.join(" + ")} = {total_of_holds(plan)}"
}

// This stands in for the sum where there's no room for that.
pub fn total_of_holds(plan: Plan) -> Text { "{plan.marks.sum(mark => mark.hold)} frames" }

pub view Summary(plan: Plan) {
  var room = Vector {}
  var needed = Vector {}

  live sum = sum_of_holds(plan)
  live holds = if @needed.x <= @room.x { @sum } else { total_of_holds(plan) }

  <Measured class="summary-room" size={edit @room}>
    <dl class="summary">
      <div><dt>"Marks"</dt><dd>"{plan.marks.size}"</dd></div>
      <div class="holds"><dt>"Holds"</dt><dd>{@holds}</dd></div>
      <div><dt>"Arc"</dt><dd>"{plan.length()} mm"</dd></div>
      <div>
        <dt>"Time"</dt>
        <dd>"{(F64(plan.shot.frame_count) / F64(plan.shot.rate)).to_fixed(2)} s"</dd>
      </div>
    </dl>
    // An unseen copy of the whole sum shows how much room it needs.
    <Measured class="yardstick" size={edit @needed}>
      <span data-words={markup.attribute_text("Holds {@sum}")}></span>
    </Measured>
  </Measured>
}
