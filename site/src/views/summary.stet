// The plan in a few figures.
import ../rules/plan { Plan }

// The holds as a sum, longest first, such as "9 × 2 + 6 × 1 = 24 frames".
pub fn sum_of_holds(plan: Plan) -> Text {
  var counts = Map<Int, Int>()
  for mark in plan.marks.sorted_by(mark => -mark.hold) { counts.get_or_insert(mark.hold, 0) += 1 }

  terms = counts.map((hold, count) => "{count} × {hold}")
  "{terms.join(" + ")} = {plan.marks.sum(mark => mark.hold)} frames"
}

pub view Summary(plan: Plan) {
  <dl class="summary">
    <div><dt>"Marks"</dt><dd>"{plan.marks.size}"</dd></div>
    <div class="holds"><dt>"Holds"</dt><dd>{sum_of_holds(plan)}</dd></div>
    <div><dt>"Arc"</dt><dd>"{plan.length()} mm"</dd></div>
    <div>
      <dt>"Time"</dt>
      <dd>"{(F64(plan.shot.frame_count) / F64(plan.shot.rate)).to_fixed(2)} s"</dd>
    </div>
  </dl>
}
