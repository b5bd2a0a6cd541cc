// How far she has got with taking the photographs, and what a shoot does when the plan changes.
import json { Json }
import ./carrying { Refusal, carried_on, goes_on }
import ./flags { flag_at, is_overheld }
import ./plan { Mark, Move, Plan, are_marks_for, are_moves_for }
import ./shot { Frame, Rig, Shot }
import ./track { is_within }

// From the first photograph, the shoot keeps its own copy of the shot and its marks. Neither a
// stray drag on the plan nor a newer page can then move the marks of a move that's half taken.
// These fields are what's saved, and older saves lack the later ones. `state` says what they mean.
pub type Progress {
  pub readonly shot: Shot? = none,
  // This may be more than there are marks, so `taken_of` gives the count to go by.
  marks_done: Size = 0,
  marks: List<Mark>? = none,
  // The first frame from which she last carried on. `shot` is then the one that was open.
  pub readonly carried_from: Frame? = none,
  moves: List<Move>? = none,
  // What each of the marks that she had taken by then was made for. She may go back over them.
  taken_rigs: List<Rig>? = none,
}
  claim @marks is none
    or (@shot is some(shot) and @marks is some(marks) and are_marks_for(marks, shot))
  claim @moves is none
    or (@marks is some(marks) and @moves is some(moves) and are_moves_for(moves, marks))
  claim if @taken_rigs is some(rigs) { @marks is some(marks) and rigs.size < marks.size }
  // Only carrying on changes that copy, and nothing drops it. To start again takes a new Progress.
  claim every method except [carry_on] { (old @shot) is none or @shot == old @shot }
  claim every method except [carry_on] { (old @marks) is none or @marks == old @marks }
  claim every method except [carry_on] {
    @carried_from == old @carried_from and @moves == old @moves and @taken_rigs == old @taken_rigs
  }
  // If the marks are saved late, they're those that Shoot was already calling.
  claim every method except [carry_on] {
    (old self).begun() is none or @begun()?.marks == (old self).begun()?.marks
  }
  // Not even carrying on changes a mark that she has taken.
  claim every method {
    if (old self).begun() is some(before) {
      taken = min(old @marks_done, before.marks.size)
      @begun() is some(after)
        and taken <= after.marks.size
        and after.marks[..taken] == before.marks[..taken]
    }
  }

pub Progress is Json

pub fn Progress.new() -> Progress { Progress {} }

type State =
  // She has taken no photograph, so Shoot calls the open plan's marks.
  | unbegun
  // The first release saved a shoot like this. `keep_marks` makes it a begun one.
  | saved_without_marks(shot: read Shot)
  // It has the marks that the open plan had when she took the first.
  | begun(shot: read Shot, marks: [Mark])
  // It has the marks that she last accepted, and the shot that was open then.
  | carried_on(shot: read Shot, marks: [Mark])

fn Progress.state(self) -> State {
  shot = @shot else return :unbegun
  marks = @marks else return :saved_without_marks(shot)
  if @carried_from is none { :begun(shot, marks) } else { :carried_on(shot, marks) }
}

pub fn Progress.has_begun(self) -> Bool { @state() is not :unbegun }
pub fn Progress.lacks_marks(self) -> Bool { @state() is :saved_without_marks(_) }

// The plan that she began or last carried on with.
fn Progress.begun(self) -> Plan? {
  claim result?.shot == @shot
  claim @marks is none or (result?.marks == @marks and result?.moves == @moves)

  match @state() {
    :unbegun => none
    // This has to give the marks that the first release did. saved_shoots.tests checks that.
    :saved_without_marks(shot) => Plan(shot)
    :begun(shot, marks) | :carried_on(shot, marks) => Plan.of(shot, marks, moves: @moves)
  }
}

// How many of a plan's marks she has taken. Reading a save doesn't check its count against its
// marks, so a damaged one may count too many. It still opens, as a shoot that's finished.
pub fn Progress.taken_of(self, plan: Plan) -> Size { min(@marks_done, plan.marks.size) }

// The plan to call the marks from, where `latest` is the one that's open.
pub fn Progress.plan(self, latest: Plan) -> Plan {
  claim result.marks == (@begun() else latest).marks

  // Whichever marks she's on, they're judged no more loosely than by her present limits.
  claim result.shot.gauge >= latest.shot.gauge and result.shot.jump_limit <= latest.shot.jump_limit
  claim if result.marks == latest.marks { result.shot == latest.shot }

  // She never holds a pose before a jump that's over the limit that she has now, with no warning.
  claim every i in 1..result.marks.size {
    (from, to) = (result.marks[i - 1], result.marks[i])
    from.hold == 1
      or is_within(from.spot, to.spot, latest.shot.jump_limit)
      or is_overheld(result, i - 1)
  }

  // While the open plan has other marks, hers go by the stricter of each pair of limits.
  claim if @shot is some(shot) and result.marks != latest.marks {
    result.shot.gauge == max(shot.gauge, latest.shot.gauge)
      and result.shot.jump_limit == min(shot.jump_limit, latest.shot.jump_limit)
  }

  begun = @begun() else return latest
  if begun.marks == latest.marks { return latest }

  // The open shot may be another one altogether, so looser limits there clear no flag here.
  begun.with_limits(
    min(begun.shot.jump_limit, latest.shot.jump_limit),
    max(begun.shot.gauge, latest.shot.gauge),
  )
}

// What one of the shoot's marks was made for.
fn Progress.rig_of(self, index: Size) -> Rig {
  @taken_rigs?.get(index) else (@shot else panic("a shoot with marks has begun")).rig()
}

// How the shoot's marks stand with the open plan.
// - same_marks: they're just the open plan's, as they are until she begins.
// - same_plan: they differ because she carried on, and the plan's marks are as they were then.
// - other_rig: likewise, but a mark that's left was made for another step, limit or gauge.
// - other_plan: the plan's marks have changed since she began, or last carried on.
pub table Standing | is_out_of_date: Bool | follows_plan: Bool {
  same_marks       | false                | false
  same_plan        | false                | true
  other_rig        | true                 | true
  other_plan       | true                 | false
}

pub fn Progress.standing(self, latest: Plan) -> Standing {
  claim if @shot is some(shot) and @begun() is some(begun) and begun.marks != latest.marks {
    result.follows_plan == (@carried_from is not none and Plan(shot).marks == latest.marks)
      and result.is_out_of_date
        == (not result.follows_plan
          or any index in @marks_done..begun.marks.size { @rig_of(index) != latest.shot.rig() })
  } else {
    result == :same_marks
  }

  match @state() {
    :unbegun => :same_marks
    :saved_without_marks(shot) if Plan(shot).marks == latest.marks => :same_marks
    :begun(_, marks) | :carried_on(_, marks) if marks == latest.marks => :same_marks
    :carried_on(shot, marks) if Plan(shot).marks == latest.marks => {
      // Only the marks that are left to take have to suit her rig.
      suits_rig = every index in @marks_done..marks.size { @rig_of(index) == latest.shot.rig() }
      if suits_rig { :same_plan } else { :other_rig }
    }
    else => :other_plan
  }
}

pub type Change = marks | flags

// What's different in the open plan since she began, or last carried on.
pub fn Progress.change(self, latest: Plan) -> Change? {
  claim if @begun() is some(begun) {
    has_other_marks = @standing(latest).is_out_of_date
    (result == :marks) == has_other_marks
      and (result is none)
        == (not has_other_marks and every index in 0..begun.marks.size {
          flag_at(begun, index) == flag_at(@plan(latest), index)
        })
  } else {
    result is none
  }

  if @standing(latest).is_out_of_date { return :marks }
  begun = try @begun()
  judged = @plan(latest)
  for index in 0..begun.marks.size {
    if flag_at(begun, index) != flag_at(judged, index) { return :flags }
  }

  none
}

pub type Offer = ready(Plan) | refused(Refusal)

// What carrying on with the open plan would give, if that has other marks or another rig.
pub fn Progress.offer(self, latest: Plan) -> Offer? {
  claim (result is not none) == (@change(latest) == :marks)
  claim if result is some(:ready(plan)) {
    @begun() is some(begun)
      and goes_on(plan, begun, min(@marks_done, begun.marks.size), latest.shot)
  }

  // Once she has carried on, she's never left to take marks for another step, limit or gauge with
  // no offer, unless they're just the open plan's.
  claim if @carried_from is not none and @begun() is some(begun) and result is none {
    @marks_done >= begun.marks.size
      or begun.marks == latest.marks
      or (begun.shot.mark_step == latest.shot.mark_step
        and begun.shot.jump_limit == latest.shot.jump_limit
        and begun.shot.gauge == latest.shot.gauge)
  }

  // That goes for a mark from before she carried on too, if she has gone back over it.
  claim if @carried_from is not none and @begun() is some(begun) and result is none {
    begun.marks == latest.marks
      or every index in @marks_done..begun.marks.size { @rig_of(index) == latest.shot.rig() }
  }

  prove if @begun() is some(begun) { @rig_of(begun.marks.size - 1) == begun.shot.rig() }
  if @change(latest) != :marks { return none }
  begun = try @begun()
  plan = carried_on(begun, @taken_of(begun), latest.shot) catch refusal {
    return Offer.refused(refusal)
  }

  Offer.ready(plan)
}

pub fn Progress.carry_on(edit self, latest: Plan) {
  // The shoot gets just what was offered, and she's at its first new mark. The new marks count
  // as made for the open plan's rig. Otherwise nothing changes.
  claim if (old self).offer(latest) is some(:ready(offered)) {
    @begun() == offered
      and (old self).begun() is some(before)
      and @marks_done == min(old @marks_done, before.marks.size)
      and @carried_from == offered.marks[@marks_done].frame
      and every index in 0..offered.marks.size {
        @rig_of(index)
          == if index < @marks_done { (old self).rig_of(index) } else { latest.shot.rig() }
      }
  } else {
    identical(self, old self)
  }

  some(:ready(plan)) = @offer(latest) else return
  taken = @taken_of(@begun() else panic("an offer is made to a shoot"))
  @taken_rigs = List.filled_by(taken, index => @rig_of(index))
  (@shot, @marks, @moves) = (plan.shot, plan.marks, plan.moves)
  (@marks_done, @carried_from) = (taken, plan.marks[taken].frame)
}

// The first mark that she takes settles the shot and its marks, and no later one changes them.
pub fn Progress.finish_mark(edit self, latest: Shot) {
  claim @shot == ((old @shot) else latest)
  spec marks = ((old self).begun() else Plan(latest)).marks
  claim @marks == marks and @marks_done == min(old @marks_done + 1, marks.size)

  begun = @begun() else Plan(latest)
  (@shot, @marks) = (begun.shot, begun.marks)
  @marks_done = min(@marks_done + 1, begun.marks.size)
}

pub fn Progress.go_back(edit self) {
  claim if (old self).begun() is some(begun) {
    @marks_done == max(min(old @marks_done, begun.marks.size) - 1, 0)
  } else {
    @marks_done == 0
  }

  @marks_done = if @begun() is some(begun) { max(@taken_of(begun) - 1, 0) } else { 0 }
}

pub fn Progress.keep_marks(edit self) {
  claim (@shot is none or @marks is not none) and @marks_done == old @marks_done

  @marks = @begun()?.marks
}
