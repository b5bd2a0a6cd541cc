// How far she has got with taking the photographs, and what a shoot does when the plan changes.
import json { Json }
import ./flags { flag_at }
import ./plan { Plan }
import ./shot { Shot }

// From the first photograph, the shoot keeps its own copy of the shot. A stray drag on the plan
// can't then move the marks of a move that's half taken.
pub type Progress { shot: Shot? = none, pub readonly marks_done: Size = 0 }
  // Nothing changes or drops that copy. To start again takes a new Progress.
  claim every method { (old @shot) is none or @shot == old @shot }

pub Progress is Json

pub fn Progress.new() -> Progress { Progress {} }

pub fn Progress.has_begun(self) -> Bool { @shot is not none }

// The plan to call the marks from, where `latest` is the one that's open.
pub fn Progress.plan(self, latest: Plan) -> Plan {
  claim result.marks == if @shot is some(shot) { Plan(shot).marks } else { latest.marks }

  // Whichever marks she's on, they're judged at least as strictly as by the limits that she has
  // now.
  claim result.shot.gauge >= latest.shot.gauge and result.shot.jump_limit <= latest.shot.jump_limit
  claim if result.marks == latest.marks { result.shot == latest.shot }

  // While the open plan has other marks, hers go by the stricter of each pair of limits.
  claim if @shot is some(shot) and result.marks != latest.marks {
    result.shot.gauge == max(shot.gauge, latest.shot.gauge)
      and result.shot.jump_limit == min(shot.jump_limit, latest.shot.jump_limit)
  }

  shot = @shot else return latest
  begun = Plan(shot)
  if begun.marks == latest.marks { return latest }

  // The open shot may be another one altogether, so looser limits there clear no flag here.
  begun.with_limits(
    min(shot.jump_limit, latest.shot.jump_limit),
    max(shot.gauge, latest.shot.gauge),
  )
}

pub type Change = marks | flags

// What's different in the open plan since she began.
pub fn Progress.change(self, latest: Plan) -> Change? {
  claim if @shot is some(shot) {
    begun = Plan(shot)
    (result == :marks) == (begun.marks != latest.marks)
      and (result is none)
        == (begun.marks == latest.marks and every index in 0..begun.marks.size {
          flag_at(begun, index) == flag_at(latest, index)
        })
  } else {
    result is none
  }

  begun = Plan(try @shot)
  if begun.marks != latest.marks { return :marks }
  for index in 0..begun.marks.size {
    if flag_at(begun, index) != flag_at(latest, index) { return :flags }
  }

  none
}

// The first mark that she takes settles the shot, and no later one changes it.
pub fn Progress.finish_mark(edit self, latest: Shot) {
  claim @shot == ((old @shot) else latest)
  spec count = Plan((old @shot) else latest).marks.size
  claim @marks_done == min(old @marks_done + 1, count)

  @marks_done = min(@marks_done + 1, Plan(@shot else latest).marks.size)
  if @shot is none { @shot = latest }
}

pub fn Progress.go_back(edit self) {
  claim if @shot is some(shot) {
    @marks_done == max(min(old @marks_done, Plan(shot).marks.size) - 1, 0)
  } else {
    @marks_done == 0
  }

  if @shot is some(shot) and @marks_done > 1 {
    @marks_done = min(@marks_done, Plan(shot).marks.size) - 1
  } else {
    @marks_done = 0
  }
}
