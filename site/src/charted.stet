// Whose marks Chart shows and prints: the open plan's, or those of the shoot that's under way.
import ./editor
import ./shooting

pub table Source | choice: Str     | label: Str {
  open_plan      | "The open plan" | "The open plan's marks"
  shoot          | "The shoot"     | "The shoot's marks"
}

// What she has picked, if anything, since she was given the choice.
var picked: Source? = none

// A shoot that follows the open plan is the one to print, even once it's finished.
live has_choice =
  shooting.follows_open_plan or (shooting.change == :marks and not shooting.is_finished)

live usual: Source = if shooting.follows_open_plan { :shoot } else { :open_plan }

// Whose marks these are. It's none if there's nothing to choose between.
pub live source: Source? = if @has_choice { @picked else @usual } else { none }
pub live plan = if @source == :shoot { shooting.plan } else { editor.saved_plan }

// This tells the shoot's marks from her old printout, even if they're the open plan's too.
pub live carrying: Text? = if shooting.carried_from is some(frame)
    and @plan.marks == shooting.plan.marks {
  "Carried on from frame {frame}"
} else {
  none
}

pub fn pick(source: Source) { @picked = source }

// What she picked doesn't count for the next choice that she's given, or once she has carried on.
task forget_choice {
  restart on @has_choice, shooting.follows_open_plan, shooting.own_shot, shooting.carried_from

  if not @has_choice or shooting.follows_open_plan { @picked = none }
}
