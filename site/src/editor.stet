// The shot that's open.
import ./rules/examples
import ./rules/plan { Plan }

pub live shot = examples.flourish()
pub live plan = Plan(@shot)
