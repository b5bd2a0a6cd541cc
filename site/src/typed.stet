// Reads what she types in a number field. The fields hold text, since one that holds a number turns
// some entries down without running its handler. Once that has run, a field shows the value in use.
import widgets/toasts
import ./rules/measure { Across, Mm, Up }
import ./rules/shot { Frame, Limit, Rate }

pub fn frame(text: Str) -> Frame? { Frame.of(try text.trim().to_int()) }
pub fn rate(text: Str) -> Rate? { Rate.of(try text.trim().to_int()) }
pub fn limit(text: Str) -> Limit? { Limit.of(try length(text)) }
pub fn across(text: Str) -> Across? { Across.of(try length(text)) }
pub fn up(text: Str) -> Up? { Up.of(try length(text)) }

fn length(text: Str) -> Mm? { Mm.read(text.trim().replace(",", ".")) }

pub fn refuse(allowed: Str) { toasts.show(allowed, kind: :warning) }
