// What the keyboard does.
import widgets/shortcuts { Command }
import ./editor
import ./player
import ./shooting

pub table Tab | label: Str {
  plan        | "Plan"
  chart       | "Chart"
  shoot       | "Shoot"
}

pub type Order =
  | play
  | previous_mark
  | next_mark
  | add_key
  | delete_key
  | undo
  | redo
  | finish_mark
  | go_back

// A key does nothing to a part of the page that isn't showing.
pub fn commands_for(tab: Tab) -> List<Command<Order>> {
  match tab {
    :plan => [
      Command { id: Order.play, label: "Play or stop", keys: "p" },
      Command { id: Order.previous_mark, label: "Previous mark", keys: "," },
      Command { id: Order.next_mark, label: "Next mark", keys: "." },
      Command { id: Order.add_key, label: "Add a key on this frame", keys: "k" },
      Command { id: Order.delete_key, label: "Delete the selected key", keys: "delete" },
      Command { id: Order.undo, label: "Undo, in Plan", keys: "mod+z" },
      Command { id: Order.redo, label: "Redo, in Plan", keys: "mod+shift+z" },
    ]
    :chart => []
    :shoot => [
      Command { id: Order.finish_mark, label: "In Shoot, this mark is taken", keys: "t" },
      Command { id: Order.go_back, label: "In Shoot, go back a mark", keys: "b" },
    ]
  }
}

pub fn run(order: Order, is_repeat: Bool) {
  // A key that's held down mustn't run through her marks or her keys.
  if is_repeat and order is not :previous_mark | :next_mark | :undo | :redo { return }
  match order {
    :play => player.toggle()
    :previous_mark => player.go_by_marks(-1)
    :next_mark => player.go_by_marks(1)
    :add_key => editor.add_key(player.frame)
    :delete_key => editor.delete_key()
    :undo => editor.undo()
    :redo => editor.redo()
    :finish_mark => shooting.finish_mark()
    :go_back => shooting.go_back()
  }
}
