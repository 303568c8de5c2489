// What the keyboard does.
import widgets/shortcuts
import widgets/shortcuts { Command }
import ../rules/geometry { Point, point }
import ./document
import ./editing
import ./fixing
import ./focus
import ./pointer

pub type Action = undo | redo | cancel | delete | season | next_view | fit

pub const commands: List<Command<Action>> = [
  Command { id: :undo, label: "Undo", keys: "mod+z" },
  Command { id: :redo, label: "Redo", keys: "mod+shift+z" },
  Command { id: :cancel, label: "Cancel what's under way", keys: "escape" },
  Command { id: :delete, label: "Delete the selected part", keys: "delete" },
  Command { id: :season, label: "Switch the season", keys: "s" },
  Command { id: :next_view, label: "Go to the next view", keys: "n" },
  Command { id: :fit, label: "Show the whole plan", keys: "0" },
]

var listener = shortcuts.Listener()

pub fn press(event: KeyEvent) {
  // A Mac's delete key is called Backspace.
  if event.key == "Backspace" and not event.in_text_field { return run(:delete) }
  if @listener.press(event, commands) is some(action) { run(action) }
}

// Every command calls off a drag first, so that letting go can't overwrite what it did.
pub fn run(action: Action) {
  pointer.call_off()
  match action {
    :undo => document.undo()
    :redo => document.redo()
    :cancel => {
      fixing.end_preview()
      fixing.apply_all.stop()
      focus.set_tool(none)
    }
    :delete => if focus.selected is some(id) { editing.remove(id) }
    :season => focus.show_season(if focus.season == :summer { :winter } else { :summer })
    :next_view => if focus.finding is some(finding)
        and document.listed.find(finding.pair) is some(at) {
      focus.choose(document.listed[(at + 1) % document.listed.size])
    }
    :fit => pointer.show_whole_plan()
  }
}

// While the plan has the focus, an arrow moves the selected part, or else the plan itself.
pub fn press_on_plan(event: KeyEvent) {
  heading = heading_of(event.key) else return
  event.prevent_default()
  pointer.call_off()
  if focus.selected is some(id) {
    editing.nudge(id, heading * if event.shift { 100.0 } else { 10.0 })
  } else {
    pointer.pan(heading)
  }
}

fn heading_of(key: Str) -> Point? {
  match key {
    "ArrowLeft" => point(-1.0, 0.0)
    "ArrowRight" => point(1.0, 0.0)
    "ArrowUp" => point(0.0, -1.0)
    "ArrowDown" => point(0.0, 1.0)
    else => none
  }
}
