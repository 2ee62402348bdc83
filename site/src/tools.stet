// The buttons along the desk's edge, and the keys that do the same.
import icons { Icon }
import widgets/shortcuts { Command }
import ./camera
import ./game
import ./inquiry
import ./rules/geometry { Point }

// An arrow key moves a scrap less far than tape reaches, so that it can't step over a fit.
const nudge_distance = 25.0

pub type Tool =
  | turn(Int)
  | flip
  | nudge(Point)
  | next
  | change_sheet
  | note
  | put_away
  | tidy
  | undo
  | hint
  | zoom(F64)
  | show_all

pub const commands: List<Command<Tool>> = [
  Command { id: :next, label: "Pick the next piece", keys: "n" },
  Command { id: :change_sheet, label: "Pick the handbill, or the timetable again", keys: "b" },
  Command { id: :flip, label: "Flip it", keys: "f" },
  Command { id: :turn(-1), label: "Turn it left", keys: "q" },
  Command { id: :turn(1), label: "Turn it right", keys: "e" },
  Command { id: :turn(-6), label: "Quarter turn left", keys: "shift+q" },
  Command { id: :turn(6), label: "Quarter turn right", keys: "shift+e" },
  Command { id: :nudge(Point(-1.0, 0.0)), label: "Move it left", keys: "left" },
  Command { id: :nudge(Point(1.0, 0.0)), label: "Move it right", keys: "right" },
  Command { id: :nudge(Point(0.0, -1.0)), label: "Move it up", keys: "up" },
  Command { id: :nudge(Point(0.0, 1.0)), label: "Move it down", keys: "down" },
  Command { id: :note, label: "Ring the time under the pencil", keys: "enter" },
  Command { id: :put_away, label: "Put it down", keys: "escape" },
  Command { id: :tidy, label: "Tidy the desk", keys: "t" },
  Command { id: :undo, label: "Undo the last move", keys: "u" },
  Command { id: :hint, label: "Get help with a tear", keys: "h" },
  Command { id: :zoom(1.25), label: "Zoom in", keys: "plus" },
  Command { id: :zoom(0.8), label: "Zoom out", keys: "-" },
  Command { id: :show_all, label: "Show everything", keys: "0" },
]

var listener = shortcuts.Listener()

pub fn press_key(event: KeyEvent) {
  tool = @listener.press(event, commands.filter(command => applies(command.id))) else return

  // Tape never comes off and there's no redo, so a key that's held down mustn't mend the whole
  // desk, undo every move, or crowd them all out with Tidy.
  if not (event.repeat and tool is :hint | :undo | :tidy) { apply(tool) }
}

// With nothing selected, the arrow keys are left to scroll the page.
fn applies(tool: Tool) -> Bool {
  match tool {
    :turn(_) | :flip => game.selected is not none
    :nudge(_) => game.selected is not none or not inquiry.offered.is_empty()
    :change_sheet => game.mystery.rank.has_handbill()
    :note => inquiry.aimed is not none
    :undo => game.can_undo
    :hint => not game.is_all_mended
    else => true
  }
}

fn apply(tool: Tool) {
  inquiry.finish_tap()
  match tool {
    :turn(steps) => game.turn(steps)
    :flip => game.flip()
    :nudge(direction) if not inquiry.offered.is_empty() => inquiry.aim(direction)
    :nudge(direction) => game.move(direction * nudge_distance)
    :next => game.select_next()
    :change_sheet => inquiry.change_sheet()
    :note => inquiry.note_aimed()
    :put_away if inquiry.blank is not none => inquiry.put_pencil_away()
    :put_away => game.select(none)
    :tidy => game.tidy()
    :undo => game.undo()
    :hint => inquiry.take_hint()
    :zoom(scale) => camera.zoom(scale)
    :show_all => game.show_all()
  }
}

pub view Toolbar() {
  <div class="toolbar">
    <div role="group" aria-label="The selected piece">
      <ToolButton tool={:turn(-1)} aria-label="Turn left">
        <Icon name={icons.rotate_ccw}/>
      </ToolButton>
      <ToolButton tool={:flip}><Icon name={icons.flip_vertical_2}/>"Flip"</ToolButton>
      <ToolButton tool={:turn(1)} aria-label="Turn right">
        <Icon name={icons.rotate_cw}/>
      </ToolButton>
    </div>
    <div role="group" aria-label="The desk">
      <ToolButton tool={:undo}><Icon name={icons.undo_2}/>"Undo"</ToolButton>
      <ToolButton tool={:tidy}><Icon name={icons.layout_dashboard}/>"Tidy"</ToolButton>
      <ToolButton tool={:hint} class="hint">
        <Icon name={icons.lightbulb}/>
        if game.hinted_seam is none { "Hint" } else { "Tape it" }
      </ToolButton>
    </div>
    <div role="group" aria-label="The view" class="zooming">
      <ToolButton tool={:zoom(0.8)} aria-label="Zoom out"><Icon name={icons.zoom_out}/></ToolButton>
      <ToolButton tool={:show_all} aria-label="Show everything">
        <Icon name={icons.scan}/>
      </ToolButton>
      <ToolButton tool={:zoom(1.25)} aria-label="Zoom in"><Icon name={icons.zoom_in}/></ToolButton>
    </div>
  </div>
}

view ToolButton(tool: Tool, children: view(), ...button) {
  command = commands.first_where(it => it.id == tool) else panic("every button has a key")
  <button
    class="inlaid"
    disabled={not applies(tool)}
    data-tip={command.label}
    data-tip-keys={command.keys.replace("plus", "+").upper_ascii()}
    on.click={apply(tool)}
    ...
  >
    children()
  </button>
}
