// The tools that add parts, and the instructions for the one that's in hand.
import icons { Icon }
import ../rules/placing { Tool }
import ../state/focus
import ../state/pointer

table label_of(tool: Tool) -> Str {
  :new_home        => "New home"
  :neighbor        => "Neighbor"
  :window          => "Window"
  :upstairs_window => "Upstairs"
  :balcony         => "Balcony"
  :patio           => "Patio"
  :fence           => "Fence"
  :deciduous       => "Tree"
  :evergreen       => "Evergreen"
}

pub table action_of(tool: Tool) -> Str {
  :new_home        => "Add a new home"
  :neighbor        => "Add a neighbor's house"
  :window          => "Add a window"
  :upstairs_window => "Add an upstairs window"
  :balcony         => "Add a balcony"
  :patio           => "Add a private patio"
  :fence           => "Add a fence"
  :deciduous       => "Add a tree that loses its leaves"
  :evergreen       => "Add an evergreen"
}

table instructions_for(tool: Tool) -> Str {
  :new_home or :neighbor or :patio        => "Click the plan to place it, or drag from one corner to the other."
  :window or :upstairs_window or :balcony => "Point at a wall to see what it would overlook, and click to place it."
  :fence                                  => "Drag from one end to the other. An end that's near another fence's joins it."
  :deciduous or :evergreen                => "Point at the plan to see what it would hide, and click to plant it."
}

view ToolIcon(tool: Tool) {
  match tool {
    :new_home => <Icon name={icons.house_plus}/>
    :neighbor => <Icon name={icons.house}/>
    :window => <Icon name={icons.grid_2x2}/>
    :upstairs_window => <Icon name={icons.panel_top}/>
    :balcony => <Icon name={icons.columns_4}/>
    :patio => <Icon name={icons.armchair}/>
    :fence => <Icon name={icons.fence}/>
    :deciduous => <Icon name={icons.tree_deciduous}/>
    :evergreen => <Icon name={icons.tree_pine}/>
  }
}

pub view Toolbar() {
  <div class="toolbar" role="group" aria-label="Add to the plan">
    <span class="lead" aria-hidden="true">"Add"</span>
    for tool in Tool.all {
      <button
        class="ghost tool"
        aria-label={action_of(tool)}
        data-tip={action_of(tool)}
        aria-pressed={focus.tool == tool}
        on.click={pointer.take_tool(if focus.tool == tool { none } else { tool })}
      >
        <ToolIcon tool={tool}/>{label_of(tool)}
      </button>
    }
  </div>
}

pub view ToolHelp(tool: Tool) {
  <div class="tool-help stack">
    <h2>{action_of(tool)}</h2>
    <p>{instructions_for(tool)}</p>
    <p class="muted">
      "You can enter its heights next. Enter places it in the middle of the plan, and Escape cancels."
    </p>
    <div class="row"><button on.click={pointer.take_tool(none)}>"Cancel"</button></div>
  </div>
}
