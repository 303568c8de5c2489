// A key to the plan, and a dialog that explains how views are traced.
import widgets/dialog
import widgets/shortcuts
import ../state/commands

pub view Legend() {
  var shows_help = false

  <footer class="legend">
    <ul>
      <li><i class="open"></i>"Open view"</li>
      <li><i class="screen"></i>"Screen"</li>
      <li><i class="private"></i>"Private"</li>
      <li><i class="glass"></i>"Window"</li>
      <li><i class="glass obscured"></i>"Obscured"</li>
      <li><i class="escape" aria-hidden="true">"↑"</i>"Escape window"</li>
    </ul>
    <p>
      "Drag anything on the plan and the views follow, or click it to enter its heights. "
      <button class="link" on.click={@shows_help = true}>"How it works"</button>
    </p>
    if @shows_help { <Help on.close={@shows_help = false}/> }
  </footer>
}

view Help(on.close) {
  <dialog.Dialog class="help" aria-label="How it works" on.close={on.close()}>
    <h2 tabindex="-1" autofocus>"How it works"</h2>
    <p>
      "Straight lines are traced from someone standing at each new window or balcony to someone in each private room or patio of another home. A line is open if it's within the privacy distance, passes through the glass, and meets no house, fence, screen or tree."
    </p>
    <p>
      "Each pair is listed once, with its worst view, which is its shortest open line, to within half a meter. Trees that lose their leaves hide nothing in winter, so every fix has to work without them."
    </p>
    <p>
      "People are tried at spots up to 50 cm apart, and 30 cm apart across a window. Before a view counts as closed, the ground between those spots is searched too, though a very narrow gap can still be missed. The ground is taken to be level. An upstairs window is drawn a little inside its wall."
    </p>
    <p>
      "In a private room, people are tried across the window's width, from the distance from the glass back to the room depth. Both are under Rules. Someone who's deeper than that, or off to one side, may still be seen."
    </p>
    <p>
      "A window is shifted only to a usable place. That's at least 20 cm from the corners of its wall and from other windows, with no other house in the 0.90 m straight in front of it, from sill to top. A window that's on a balcony's wall and floor, and wholly within its width, stays within that width. Fences and screens matter only to an escape window."
    </p>
    <h3>"Obscured glass"</h3>
    <p>
      "Any window can be obscured up to a height from its floor. That glass stops views both ways, as a sill does. It's striped on the plan, and solid in the section. Obscure the glass is the last fix on offer for a new home's window, and gives the lowest height that closes the view. It needs nobody's agreement, and the screen height limit doesn't apply."
    </p>
    <h3>"Escape windows"</h3>
    <p>
      "Mark any window that someone would climb out of in a fire, and the plan shows its way out with an arrow. That's the space straight in front of it: as wide as the window, 0.90 m deep, from sill to top. Another house, a fence or a screen in that space blocks it."
    </p>
    <p>
      "No fix raises an escape window's sill above the escape sill height under Rules, puts a screen in its way out, or shifts it to where it's blocked. One that's drawn too high or blocked stays as it is, with a warning. It can be obscured, but then screens only while it's shut."
    </p>
    <p>
      "Marked or not, Fix them all picks no sill above that height when it can obscure the glass. The report lists each new window's heights for the builder."
    </p>
    <h3>"Safety margin"</h3>
    <p>
      "A fix is only just high enough, so one that's built a little short can leave the view open. The safety margin under Rules is added to each sill, each height of obscured glass and each screen that's offered. The fixes stay in the same places and at the same lengths, and a shift gets no margin."
    </p>
    <p>
      "Glass stops at its window's top, and a sill 0.30 m under that. A screen stops at the height limit or under a way out, and an escape window's sill at the escape sill height. So a fix may have less than the whole margin, or none, and each says how much it includes."
    </p>
    <p>
      "Changing the margin changes nothing that's already on the plan. A view that's closed gets nothing added, however narrowly it's closed."
    </p>
    <h3>"Keys"</h3>
    <shortcuts.Sheet commands={commands.commands}/>
    <p>"On the plan, the arrow keys move the selected part by 10 cm, or by 1 m with Shift."</p>
    <button on.click={on.close()}>"Close"</button>
  </dialog.Dialog>
}
