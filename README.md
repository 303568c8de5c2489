# Windows and Privacy Screens

A site plan that finds where new windows and balconies overlook the neighbors' rooms and patios, and
the smallest change that closes each view. It's a web page with no server, written in Stet. Stet's
pages are experimental, and this one has been tried only in Chromium.

    stet run --watch    # serves it at http://127.0.0.1:8080
    stet test           # --scripts also times a large report, in Chromium
    stet prove
    stet release        # writes the site to site/dist

## Using it

It opens on an example. Choose a view from the list to see it in plan and in cross section, and
switch between summer and winter. **Preview** shows a fix with the line that sets its height,
**Apply** makes it, and **Fix them all** works down the list until no view that's left has a fix.

Add parts with the toolbar and drag them about, or click one to enter its heights. **Repeat** copies
a house to the first clear place to its east. The height limit, the escape sill height, the safety
margin, the privacy distance and the room depth are under **Rules**, below any warnings. **Report**
is for printing. The browser keeps one plan, which can be downloaded and opened again.

The report opens at once, and each view's fixes are added as they're worked out. Until it's whole,
it says that it's unfinished and doesn't offer Print.

A house is free to look at its own patio. So a new patio goes to the nearest house only if that's an
existing one, and otherwise starts as "No house on this plan". **Belongs to** changes that.

A screen on the plan can come to be taller than the limit, if the limit is lowered or the screen is
raised. It stays as it's drawn, and goes on stopping views. A warning then names it, with its height
and the limit, in the list of views, under Rules and in the report. Choosing it in the list selects
it. A balcony is named once, with its tallest side, and each panel on the ground is a screen of its
own. A screen that's exactly at the limit is within it, and an ordinary fence is never named.
Wherever the page or the report says that nobody is overlooked, it warns of these screens too.

## What it takes a view to be

- A view is a straight line from the eye of someone standing at a new home's window or balcony, to
  someone standing or seated in another home's private room, balcony or patio. It has to be within
  the privacy distance and pass through clear glass. Houses, fences, screens, decks and tree crowns
  stop it, and railings and trunks don't.
- Houses may overlap, as the wings of an L do. One that stands out less than 10 cm from a window's
  wall counts as flush with it, and doesn't cover that window.
- A pair's **worst view** is its shortest open line, in either direction and either season. "57%
  seen" is the share of the overlooked place where a person can be seen. Where two new homes see
  each other, it's that of the more exposed place.
- A screen's height is from what it stands on, which is the ground or a balcony's deck. It's tried
  on the balcony, along the fences, at the patio's edge and 1 m outside each window, and stops at
  any house that's in its way. It isn't kept clear of trees or decks. A balcony's left and right are
  as they're seen from outside. Heights go in steps of 5 cm, and shifts in steps of 10 cm. An
  existing house's windows are never changed.
- **A shift may make another listed view worse, and says so.** Worse means that its worst view comes
  at least 50 cm closer, or that its winter percentage rises by at least 10 points. The offer, the
  report and "Fixes made" name each such view, with both figures before and after. Fix them all
  doesn't take such a shift, since it can obscure the glass instead.
- **A screen says whose consent it needs,** if it's at a neighbor's patio, window or balcony. One
  along a fence or outside a new home's window says "Check whose land this is on."
- **A screen has no slit at a corner.** Where it has panels on two patio edges or two fences that
  meet, and the panels' nearer ends are less than 50 cm apart, both run to the meeting point. Its
  lengths, its area and its check are those of the joined screen. Fences meet where they cross, or
  where one ends on the other, to the centimeter. A panel that runs past that point counts as having
  an end there. Panels on fences that don't touch aren't joined.
- **A private room has a depth.** Someone can be seen anywhere across the window's width, from the
  distance from the glass back to the room depth, but no nearer than 25 cm to the house's opposite
  wall. If that leaves no depth, there's one row at the distance from the glass. People who look out
  always stand in that row. The depth starts at 3 m, also for a plan that was saved without one.
- **People are tried at spots,** up to 50 cm apart, and 30 cm apart across a window. Outdoors they
  keep 25 cm from the edge. They're seen at three heights: standing, seated and at the lap. A
  percentage comes from those spots. So does a worst view, unless the search between them finds a
  line that's at least 50 cm shorter. The very shortest line can therefore be up to 50 cm less.
- **A view is closed only once the ground between the spots has been searched too,** down to half a
  centimeter. That goes for "Behind leaves" too. A pair that's seen only there is listed, and
  counts as seen at one spot. A screen is made taller or longer until the search finds nothing.

## Obscured glass and escape windows

- **Obscured up to** is a height from a window's floor, from 0 to its top. Glass up to there stops
  views both ways, as a sill does. Lowering the top past it brings it down too. At or under the sill
  it does nothing, and the plan, the section and the report show the window as clear. Otherwise it's
  striped on the plan, and solid in the section.
- **Obscure the glass** is the last fix on offer, and is for new homes' windows only. It gives the
  lowest height that closes the view, in steps of 5 cm or at the window's top. Between two new
  windows it takes the one with less to add, above its sill or what's already obscured. It needs
  nobody's agreement, and the screen height limit doesn't apply. On an escape window it says "It
  screens only while it's shut."
- **Any window can be marked as an escape window.** Its *way out* is the space straight in front of
  it: as wide as the window, 0.90 m deep, from sill to top. Another house, a fence or any screen in
  that space blocks it. Touching its edge doesn't, and nor does a flush house, a deck or a tree. The
  plan shows it as a dashed box with an arrow.
- **No fix spoils an escape window,** whichever view it's for. None raises its sill above the
  **Escape sill height** under Rules, adds any screen to its way out, or shifts it to where it's
  blocked. Raising a balcony's screen adds only the part above its old top. The offer of each kind
  is the smallest that's left. If one that's no larger would have worked, the offers and the report
  say why it's ruled out, and how high the sill would have had to be. The height that's given for a
  screen over the limit is that of one outside every way out, if there is one.
- **An escape window that's drawn too high or blocked stays as it's drawn.** A warning names it
  once, with each reason, wherever a screen over the limit would be named. Choosing it selects it.
- **Fix them all picks no sill above the escape sill height,** marked or not, when obscured glass is
  on offer. Otherwise glass loses ties. Such a sill can still be applied to an unmarked window by
  hand, and says "It may be too high for a fire escape."
- **The report** states the escape sill height, and has a table of the new homes' windows, even when
  nobody is overlooked.
- A plan that was saved before all this opens clear and unmarked, with an escape sill height of
  1.10 m. Repeat copies both of a window's settings, and a shift keeps them.

## The safety margin

Nothing is built to the exact centimeter, so **Safety margin** under Rules adds up to 0.30 m to the
height of each fix. It starts at 0, also for a plan that was saved without one.

- **The same fixes are offered,** in the same places and at the same lengths, only higher. The
  margin is added to a sill, to obscured glass, to each panel on the ground and to each side of a
  balcony that the fix raises. The sum isn't rounded. A shift gets none.
- **Glass stops at its window's top, and a sill 0.30 m under that.**
- **The margin never breaks another rule.** A screen stops at the height limit, and under any escape
  window's way out. An escape window's sill stops at the escape sill height. The fix is still
  offered, with as much margin as fits, which may be none. Each panel or side stops by itself, so
  the others keep their whole margin.
- **The view is checked again at the full height.** Very rarely the search finds a hairline view
  there that it didn't find lower down, as it did for one of about 80,000 offers on drawn lots. The
  margin then comes down a centimeter at a time until the check passes.
- **An offer says how much of its height is margin,** if any, and so do the report and "Fixes made".
  If its panels or sides differ in that, it names each one that has some. The report states the
  margin when it's above 0.
- **An offer's figures go by its full height:** its area, its clear glass, the other views that it
  closes, the order of the screens and the caution about a fire escape. So do Preview, Apply and Fix
  them all, which passes over a sill that the margin takes above the escape sill height. Where the
  page says how high a missing sill or screen would have to be, that's without the margin.
- **Changing the margin changes no listed view and no part.** A view that's already closed gets
  nothing added, however narrowly it's closed, and even if another view's fix closed it.

## Limits

- **People off to one side of a window aren't tried,** and nor is anyone beyond the room depth.
  Rooms aren't drawn, so all have the same depth, and no inside wall hides anyone.
- **There are no lot lines,** and a fence has no owner. Fix them all takes a screen along a fence,
  or outside a new home's window, to need nobody's agreement.
- **A hairline view can remain.** The search can miss a gap that's under half a centimeter, or a
  short one where two obstacles barely overlap, since it follows only a sample of the lines there.
  On 8,000 drawn lots, with people tried 12 cm apart in rooms from 1.5 to 6 m deep, one of 14,079
  offers left such a view, and no pair was missed. It's more common on crowded lots.
- **A screen isn't cut short to miss a way out.** If any of it would be in one, it's ruled out.
- **Large sites are slow,** since every change traces the whole site again. With 12 houses and 116
  views, a step of a drag took about a quarter of a second, Fix them all took 25 seconds, and the
  report took 50 to 60 to fill in. The largest balcony over the largest patio takes about 4 seconds.
  With a safety margin each fix is checked twice, so Fix them all and the report take about half as
  long again.
- A notice keeps its words while it shows, even if the plan changes meanwhile.
- The ground is level, and lengths are in meters. This is an aid to design, and doesn't check any
  building code.

## The rules that it keeps

These are proved, in site/src/rules, for calls that return. An *open line* here is one that the
tracing tries and finds open, either from spot to spot or in the search between the spots.

| Rule | What's proved |
|-|-|
| Trees that lose their leaves never count as winter screening | No line that's traced in winter is stopped by such a tree (sight.stet). Two plans that differ only in such trees list the same pairs, with the same worst views. If both could be built, they also get the same offers, and the same height for a screen that's over the limit. Deleting a tree from such a plan is a difference of that kind (winter.stet). |
| A proposed screen never exceeds the height limit | A fix leaves the settings alone. In the plan that it gives, every fence and balcony screen is within the limit or was already there at that height. That holds for Fix them all too (fixes.stet, sweep.stet). |
| A screen that's over the limit is never passed over | The warning that's worked out for a plan has each screen and balcony that's over the limit exactly once, and no other part. There's no warning just when there's no such screen (warnings.stet). |
| No fix spoils an escape window | In the plan that a fix gives, no escape window's sill has been raised above the escape sill height. One that has moved is blocked by nothing, and one that hasn't has no new screen, or newly raised part of one, in its way out. That holds for each step of Fix them all too (spoiling.stet, fixes.stet, sweep.stet). What's in a way out is only tested. |
| An escape window that's too high or blocked is never passed over | The warning that's worked out for a plan has each such window exactly once, and no other part. There's no warning just when there's no such window (warnings.stet). |
| Nobody is seen through obscured glass | A line that's open, in either season, passes the wall of a window at either end higher up than that window's obscured glass (sight.stet). |
| A view with a new window always has a fix | On any plan that the page accepts, glass is among the offers for a listed pair with a new home's window at either end (last_resort.stet). |
| A fix is offered only after the view has been checked again | The check runs on every call, and nothing else can make a `Fix`. In the plan that a fix gives, the pair has no open line, and no pair overlooks that wasn't listed before. The check passes any change that does that, and is allowed, within the limit, spoils no escape window and gives a plan that the page accepts (fixes.stet, advice.stet). |
| An offer's height is the one that's put on the plan | The plan that a fix gives is the plan with just that fix's change made. A balcony's side keeps its old height if that's greater (fixes.stet, advice.stet). That the page shows the change's height is only tested. |
| The safety margin only makes a fix higher | The search for each kind of fix gives an offer just when one of its proposals passes the check with no margin. The offer is the smallest of those, in the same place and at the same lengths, with no height lower and none higher by more than the margin. With a margin of 0 it's that proposal itself (advice.stet, margin.stet). That the margin changes no proposal is only tested, and so is the area. |
| A fix gets all of the margin that fits | Each height that it raises gets the whole margin, unless one more centimeter would pass the window's top, leave under 0.30 m of glass over a sill, pass the height limit or spoil an escape window. The offer has those heights whenever they pass the check (margin.stet, advice.stet). That they nearly always do is only tested. |
| The safety margin changes no listed view | Two plans that differ only in their margins list the same pairs, with the same worst views (same_views.stet). |
| A fix leaves the rest of the site alone | It can raise a new window's sill or obscured glass, move that window along its wall, raise a balcony's screens or add screens. Every part is otherwise as it was, so an existing house's windows are never changed, and no window loses its escape mark (fixes.stet, sweep.stet). |
| No shift makes another listed view worse without naming it | A shift that's offered carries each view that it makes worse, with the figures that the list has for it before and after, and no other view (worsening.stet, fixes.stet, advice.stet). |
| Fix them all spares the neighbors where it can | Of a view's offers, it picks one that needs someone's agreement only if they all do. It picks one that makes another view worse only if each that doesn't needs someone's agreement (sweep.stet). |
| Fix them all leaves sills low enough to climb out over | Of a view's offers, it picks no sill above the escape sill height if one of them obscures the glass (sweep.stet). |
| Fix them all undoes none of its own work | After each step, no pair is listed that wasn't at the start, and none that it fixed is listed again. The plan that it ends with is that of its last fix, which is the one that the page saves (sweep.stet). |
| Fix them all doesn't give up early | When it has finished, no view that's left has a fix on offer (sweep.stet). |
| Each overlooking pair is listed once, with its worst view | A pair with an open line is listed exactly once, whichever way it looks, and the closest comes first. Its worst view is an open line, and no line from spot to spot is open and shorter, to the centimeter (survey.stet). |
| Nothing on the plan is left out | Every window, balcony and patio is a place with spots to try, and every house, deck, balcony screen, fence and crown is an obstacle. The tracing is handed each obstacle whose box touches the box around both places. The exceptions are bare trees, the house of a window at either end, and a house or deck that's behind that window's wall or flush with it (places.stet, obstacles.stet, sight.stet). |
| Just the views that matter are listed | Those are from a new home's window or balcony, to a private place that isn't that home's. A new home's places count only if the Rules say so. Two places whose boxes are further apart than the privacy distance aren't traced (survey.stet). |

It's also proved that the search for each kind of fix returns the smallest of its proposals that
passes the check, and that the Patio tool gives a patio to no new home. The proof about deleting a
tree relies on Stet's model of Maps.

The rest is only tested:

- The geometry: where the spots and solids are, which eyes can look through a window, which houses
  are flush, and whether a line is open. Tests compare it with answers worked out by hand, and with
  a slow model that walks along each line, on the example and on drawn lots with balcony screens.
- What's in a way out. Tests try each edge by hand, and compare it with the slow model on cramped
  lots, before and after each fix.
- That plans with no obscured glass and no escape window get the list and the offers that they got
  before, with glass added, on 200 drawn lots.
- That a margin of 0 gives the list, the offers and the reasons that there were before, on 200
  cramped lots. So is that a margin changes no percentage and no reason, and that the ways out
  which stop it are the slow model's.
- That glass comes last and loses ties, and the reasons that are given for what's ruled out.
- That the spots reach a room's whole depth. So is that a room with no depth past its front row gets
  the answers that one row always gave, on 200 drawn lots.
- That the two shortcuts by boxes lose nothing: a far obstacle stops no line, and a far pair has no
  view.
- That the search between the spots finds what's there, and so that a worst view is within 50 cm of
  the shortest. Tests try people 12 cm apart on drawn lots, indoors and out, in both seasons and
  after each fix, and try lines inside the bundles that it takes to be closed.
- That the proposals include the smallest sill, shift, screen and glass, or any at all of the first
  three, and that no screen goes through a house. So is the height that's given for a screen that
  would be over the limit.
- That Fix them all comes to an end.
- How many other views a fix closes. So is that deciduous trees don't change that number, a shift's
  warnings, or the order of the list and the offers.
- Which screens need someone's agreement, and the words and places of each caution and warning.
- That the page answers while the report fills in, and offers Print only once it's whole.
- That a screen's panels are joined at a corner. Tests look for slits on drawn patios and fences.
- The names, heights and reasons in the warnings, and that the page and the report show them.
- The report's table of windows.
- The percentages, the summer results, the drawings, and all of the editing and saving. That
  includes the page's handing the right plan and list to the rules.

## The code

site/src/rules has the model and the geometry, with no page in them. The search between the spots
is in glimpses.stet, ways out are in escape.stet, the safety margin is in margin.stet, and the steps
of the longer proofs are in lemmas/. site/src/state has what the page remembers, and site/src/views
draws it. The page tests are at the top of site/src.

It uses Stet's look, data_table, panes, tree_view, gestures, undo, uploads, icons, dialog, toasts,
tabs, menus, tooltips and shortcuts. From extra/zoomable it takes only the buttons, since that frame
is for a picture with edges, and here a drag has to move a part or draw a new one. The list of views
is a list of buttons, and only the report has tables.
