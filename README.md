# Windows and Privacy Screens

A site plan that finds where new windows and balconies overlook the neighbors' rooms and patios, and
the smallest change that closes each view. It's a web page with no server, written in Stet. Stet's
pages are experimental, and this one has been tried only in Chromium.

    stet run --watch    # serves it at http://127.0.0.1:8080
    stet test           # --scripts also times a large report and a long building, in Chromium
    stet prove
    stet release        # writes the site to site/dist

## Using it

It opens on an example. Choose a view from the list to see it in plan and in cross section, and
switch between summer and winter. **Preview** shows a fix with the line that sets its height,
**Apply** makes it, and **Fix them all** works down the list until no view that's left has a fix.
Preview's line passes within 5 cm of the offered height, less any margin. For a screen, that's the
height of its tallest panel or side. If no such line is found, as for one offer on 5,000 drawn lots,
Preview shows the highest that the fix closes, and doesn't say that it sets the height.

Add parts with the toolbar and drag them about, or click one to enter its heights. **Repeat** copies
a house to its east, at the first place that's clear of houses and patios. The height limit, the
escape sill height, the safety margin, the privacy distance and the room depth are under **Rules**,
below any warnings. **Report** is for printing. The browser keeps one plan, which can be downloaded
and opened again.

The report opens at once, and each view's fixes are added as they're worked out. Until it's whole,
it says that it's unfinished and doesn't offer Print. If the plan has screens, the report has a
table of their heights and lengths, even when nobody is overlooked. Each panel on the ground and
each screened side of a balcony has a row, and an ordinary fence has none. A panel's mark, such as
S1, is on the report's plan too. The marks are numbered afresh for each report.

A house is free to look at its own patio. So a new patio goes to the nearest house only if that's an
existing one, and otherwise starts as "No house on this plan". **Belongs to** changes that.

A screen on the plan can come to be taller than the limit, if the limit is lowered or the screen is
raised. It stays as it's drawn, and goes on stopping views. A warning then names it, with its height
and the limit, in the list of views, under Rules and in the report. Choosing it in the list selects
it. A balcony is named once, with its tallest side, and each panel on the ground is a screen of its
own. A screen that's exactly at the limit is within it, and an ordinary fence is never named.
Wherever the page or the report says that nobody is overlooked, it warns of these screens too.

## What it takes a view to be

- A view is a straight line from the eye of someone standing at a new home's window or balcony, to
  someone standing or seated in another home's private room, balcony or patio. It has to be within
  the privacy distance and pass through clear glass. Houses, fences, screens, decks and tree crowns
  stop it, and railings and trunks don't.
- Houses may overlap, as the wings of an L do. One that stands out less than 10 cm from a window's
  wall counts as flush with it, and doesn't cover that window.
- A pair's **worst view** is its shortest open line, in either direction and either season. "57%
  seen" is the share of the overlooked place where a person can be seen. Where two new homes see
  each other, it's that of the more exposed place.
- A screen's height is from what it stands on, which is the ground or a balcony's deck. It's tried
  on the balcony, along the fences, at the patio's edge and 1 m outside each window. On the ground
  it stops at any house that's in its way. It isn't kept clear of trees or decks. A balcony's left
  and right are as they're seen from outside. Heights go in steps of 5 cm, and shifts in steps of 10
  cm. An existing house's windows are never changed.
- **A window is shifted only to a usable place,** and the offer is the smallest such shift. It keeps
  20 cm from the corners of its wall and from other windows. No other house is in the space that
  would be its way out (see below), whether it's marked or not. Fences and screens there matter only
  to an escape window. A window that's on a balcony's wall and floor, and wholly within its width,
  stays within that width.
- **A shift may make another listed view worse, and says so.** Worse means that its worst view comes
  at least 50 cm closer, or that its winter percentage rises by at least 10 points. The offer, the
  report and "Fixes made" name each such view, with both figures before and after. Fix them all
  doesn't take such a shift, since it can obscure the glass instead.
- **A screen says whose consent it needs, whatever its title.** That's a neighbor's if it's on their
  balcony, or if any of its panels stands in their patio, along its edge, or where a screen outside
  their window goes: 1 m from the wall, and up to 4 m to each side. Along means to within 3 cm, and
  a panel that only touches with its end doesn't count. Each neighbor is named once, and a patio of
  no house has "The owner". Any other screen along a fence or outside a new home's window says
  "Check whose land this is on."
- **A screen has no slit at a corner.** Where it has panels on two patio edges or two fences that
  meet, and the panels' nearer ends are less than 50 cm apart, both run to the meeting point. Its
  lengths, its area and its check are those of the joined screen. Fences meet where they cross, or
  where one ends on the other, to the centimeter. A panel that runs past that point counts as having
  an end there. Panels on fences that don't touch aren't joined.
- **A private room has a depth.** Someone can be seen anywhere across the window's width, from the
  distance from the glass back to the room depth, but no nearer than 25 cm to the house's opposite
  wall. If that leaves no depth, there's one row at the distance from the glass. People who look out
  always stand in that row. The depth starts at 3 m, also for a plan that was saved without one.
- **People are tried at spots,** up to 50 cm apart, and 30 cm apart across a window. Outdoors they
  keep 25 cm from the edge. They're seen at three heights: standing, seated and at the lap. A
  percentage comes from those spots. So does a worst view, unless the search between them finds a
  line that's at least 50 cm shorter. The very shortest line can therefore be up to 50 cm less.
- **A view is closed only once the ground between the spots has been searched too,** down to half a
  centimeter. That goes for "Behind leaves" too. A pair that's seen only there is listed, and
  counts as seen at one spot. A screen is made taller or longer until the search finds nothing.

## Obscured glass and escape windows

- **Obscured up to** is a height from a window's floor, from 0 to its top. Glass up to there stops
  views both ways, as a sill does. Lowering the top past it brings it down too. At or under the sill
  it does nothing, and the plan, the section and the report show the window as clear. Otherwise it's
  striped on the plan, and solid in the section.
- **Obscure the glass** is the last fix on offer, and is for new homes' windows only. It gives the
  lowest height that closes the view, in steps of 5 cm or at the window's top. Between two new
  windows it takes the one with less to add, above its sill or what's already obscured. It needs
  nobody's agreement, and the screen height limit doesn't apply. On an escape window it says "It
  screens only while it's shut."
- **Any window can be marked as an escape window.** Its *way out* is the space straight in front of
  it: as wide as the window, 0.90 m deep, from sill to top. Another house, a fence or any screen in
  that space blocks it. Touching its edge doesn't, and nor does a flush house, a deck or a tree. The
  plan shows it as a dashed box with an arrow.
- **No fix spoils an escape window,** whichever view it's for. None raises its sill above the
  **Escape sill height** under Rules, adds any screen to its way out, or shifts it to where it's
  blocked. Raising a balcony's screen adds only the part above its old top. The offer of each kind
  is the smallest that's left. If one that's no larger would have worked, the offers and the report
  say why it's ruled out, and how high the sill would have had to be. The height that's given for a
  screen over the limit is that of one outside every way out, if there is one.
- **An escape window that's drawn too high or blocked stays as it's drawn.** A warning names it
  once, with each reason, wherever a screen over the limit would be named. Choosing it selects it.
- **Fix them all picks no sill above the escape sill height,** marked or not, when obscured glass is
  on offer. Otherwise glass loses ties. Such a sill can still be applied to an unmarked window by
  hand, and says "It may be too high for a fire escape."
- **The report** states the escape sill height, and has a table of the new homes' windows, even when
  nobody is overlooked.
- A plan that was saved before all this opens clear and unmarked, with an escape sill height of
  1.10 m. Repeat copies both of a window's settings, and a shift keeps them.

## The safety margin

Nothing is built to the exact centimeter, so **Safety margin** under Rules adds up to 0.30 m to the
height of each fix. It starts at 0, also for a plan that was saved without one.

- **The same fixes are offered,** in the same places and at the same lengths, only higher. The
  margin is added to a sill, to obscured glass, to each panel on the ground and to each side of a
  balcony that the fix raises. The sum isn't rounded. A shift gets none.
- **Glass stops at its window's top, and a sill 0.30 m under that.**
- **The margin never breaks another rule.** A screen stops at the height limit, and under any escape
  window's way out. An escape window's sill stops at the escape sill height. The fix is still
  offered, with as much margin as fits, which may be none. Each panel or side stops by itself, so
  the others keep their whole margin.
- **The view is checked again at the full height.** Very rarely the search finds a hairline view
  there that it didn't find lower down, as it did for one of about 80,000 offers on drawn lots. The
  margin then comes down a centimeter at a time until the check passes.
- **An offer says how much of its height is margin,** if any, and so do the report and "Fixes made".
  If its panels or sides differ in that, it names each one that has some. The report states the
  margin when it's above 0.
- **An offer's figures go by its full height:** its area, its clear glass, the other views that it
  closes, the order of the screens and the caution about a fire escape. So do Preview, Apply and Fix
  them all, which passes over a sill that the margin takes above the escape sill height. Where the
  page says how high a missing sill or screen would have to be, that's without the margin.
- **Changing the margin changes no listed view and no part.** A view that's already closed gets
  nothing added, however narrowly it's closed, and even if another view's fix closed it.

## Limits

- **People off to one side of a window aren't tried,** and nor is anyone beyond the room depth.
  Rooms aren't drawn, so all have the same depth, and no inside wall hides anyone.
- **People look out only while standing, and from the front row.** So a window whose top is under
  their eyes can be called harmless, though someone seated would see out. So can one with a high
  sill, which someone further back in the room would see upward through.
- **A raised patio stops no view,** though the section draws it solid. What its floor would hide
  counts as seen.
- **A wing counts as another home,** so it overlooks its own house's patio. The only switch for that
  also stops protecting the other new homes.
- **There are no lot lines,** and a fence has no owner. Fix them all takes a screen that names no
  neighbor to need nobody's agreement. That includes one that's nearer to their window than 1 m, or
  that only crosses the line where a screen outside it would go.
- **A hairline view can remain.** The search can miss a gap that's under half a centimeter, or a
  short one where two obstacles barely overlap, since it follows only a sample of the lines there.
  On 8,000 drawn lots, with people tried 12 cm apart in rooms from 1.5 to 6 m deep, one of 14,079
  offers left such a view, and no pair was missed. It's more common on crowded lots.
- **A screen isn't cut short to miss a way out.** If any of it would be in one, it's ruled out.
- **A balcony's screen isn't cut short at a house.** One that's drawn into a wing is offered a
  screen along its whole side, through the wing.
- **The height that's given for a screen over the limit isn't checked.** On 4 of 8,000 crowded lots,
  no screen was offered once the limit had been raised to it.
- **Fix them all can keep a screen that a later fix makes needless.**
- **The margin is only for the view that a fix is for.** Another view that it closes may have less
  to spare, and the page doesn't say so.
- **Repeat keeps only the house itself clear, and only of houses and patios.** The copy can land on
  a balcony, a fence, a screen or a tree, and its own balconies can land on anything.
- **The report doesn't say where a window was shifted to,** except by drawing it. "Fixes made" does,
  until the next edit or reload. The report also gives a view that goes both ways as "From" one home
  "Into" the other.
- **Large sites are slow,** since every change traces the whole site again. With 12 houses and 116
  views, a step of a drag took about a quarter of a second, Fix them all took 25 seconds, and the
  report took 50 to 60 to fill in. The largest balcony over the largest patio takes about 4 seconds,
  or 6 with a 30 m privacy distance and a margin. With a safety margin each fix is checked twice, so
  Fix them all and the report take about half as long again. A row of five homes that's drawn as one
  40 m house takes up to about twice as long as it does as five houses.
- A length with three decimals, even "2.400", is turned down with just "This isn't valid."
- A notice keeps its words while it shows, even if the plan changes meanwhile.
- The ground is level, and lengths are in meters. This is an aid to design, and doesn't check any
  building code.

## The rules that it keeps

The rules below are proved, in site/src/rules. They all share these gaps:

- **They're about the lines that the page tries,** from spot to spot and in the search between the
  spots. An *open line* is one of those that the page finds open. That it tries the right lines, and
  judges each one rightly, is only tested. So it isn't proved that every real view is found.
- **They're about what's worked out.** That the page shows it and saves it is only tested.
- **They hold for work that finishes.** They don't rule out a crash or a long wait.

### What's listed

- **Each overlooking pair is listed once, with its worst view.** Any pair with an open line is
  listed, and the closest comes first. The worst view is an open line, and no open line from spot to
  spot is shorter, to the centimeter (survey.stet).
- **Just the views that matter are listed.** They're from a new home's window or balcony, to a
  private place that isn't that house's own. Other new homes are protected only if the Rules say so
  (survey.stet). The Patio tool never gives a patio to a new home (placing.stet).
- **No part is forgotten.** People are tried at every window, balcony and patio. Every house, deck,
  screen, fence and tree crown that's near a view counts as an obstacle to it. The exceptions are
  bare trees, a window's own house, and a house or deck that's behind the window's wall or flush
  with it. A patio is never an obstacle, however high (places.stet, obstacles.stet, sight.stet).
- **Trees that lose their leaves never count as winter screening.** They stop no line in winter
  (sight.stet). Two plans that differ only in such trees get the same pairs, worst views and offers,
  and the same height for a screen that's over the limit (winter.stet). That deleting a tree changes
  nothing else relies on Stet's model of Maps.
- **Nobody sees or is seen through obscured glass,** in either season (sight.stet).
- **The warnings miss nothing.** They name each screen that's over the limit, and each escape window
  that's too high or blocked. Each is named once, and nothing else is (warnings.stet).

### Each fix

- **A fix is offered only after the view has been checked again.** The check runs for every offer.
  With the fix made, the pair has no open line, and no new pair overlooks. The check refuses a fix
  that works only if it breaks a rule here, or gives a plan that couldn't be entered by hand
  (fixes.stet, advice.stet).
- **A proposed screen never exceeds the height limit,** and nor does one that Fix them all builds
  (fixes.stet, sweep.stet).
- **A fix changes nothing else.** It raises a new window's sill or obscured glass, moves a new
  window along its wall, raises a balcony's screens or adds screens. The plan gets just that change,
  at the offer's height, and nothing is lowered. The Rules, the escape marks and an existing house's
  windows stay as they are (fixes.stet, sweep.stet).
- **No fix spoils an escape window.** None raises its sill above the escape sill height, adds any
  screen to its way out, or moves it to where it's blocked. That holds for each step of Fix them all
  too (spoiling.stet, fixes.stet, sweep.stet). Finding what's in a way out is only tested.
- **No fix moves a window against another house, or off its balcony,** and nor does any step of Fix
  them all (shifting.stet, fixes.stet, sweep.stet). Finding what's in front of a window, and which
  balcony it's on, is only tested. So is the 20 cm from corners and other windows.
- **A shift names each listed view that it makes worse,** with the list's figures before and after,
  and names no other (worsening.stet, fixes.stet, advice.stet).
- **A view with a new window always has a fix,** since obscured glass is always on offer for it
  (last_resort.stet).
- **Each kind of fix is the smallest that works, of those that are tried** (fixes.stet,
  advice.stet). Which ones are tried, and their sizes, are only tested.

### The safety margin

- **It changes no listed pair or worst view** (same_views.stet).
- **It only makes a fix higher.** The fix is chosen first, and then raised by no more than the
  margin, in the same place and at the same lengths. A margin of 0 leaves it as it is (advice.stet,
  margin.stet). That the same fix is chosen whatever the margin is only tested.
- **A fix gets all of the margin that fits,** if it passes the check at that height. It stops short
  only at the window's top, 0.30 m under that for a sill, at the height limit, or where it would
  spoil an escape window (margin.stet, advice.stet). That it nearly always passes is only tested.
  Other views that the fix closes may have less to spare.

### Fix them all

These are in sweep.stet. The last three are proved of how it picks among one view's offers.

- **It undoes none of its own work.** It opens no new pair, and reopens none that it fixed.
- **It doesn't give up early.** When it has finished, no view that's left has a fix on offer.
- **It picks an offer that needs a neighbor's agreement only if they all do.** So it puts no screen
  at their patio or window when it can obscure the glass. An offer counts each neighbor at whose
  place it stands, once (consent.stet). Finding where a panel stands is only tested.
- **It makes another view worse only as a last resort,** when each offer that doesn't would need
  someone's agreement.
- **It picks no sill above the escape sill height** when it can obscure the glass.

### What's only tested

- The geometry: where the spots and solids are, which eyes can look through a window, which houses
  are flush, and whether a line is open. Tests compare it with answers worked out by hand, and with
  a slow model that walks along each line, on the example and on drawn lots with balcony screens.
- What's in a way out. Tests try each edge by hand, and compare it with the slow model on cramped
  lots, before and after each fix.
- That the shift on offer is the smallest to a usable place, on drawn lots with wings and balconies.
- That plans with no obscured glass and no escape window get the list and the offers that they got
  before, with glass added, on 200 drawn lots.
- That a margin of 0 gives the list, the offers and the reasons that there were before, on 200
  cramped lots, but for two reasons about shifts against a house. So is that a margin changes no
  percentage and no reason, and that the ways out which stop it are the slow model's.
- That glass comes last and loses ties, and the reasons that are given for what's ruled out.
- That the spots reach a room's whole depth. So is that a room with no depth past its front row gets
  the answers that one row always gave, on 200 drawn lots.
- That nothing is lost by skipping the obstacles that are far from a view, and the pairs that are
  further apart than the privacy distance.
- That the search between the spots finds what's there, and so that a worst view is within 50 cm of
  the shortest. Tests try people 12 cm apart on drawn lots, indoors and out, in both seasons and
  after each fix, and try lines in the areas that it takes to be closed.
- That the fixes which are tried include the smallest sill, shift, screen and glass, or any at all
  of the first three, and that no panel goes through a house. So is the height that's given for a
  screen that would be over the limit.
- That Preview's line passes within 5 cm of the height, on drawn lots.
- That Fix them all comes to an end.
- That one long house takes at most three times as long as the same row drawn as five.
- How many other views a fix closes. So is that deciduous trees don't change that number, a shift's
  warnings, or the order of the list and the offers.
- Whether a panel stands at a patio or a window. Tests try each edge by hand, and walk along the
  panels on drawn lots.
- The words and places of each caution and warning.
- That the page answers while the report fills in, and offers Print only once it's whole.
- That a screen's panels are joined at a corner. Tests look for slits on drawn patios and fences.
- The names, heights and reasons in the warnings, and that the page and the report show them.
- The report's tables of windows and screens, and the panels' marks.
- The percentages, the summer results, the drawings, and all of the editing and saving. That
  includes the page's handing the right plan and list to the rules.

## The code

site/src/rules has the model and the geometry, with no page in them. The search between the spots is
in glimpses.stet, ways out are in escape.stet, usable places are in shifting.stet, whose consent a
screen needs is in consent.stet, the safety margin is in margin.stet, and the steps of the longer
proofs are in lemmas/. site/src/state has what the page remembers, and site/src/views draws it. The
page tests are at the top of site/src.

It uses Stet's look, data_table, panes, tree_view, gestures, undo, uploads, icons, dialog, toasts,
tabs, menus, tooltips and shortcuts. From extra/zoomable it takes only the buttons, since that frame
is for a picture with edges, and here a drag has to move a part or draw a new one. The list of views
is a list of buttons, and only the report has tables.
