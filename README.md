# Windows and Privacy Screens

This page is for a designer who is fitting new homes onto a lot. You draw the houses, windows,
balconies, fences and trees with their heights, and mark the private patios. The page finds where a
new window or balcony overlooks someone's room or patio, in summer and in winter. For each such view
it offers the smallest window shift, raised sill, screen or height of obscured glass that closes it.
It's an aid to design, and doesn't check any building code.

## Running it

It's a web page with no server, written in Stet. Stet's pages are experimental, and this one has
been tried only in Chromium.

    stet run --watch    # serves it at http://127.0.0.1:8080
    stet test           # --scripts also times a large report and a long building, in Chromium
    stet prove          # proves the rules that are listed further down
    stet release        # writes the site to site/dist

### A walk through the example

A first visit opens on an example, Orchard Lane, with 7 overlooking views in the list. If you see
another plan, choose **Example site** from the **New site** menu in the top bar.

1. **Choose a view.** Click the fourth, where Hazel · Living room overlooks No. 16 · Bedroom. It's
   7.70 m long, and 100% seen in both seasons. It's drawn on the plan and in the cross section, and
   five ways to close it are offered, each at 1.65 m.
2. **Preview a fix.** Press **Preview** under "Screen along the fence", which is 1.65 m high and
   1.84 m long. The drawings show the screen, and the section says "This line sets the height." The
   plan hasn't changed yet.
3. **Apply it.** Press **Apply** under the same offer. The page says "Closed 1 view. 6 still open."
4. **Press Fix them all,** under the list. The page says "Closed 6 views. Nobody is overlooked now."
   "Fixes made" lists your screen and six more fixes. Alder's Bedroom is obscured to 1.50 m, and its
   Study is shifted 1.80 m west. Each of the three sides of Birch's Balcony is screened to 1.60 m,
   and a 1.65 m screen stands outside Hazel's Bedroom.
5. **Print the report.** Press **Report**, and then **Print**. The report says "Nobody is
   overlooked." It has the plan, a table of the 7 new windows and a table of 5 screens. S1 is your
   1.84 m panel, S2 is the 1.21 m one outside Hazel's Bedroom, and the rest are the balcony's sides.

### Drawing your own site

Choose **Empty site** from the **New site** menu. Add parts with the toolbar and drag them about, or
click one to enter its heights. Draw a door as a window with a sill of 0. **Summer** and **Winter**
switch the season that's drawn. The browser keeps one plan, which you can download and open again.

**Repeat** copies a house to its east, with its balconies and its windows, including their obscured
glass and escape marks. The copy goes to the first place where the house itself is clear of houses
and patios. So it can land on a balcony, a fence, a screen or a tree, and its own balconies can land
on anything.

## Rules and limits

The ground is level, and lengths are in meters. These settings are on the **Rules** tab, below any
warnings.

| Setting | Starts at | Range |
|-|-|-|
| Screen height limit | 2.40 m (2.50 m in the example) | 0.50 to 6.00 m |
| Escape sill height | 1.10 m | 0.50 to 1.50 m |
| Safety margin | 0 | 0 to 0.30 m |
| Privacy distance | 12.00 m | 3.00 to 30.00 m |
| Eye height | 1.65 m | 1.20 to 2.00 m |
| Distance from the glass | 0.60 m | 0.10 to 1.50 m |
| Room depth | 3.00 m | 0.10 to 6.00 m |
| Protect the new homes from each other | On | On or off |

A saved plan that lacks one of these opens with its starting value. A window that lacks its own
settings opens with clear glass, and isn't marked as an escape window.

### What counts as a view

- **A view is a straight line** from the eye of someone standing at a new home's window or balcony,
  to someone standing or seated in another home's private room, balcony or patio. It has to be
  within the privacy distance and pass through clear glass. Houses, fences, screens, decks and tree
  crowns stop it, and railings and trunks don't. A tree that loses its leaves stops nothing in
  winter, so no fix relies on one.
- **Each pair is listed once, with its worst view,** and the closest comes first. The worst view is
  the shortest open line, in either direction and either season. "57% seen" is the share of the
  overlooked place where a person can be seen. Where two new homes see each other, it's that of the
  more exposed place.
- **A house is free to look at its own patio.** So a new patio goes to the nearest house only if
  that's an existing one, and otherwise starts as "No house on this plan". **Belongs to** changes
  that.
- **Houses may overlap, as the wings of an L do.** One that stands out less than 10 cm from a
  window's wall counts as flush with it, and doesn't cover that window. A wing counts as another
  home, so it overlooks its own house's patio. The only switch for that also stops protecting the
  other new homes.
- **A private room has a depth.** Someone can be seen anywhere across the window's width, from the
  distance from the glass back to the room depth, but no nearer than 25 cm to the house's opposite
  wall. If that leaves no depth, there's one row at the distance from the glass. Nobody is tried
  further back, or off to one side of the window. Rooms aren't drawn, so all have the same depth,
  and no inside wall hides anyone.
- **People look out only while standing, and from that front row.** So a window whose top is under
  their eyes can be called harmless, though someone seated would see out. So can one with a high
  sill, which someone further back in the room would see upward through.
- **A raised patio stops no view,** though the section draws it solid. What its floor would hide
  counts as seen, whether that's the back of the patio or a window behind it.
- **People are tried at spots,** up to 50 cm apart, and 30 cm apart across a window. Outdoors they
  keep 25 cm from the edge. They're seen at three heights: standing, seated and at the lap. A
  percentage comes from those spots. So does a worst view, unless the search between them finds a
  line that's at least 50 cm shorter. The very shortest line can therefore be up to 50 cm less.
- **A view is closed only once the ground between the spots has been searched too,** down to half a
  centimeter. That goes for "Behind leaves" too. A pair that's seen only there is listed, and counts
  as seen at one spot.
- **A hairline view can remain.** The search can miss a gap that's under half a centimeter, or a
  short one where two obstacles barely overlap, since it follows only a sample of the lines there.
  On 8,000 drawn lots, with people tried 12 cm apart in rooms from 1.5 to 6 m deep, one of 14,079
  offers left such a view, and no pair was missed. It's more common on crowded lots.

### Sills, shifts and obscured glass

A fix is offered only once it has been checked on a copy of the plan, where it has to close its view
and open no other. Each offer is the smallest of its kind. Heights go in steps of 5 cm, and shifts
in steps of 10 cm. An existing house's windows are never changed.

- **A raised sill leaves at least 0.30 m of glass.** One that's above the escape sill height can be
  applied to an unmarked window by hand, and says "It may be too high for a fire escape."
- **A window is shifted only to a usable place.** It keeps 20 cm from the corners of its wall and
  from other windows. No other house is in the space that would be its way out (see "Escape
  windows"), whether it's marked or not. Fences and screens there matter only to an escape window. A
  window that's on a balcony's wall and floor, and wholly within its width, stays within that width.
  It keeps its obscured glass and its escape mark.
- **A shift may make another listed view worse, and says so.** Worse means that its worst view comes
  at least 50 cm closer, or that its winter percentage rises by at least 10 points. The offer, the
  report and "Fixes made" name each such view, with both figures before and after.
- **Any window can be obscured.** "Obscured up to" is a height from its floor, from 0 to its top.
  Glass up to there stops views both ways, as a sill does. Lowering the top past it brings it down
  too. At or under the sill it does nothing, and the plan, the section and the report show the
  window as clear. Otherwise it's striped on the plan, and solid in the section.
- **Obscure the glass is the last fix on offer.** It gives the lowest step that closes the view, or
  else the window's top. Between two new windows it takes the one with less to add, above its sill
  or what's already obscured. It needs nobody's agreement, and the screen height limit doesn't
  apply. On an escape window it says "It screens only while it's shut."

### Screens

- **A screen is tried** on the balcony, along the fences, at the patio's edge and 1 m outside each
  window. It's made taller or longer until the search between the spots finds nothing. Its height is
  from what it stands on, which is the ground or a balcony's deck. A balcony's left and right are as
  they're seen from outside.
- **No screen over the height limit is offered.** If they're all over it, the page says how high one
  would have to be. That's the height of one outside every way out, if there is one, and it's
  without the safety margin. The page doesn't check it. On 4 of 8,000 crowded lots, no screen was
  offered once the limit had been raised to it.
- **A screen on the ground stops at any house that's in its way,** but isn't kept clear of trees or
  decks. A balcony's screen isn't cut short at a house, so a balcony that's drawn into a wing is
  offered a screen along its whole side, through the wing.
- **A screen has no slit at a corner.** Where it has panels on two patio edges or two fences that
  meet, and the panels' nearer ends are less than 50 cm apart, both run to the meeting point. Its
  lengths, its area and its check are those of the joined screen. Fences meet where they cross, or
  where one ends on the other, to the centimeter. A panel that runs past that point counts as having
  an end there. Panels on fences that don't touch aren't joined.
- **A screen says whose consent it needs, whatever its title.** That's a neighbor's if it's on their
  balcony, or if any of its panels stands in their patio, along its edge, or where a screen outside
  their window goes: 1 m from the wall, and up to 4 m to each side. Along means to within 3 cm, and
  a panel that only touches with its end doesn't count. Each neighbor is named once, and a patio of
  no house has "The owner".
- **There are no lot lines, and a fence has no owner.** So any other screen along a fence or outside
  a new home's window says "Check whose land this is on", and Fix them all takes it to need nobody's
  agreement. That includes one that's nearer than 1 m to a neighbor's window, or that only crosses
  the line where a screen outside that window would go.

### Escape windows

- **Any window can be marked as an escape window.** Its *way out* is the space straight in front of
  it: as wide as the window, 0.90 m deep, from sill to top. Another house, a fence or any screen in
  that space blocks it. Touching its edge doesn't, and nor does a flush house, a deck or a tree. The
  plan shows it as a dashed box with an arrow.
- **No fix spoils an escape window,** whichever view it's for. None raises its sill above the escape
  sill height, adds any screen to its way out, or shifts it to where it's blocked. Raising a
  balcony's screen adds only the part above its old top. A screen isn't cut short to miss a way out,
  so it's ruled out if any of it would be in one.
- **The offer of each kind is the smallest that's left.** If one that's no larger would have worked,
  the offers and the report say why it's ruled out. For a sill, they say how high it would have had
  to be, without the safety margin.

### The safety margin

Nothing is built to the exact centimeter, so the safety margin is added to the height of each fix.

- **The same fixes are offered,** in the same places and at the same lengths, only higher. The
  margin is added to a sill, to obscured glass, to each panel on the ground and to each side of a
  balcony that the fix raises. The sum isn't rounded. A shift gets none.
- **The margin never breaks another rule.** Glass stops at its window's top, and a sill 0.30 m under
  that. A screen stops at the height limit, and under any escape window's way out. An escape
  window's sill stops at the escape sill height. The fix is still offered, with as much margin as
  fits, which may be none. Each panel or side stops by itself, so the others keep their whole
  margin.
- **The view is checked again at the full height.** Very rarely the search finds a hairline view
  there that it didn't find lower down, as it did for one of about 80,000 offers on drawn lots. The
  margin then comes down a centimeter at a time until the check passes.
- **An offer says how much of its height is margin,** if any, and so do the report and "Fixes made".
  If its panels or sides differ in that, it names each one that has some.
- **An offer's figures go by its full height:** its area, its clear glass, the other views that it
  closes, the order of the screens and the caution about a fire escape. So do Preview, Apply and Fix
  them all.
- **The margin is only for the view that a fix is for.** Changing it changes no listed view and no
  part. A view that's already closed gets nothing added, however narrowly it's closed. So a view
  that's closed by another view's fix may have less to spare, and the page doesn't say so.

### Preview and Fix them all

- **Preview shows a line that sets the fix's height.** It passes within 5 cm of the offered height,
  less any margin. For a screen, that's the height of its tallest panel or side. If no such line is
  found, as for one offer on 5,000 drawn lots, Preview shows the highest that the fix closes, and
  doesn't say that it sets the height.
- **Fix them all works down the list** until no view that's left has a fix. It picks an offer that
  needs a neighbor's agreement only if they all do. It takes no shift that makes another view worse,
  since it can obscure the glass instead. When glass is on offer, it picks no sill above the escape
  sill height, whether the window is marked or not, and even if only the margin takes it there.
  Otherwise glass loses ties.
- **Fix them all can keep a screen that a later fix makes needless.**

### Warnings

A screen can come to be over the limit, and an escape window too high or blocked, if it's drawn that
way or the Rules change. It stays as it's drawn, and such a screen goes on stopping views.

- **A warning names each one once,** in the list of views, under Rules and in the report. Choosing
  it in the list selects it. Wherever the page or the report says that nobody is overlooked, it
  gives these warnings too.
- **A screen is named with its height and the limit.** A balcony is named with its tallest side, and
  each panel on the ground is a screen of its own. A screen that's exactly at the limit is within
  it, and an ordinary fence is never named.
- **An escape window is named with each of its reasons.**

### The report

- **It opens at once,** and each view's fixes are added as they're worked out. Until it's whole, it
  says that it's unfinished and doesn't offer Print.
- **It states the escape sill height,** and the safety margin if that's above 0.
- **It has tables of the new homes' windows and of any screens,** even when nobody is overlooked.
  Each panel on the ground and each screened side of a balcony has a row, with its height and its
  length. An ordinary fence has none.
- **A panel's mark, such as S1, is on the report's plan too.** The marks are numbered afresh for
  each report. On a phone that plan is small, and the marks of screens that stand close together can
  overlap.
- **It doesn't say where a window was shifted to,** except by drawing it. "Fixes made" does, until
  the next edit or reload.
- **It gives a view that goes both ways as "From" one home "Into" the other,** where the list says
  that one "faces" the other.

### Other limits

- **Large sites are slow,** since every change traces the whole site again. With 12 houses and 116
  views, a step of a drag takes about a quarter of a second, Fix them all takes 25 to 30 seconds,
  and the report takes 50 to 60 to fill in. The largest balcony over the largest patio takes about 4
  seconds, or 6 with a 30 m privacy distance and a margin. With a safety margin each fix is checked
  twice, so Fix them all and the report take about half as long again. A row of five homes that's
  drawn as one 40 m house takes up to about twice as long as it does as five houses.
- A length with three decimals, even "2.400", is turned down with just "This isn't valid."
- A notice keeps its words while it shows, even if the plan changes meanwhile.

## What's proved

The rules below are proved, in site/src/rules. They all share these gaps:

- **They're about the lines that the page tries,** from spot to spot and in the search between the
  spots. An *open line* is one of those that the page finds open. That it tries the right lines, and
  judges each one rightly, is only tested. So it isn't proved that every real view is found.
- **They're about what's worked out.** That the page shows it and saves it is only tested.
- **They hold for work that finishes.** They don't rule out a crash or a long wait.

### What's listed

- **Each overlooking pair is listed once, with its worst view.** Any pair with an open line is
  listed, and the closest comes first. The worst view is an open line, and no open line from spot to
  spot is shorter, to the centimeter (survey.stet).
- **Just the views that matter are listed.** They're from a new home's window or balcony, to a
  private place that isn't that house's own. Other new homes are protected only if the Rules say so
  (survey.stet). The Patio tool never gives a patio to a new home (placing.stet).
- **No part is forgotten.** People are tried at every window, balcony and patio. Every house, deck,
  screen, fence and tree crown that's near a view counts as an obstacle to it. The exceptions are
  bare trees, a window's own house, and a house or deck that's behind the window's wall or flush
  with it. A patio is never an obstacle, however high (places.stet, obstacles.stet, sight.stet).
- **Trees that lose their leaves never count as winter screening.** They stop no line in winter
  (sight.stet). Two plans that differ only in such trees get the same pairs, worst views and offers,
  and the same height for a screen that's over the limit (winter.stet). That deleting a tree changes
  nothing else relies on Stet's model of Maps.
- **Nobody sees or is seen through obscured glass,** in either season (sight.stet).
- **The warnings miss nothing.** They name each screen that's over the limit, and each escape window
  that's too high or blocked. Each is named once, and nothing else is (warnings.stet).

### Each fix

- **A fix is offered only after the view has been checked again.** The check runs for every offer.
  With the fix made, the pair has no open line, and no new pair overlooks. The check refuses a fix
  that works only if it breaks a rule here, or gives a plan that couldn't be entered by hand
  (fixes.stet, advice.stet).
- **A proposed screen never exceeds the height limit,** and nor does one that Fix them all builds
  (fixes.stet, sweep.stet).
- **A fix changes nothing else.** It raises a new window's sill or obscured glass, moves a new
  window along its wall, raises a balcony's screens or adds screens. The plan gets just that change,
  at the offer's height, and nothing is lowered. The Rules, the escape marks and an existing house's
  windows stay as they are (fixes.stet, sweep.stet).
- **No fix spoils an escape window.** None raises its sill above the escape sill height, adds any
  screen to its way out, or moves it to where it's blocked. That holds for each step of Fix them all
  too (spoiling.stet, fixes.stet, sweep.stet). Finding what's in a way out is only tested.
- **No fix moves a window against another house, or off its balcony,** and nor does any step of Fix
  them all (shifting.stet, fixes.stet, sweep.stet). Finding what's in front of a window, and which
  balcony it's on, is only tested. So is the 20 cm from corners and other windows.
- **A shift names each listed view that it makes worse,** with the list's figures before and after,
  and names no other (worsening.stet, fixes.stet, advice.stet).
- **A view with a new window always has a fix,** since obscured glass is always on offer for it
  (last_resort.stet).
- **Each kind of fix is the smallest that works, of those that are tried** (fixes.stet,
  advice.stet). Which ones are tried, and their sizes, are only tested.

### The margin

- **It changes no listed pair or worst view** (margin_keeps_views.stet).
- **It only makes a fix higher.** The fix is chosen first, and then raised by no more than the
  margin, in the same place and at the same lengths. A margin of 0 leaves it as it is (advice.stet,
  margin.stet). That the same fix is chosen whatever the margin is only tested.
- **A fix gets all of the margin that fits,** if it passes the check at that height. It stops short
  only at the window's top, 0.30 m under that for a sill, at the height limit, or where it would
  spoil an escape window (margin.stet, advice.stet). That it nearly always passes is only tested.
  Other views that the fix closes may have less to spare.

### All the fixes together

These are about Fix them all, and are in sweep.stet. The last three are proved of how it picks among
one view's offers.

- **It undoes none of its own work.** It opens no new pair, and reopens none that it fixed.
- **It doesn't give up early.** When it has finished, no view that's left has a fix on offer.
- **It picks an offer that needs a neighbor's agreement only if they all do.** So it puts no screen
  at their patio or window when it can obscure the glass. An offer counts each neighbor at whose
  place it stands, once (consent.stet). Finding where a panel stands is only tested.
- **It makes another view worse only as a last resort,** when each offer that doesn't would need
  someone's agreement.
- **It picks no sill above the escape sill height** when it can obscure the glass.

## What's only tested

**The views**

- Tests compare the geometry with answers worked out by hand, and with a slow model that walks along
  each line, on the example and on drawn lots with balcony screens. That covers where the spots and
  solids are, which eyes can look through a window, which houses are flush, and whether a line is
  open.
- They check that the spots reach a room's whole depth. They check that nothing is lost by skipping
  the obstacles that are far from a view, or the pairs that are beyond the privacy distance.
- They check that the search between the spots finds what's there, and so that a worst view is
  within 50 cm of the shortest. They try people 12 cm apart on drawn lots, indoors and out, in both
  seasons and after each fix, and try lines in the areas that it takes to be closed.
- They check the percentages and the summer results.

**The fixes**

- Tests check that the fixes which are tried include the smallest sill, shift, screen and glass, or
  any at all of the first three. For a shift, they use drawn lots with wings and balconies.
- They check that no panel goes through a house, and look for slits at the corners of drawn patios
  and fences. They check the height that's given for a screen over the limit.
- They try each edge of a way out by hand, and compare what's in it with the slow model on cramped
  lots, before and after each fix. They do the same for the ways out that stop a margin.
- They check whether a panel stands at a patio or a window, by trying each edge by hand and by
  walking along the panels on drawn lots.
- They check that glass comes last and loses ties, and the reasons that are given for what's ruled
  out. They check that a margin changes no percentage and no reason.
- They check how many other views a fix closes. They check that deciduous trees don't change that
  number, a shift's warnings, or the order of the list and the offers.
- They check that Preview's line passes within 5 cm of the height on drawn lots, and that Fix them
  all comes to an end.
- Three pinned sums, each of the answers on 200 drawn lots, catch an answer that changes by
  accident. One is for rooms with no depth past the front row, one for clear and unmarked windows,
  and one for obscured glass and escape windows with a margin of 0.

**The page**

- Tests read back the words and places of each caution and warning, with its names, heights and
  reasons, on the page and in the report. They read back the report's tables and the panels' marks.
- They check the drawings, and all of the editing and saving. That includes the page's handing the
  right plan to the rules.
- They check that the page answers while the report fills in, and offers Print only once it's whole.
  They check that one long house takes at most three times as long as the same row drawn as five.
- One test follows the walk through the example, and others show some of the limits above.

## The code

site/src/rules has the model and the geometry, with no page in them. site/src/state has what the
page remembers, and site/src/views draws it. These are the main files in site/src/rules.

| Job | Files |
|-|-|
| The plan, and what can be entered and built | site_plan, parts, measures, buildable |
| Finding the views | places, obstacles, sight, glimpses (the search between the spots), survey |
| Proposing changes | window_proposals, screen_proposals, sitings, heights |
| Checking a change | listing, fixes, escape, spoiling, shifting, worsening |
| Making the offers | advice, margin, consent |
| Preview and Fix them all | replay, sweep |
| The longer proofs | winter, margin_keeps_views, last_resort, and their steps in lemmas/ |

The rules' tests are beside them. They get small sites from sites.tests, drawn lots from lots.tests
and advice from advised.tests. The page's tests are at the top of site/src, and share pages.tests.
The spec functions and the tests' slow models look like the code that they check. They're kept apart
from it, with their own numbers, so that one slip can't change both.

The page uses Stet's look, data_table, panes, tree_view, gestures, undo, uploads, icons, dialog,
toasts, tabs, menus, tooltips and shortcuts. From extra/zoomable it takes only the buttons, since
that frame is for a picture with edges, and here a drag has to move a part or draw a new one. The
list of views is a list of buttons, and only the report has tables.
