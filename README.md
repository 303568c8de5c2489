# Windows and Privacy Screens

A site plan that finds where new windows and balconies overlook the neighbors' rooms and patios, and
the smallest change that closes each view. It's a web page with no server, written in Stet. Stet's
pages are experimental, and this one has been tried only in Chromium.

    stet run --watch    # serves it at http://127.0.0.1:8080
    stet test
    stet prove
    stet release        # writes the site to site/dist

## A question for the owner

An earlier ticket gave the corner site's "Screen beside Patio" a north panel of 2.40 m, and 11.0 m²
in all. The bedroom sees over that panel beside the corner, by over 20 cm, along lines that fall
between the spots. The page now offers 2.65 m and 11.4 m², with the same lengths. Should it stay so?
The lower panel can't be offered again without offering fixes that leave a view open.

## Using it

It opens on an example. Choose a view from the list to see it in plan and in cross section, and
switch between summer and winter. **Preview** shows a fix with the line that sets its height,
**Apply** makes it, and **Fix them all** works down the list.

Add parts with the toolbar and drag them about, or click one to enter its heights. The height limit
and the privacy distance are under **Rules**. **Report** is for printing. The browser keeps one
plan, which can be downloaded and opened again.

A screen on the plan can come to be taller than the limit, if the limit is lowered or the screen is
raised. It stays as it's drawn, and goes on stopping views. A warning then names it, with its height
and the limit, in the list of views, under Rules and in the report. Choosing it in the list selects
it. A balcony is named once, with its tallest side, and each panel on the ground is a screen of its
own. A screen that's exactly at the limit is within it, and an ordinary fence is never named.
Wherever the page or the report says that nobody is overlooked, it warns of these screens too.

## What it takes a view to be

- A view is a straight line from the eye of someone standing at a new home's window or balcony, to
  someone standing or seated in another home's private room, balcony or patio. It has to be within
  the privacy distance and pass through the glass. Houses, fences, screens, decks and tree crowns
  stop it, and railings and trunks don't.
- Houses may overlap, as the wings of an L do. One that stands out less than 10 cm from a window's
  wall counts as flush with it, and doesn't cover that window.
- A pair's **worst view** is its shortest open line, in either direction and either season. "57%
  seen" is the share of the overlooked place where a person can be seen.
- A screen's height is from what it stands on, which is the ground or a balcony's deck. It's tried
  on the balcony, along the fences, at the patio's edge and 1 m outside each window, and stops at
  any house that's in its way. Heights go in steps of 5 cm, and shifts in steps of 10 cm. An
  existing house's windows are never changed.
- **A screen has no slit at a corner.** Where it has panels on two patio edges or two fences that
  meet, and the panels' nearer ends are less than 50 cm apart, both run to the meeting point. Its
  lengths, its area and its check are those of the joined screen. Fences meet where they cross, or
  where one ends on the other, to the centimeter. A panel that runs past that point counts as having
  an end there. Panels on fences that don't touch aren't joined.
- **People are tried at spots,** up to 50 cm apart outdoors and 30 cm apart at a window. Outdoors
  they keep 25 cm from the edge. They're seen at three heights: standing, seated and at the lap. A
  percentage comes from those spots. So does a worst view, unless the search between them finds a
  line that's at least 50 cm shorter. The very shortest line can therefore be up to 50 cm less.
- **A view is closed only once the ground between the spots has been searched too,** down to half a
  centimeter. That goes for "Behind leaves" too. A pair that's seen only there is listed, and
  counts as seen at one spot. A screen is
  made taller or longer until the search finds nothing. The search can still miss a gap that's
  narrower than that, or a short one where two obstacles barely overlap, since it follows only a
  sample of the lines there. On 8,000 drawn lots, with people tried 12 cm apart, one of 14,189
  offers left a hairline view, and no pair was missed.
- The ground is level, and lengths are in meters. This is an aid to design, and doesn't check any
  building code.

## The rules that it keeps

These are proved, in site/src/rules, for calls that return. An *open line* here is one that the
tracing tries and finds open, either from spot to spot or in the search between the spots.

| Rule | What's proved |
|-|-|
| Trees that lose their leaves never count as winter screening | No line that's traced in winter is stopped by such a tree (sight.stet). Two plans that differ only in such trees list the same pairs, with the same worst views. If both could be built, they also get the same offers, and the same height for a screen that's over the limit. Deleting a tree from such a plan is a difference of that kind (winter.stet). |
| A proposed screen never exceeds the height limit | A fix leaves the settings alone. In the plan that it gives, every fence and balcony screen is within the limit or was already there at that height. That holds for Fix them all too (fixes.stet, sweep.stet). |
| A screen that's over the limit is never passed over | The warning that's worked out for a plan has each screen and balcony that's over the limit exactly once, and no other part. There's no warning just when there's no such screen (limit.stet). |
| A fix is offered only after the view has been checked again | The check runs on every call, and nothing else can make a `Fix`. In the plan that a fix gives, the pair has no open line, and no pair overlooks that wasn't listed before. The check passes any change that does that, and is allowed, within the limit and possible to build (fixes.stet, advice.stet). |
| A fix leaves the rest of the site alone | It can raise a new window's sill, move that window along its wall, raise a balcony's screens or add screens. Every part is otherwise as it was, so an existing house's windows are never changed (fixes.stet, sweep.stet). |
| Fix them all undoes none of its own work | After each step, no pair is listed that wasn't at the start, and none that it fixed is listed again. The plan that it ends with is that of its last fix, which is the one that the page saves (sweep.stet). |
| Each overlooking pair is listed once, with its worst view | A pair with an open line is listed exactly once, whichever way it looks, and the closest comes first. Its worst view is an open line, and no line from spot to spot is open and shorter, to the centimeter (survey.stet). |
| Nothing on the plan is left out | Every window, balcony and patio is a place with spots to try, and every house, deck, balcony screen, fence and crown is an obstacle. A line is traced against each obstacle whose box touches the box around both places, but for bare trees, the house of a window at either end, and a house or deck that's behind that window's wall or flush with it (places.stet, obstacles.stet, sight.stet). |
| Just the views that matter are listed | Those are from a new home's window or balcony, to a private place that isn't that home's. A new home's places count only if the Rules say so. Two places whose boxes are further apart than the privacy distance aren't traced (survey.stet). |

It's also proved that the search for each kind of fix returns the smallest of its proposals that
passes the check. The proof about deleting a tree relies on Stet's model of Maps.

The rest is only tested:

- The geometry: where the spots and solids are, which eyes can look through a window, and whether a
  line meets a solid. Tests compare it with answers worked out by hand, and with a slow model that
  walks along each line, on the example and on drawn lots with balcony screens.
- That the two shortcuts by boxes lose nothing: a far obstacle stops no line, and a far pair has no
  view.
- That the search between the spots finds what's there. Tests try people 12 cm apart on drawn lots,
  before and after each fix, and try lines inside the bundles that it takes to be closed.
- That the proposals include the smallest sill, shift and screen, that Fix them all gives up only
  where there's no fix, and the height that's given for a screen that would be over the limit.
- How many other views a fix closes, and that deciduous trees change neither that number nor the
  order of the list and the offers.
- That a screen's panels are joined at a corner. Tests look for slits on drawn patios and fences.
- The names and heights in the warning about the limit, and that the page and the report show it.
- The percentages, the summer results, the drawings, and all of the editing and saving. That
  includes the page's handing the right plan and list to the rules.

Every change traces the whole site again. With 12 houses and 96 windows, a step of a drag took about
a quarter of a second. The search between the spots has since added about 10 ms to such a site's
tracing. The largest balcony over the largest patio took several seconds.

## The code

site/src/rules has the model and the geometry, with no page in them. The search between the spots
is in glimpses.stet, and the steps of the winter proof are in lemmas/. site/src/state has what the
page remembers, and site/src/views draws it. The page tests are at the top of site/src.

It uses Stet's look, data_table, panes, tree_view, gestures, undo, uploads, icons, dialog, toasts,
tabs, menus, tooltips and shortcuts. From extra/zoomable it takes only the buttons, since that frame
is for a picture with edges, and here a drag has to move a part or draw a new one. The list of views
is a list of buttons, and only the report's summary is a table.
