# Reviews

## 2027-01-09, at a3551cb

**What I tried.** I read the code and the claims, and drove the built page in Chromium: wings and
attached houses, one fix on top of another, raised patios, the margin's edges, the largest parts,
half-typed fields by mouse and touch, keys behind a dialog, two tabs, replacing a plan and undoing
that, and printing 116 views. I also ran 8,000 crowded lots, with all of the Rules drawn at random,
against people tried 17 cm apart. None panicked, missed a pair or lost an offer to the margin.

Below, unless it says otherwise, the Rules are as they start and houses are 6 m square. Windows are
unmarked, on the ground floor, 1.20 m wide and centered on their walls, with a 0.90 m sill and their
top at 2.10 m. Upstairs is 2.80 m. A position is a part's center, in meters east and north.

### Bugs

**1. A shift moves a window inside another house, and Fix them all picks it.**

- *Input:* A new Home is at (-3, 0), 6 m wide and 10 m deep, with a Bedroom on its east wall. Its
  Wing is a new house at (2, 3), 4 m square, which stands against that wall from 1 to 5 m north. A
  3 m square patio that belongs to no house is at (8, 0).
- *Right answer:* No shift that puts the glass where the Wing is. That leaves the Bedroom with no
  window, and no designer would call it a fix. README.md allows wings, and a screen or glass closes
  this view.
- *What it did:* The first offer is "Shift the window, 1.60 m" north, with no caution. That puts all
  of the glass against the Wing, from 1.00 to 2.20 m north. Fix them all takes it, and says "Nobody
  is overlooked now." It does the same if the Wing overlaps the Home, or is a neighbor's house, so
  that the window opens into their wall. Only an escape window is spared.

**2. Raising a screen at a neighbor's patio or window loses "would have to agree", and Fix them all
then prefers it to the new home's own glass.**

- *Input:* The height limit is 3.00 m, and there's no fence. A new Home at (-3, 0) has a Kitchen and
  an upstairs Bedroom on its east wall. No. 9 is at (13, 0), and its 3 m square Patio is at (8, 0).
  For the Kitchen's view, apply "Screen beside No. 9 · Patio", which is 1.65 m. Then look at the
  Bedroom's view, and press Fix them all.
- *Right answer:* A 2.45 m screen on that edge says "No. 9 would have to agree", since README.md
  says that a screen at a neighbor's patio does. Fix them all obscures the Bedroom to 1.50 m, since
  it picks a fix that needs agreement only if they all do.
- *What it did:* The offers and the report have the same panel twice, 2.45 m high and 2.96 m long.
  One is "Screen beside No. 9 · Patio", which adds 7.3 m² and needs No. 9's agreement. The other is
  "Screen along the fence", which adds 2.4 m² and says only "Check whose land this is on." Fix them
  all builds that one, so the neighbor's screen grows by 0.80 m, and "Fixes made" doesn't name them.
  It goes the same way after "Screen outside No. 9 · Kitchen", with the houses 4 m apart: that one
  grows from 1.65 to 2.65 m.

### For the owner to decide

These may be deliberate, but could hurt a user. In each, a new home at (-3, 0) has a window on its
east wall.

1. **Should Fix them all build on a neighbor's marked patio?** No. 9's patio is 5 m square, at
   (3.40, 0). It passes over glass for a 4.56 m screen outside the window, which stands 10 cm inside
   that patio. It says "Check whose land this is on", though here the plan shows whose it is.
2. **Should people look out from further back in a room?** The window's sill is 1.90 m and its top
   2.30 m, and it faces a neighbor's upstairs bedroom from 8 m. The page says "Nobody is
   overlooked". Someone who stands 1.00 m from the glass, and not 0.60 m, sees 60% of that room.
3. **Should a raised patio stop a view?** The section draws it solid, but lines go through it. A 6 m
   square terrace at (5, 0), with its floor at 2.80 m, is "100% seen". Its own floor hides the back
   of it, which leaves about 58%. A kitchen that's behind such a terrace is listed too.
4. **Should a shift keep 20 cm from a corner without saying so?** A neighbor's kitchen faces the
   window from 4 m. A 1.80 m fence stands 0.60 m from the east wall, from the house's north end to
   1.40 m north of its middle. The page says "No shift along the wall closes it", but a shift of
   2.30 m by hand does. Neither README.md nor the help gives the 20 cm.
5. **Should the page say when a view has less than the margin?** The margin is 0.10 m, and the limit
   1.50 m. That kitchen is there, with no fence, and a 3 m square patio at (6, -6) has its floor at
   0.70 m. Fix them all closes both views with 1.75 m of glass, and says that it "includes a 0.10 m
   margin". Built 3 cm short, the patio is seen again. The ticket asks for this.

The owner has already accepted two more gaps, which are still there. One of about 21,000 offers on
my lots left a line open between the spots. And a slanting view into a room isn't listed if it
reaches only someone who's off to one side of the window.

### Also noticed

- On 4 of the 8,000 lots, the page said how high a screen would have to be, and then offered none
  with the limit raised to that. Those that I looked at had a deck right beside another house.
- With the largest balcony over the largest patio, a 30 m privacy distance and a margin, changing a
  rule held the page for about 6 seconds.

## 2027-01-09, a second look, at 175fffe

**What I tried.** I looked where the review above didn't, on the built page in Chromium: long
buildings, hedges, Preview, Repeat, doors onto balconies, roof terraces, and the report after Fix
them all and in dark mode. I also tried oddly typed numbers, odd site names, broken files, the same
file twice, and storage that's full or cut short. None of those lost a plan, and about 3,000 random
clicks, drags and keys, in a wide window and a narrow one, caused no panic. On 9,000 drawn lots I
compared each preview with its fix, and tried each screen with a panel or a side left out.

The sizes and positions are given as above, and a patio belongs to no house unless it says so. The
code hasn't changed since that review, so its two bugs are still open.

### Bugs

**1. With one long building, choosing a view freezes the page, and the report takes minutes.**

- *Input:* A row of five homes is drawn as one new house at (0, 0), 40 m wide and 8 m deep. At each
  of -16, -8, 0, 8 and 16 m east, it has an upstairs Bedroom on its north wall, and an upstairs
  balcony on its south wall, 3 m wide and 1.50 m deep. Each of those faces a patio that's 8 m wide
  and 10 m deep, at 12 m north or south. That makes 32 views. Choose the one from the westernmost
  Bedroom into the patio in front of it.
- *Right answer:* Seconds at most. Drawn as five 8 m houses side by side, which aren't protected
  from each other, the same row also has 32 views, and takes the times in the last column. The 12
  houses and 116 views that README.md calls slow took 23 seconds to report on the same machine.
- *What it did:* The page doesn't answer during the first two of these. Choosing one of the other
  Bedrooms' views took up to 20 seconds, while the machine had other work.

  | | One house | Five houses |
  |-|-|-|
  | Choosing the view | 10.5 s | 0.2 s |
  | Then changing the safety margin | 11 s | 0.6 s |
  | Fix them all | 53 s | 4 s |
  | The report, until it offers Print | 104 s | 6 s |

**2. Preview says "This line sets the height" of a line that doesn't.**

- *Input:* A new Home at (-3, 0) has an upstairs Bedroom on its east wall. A 3 m square Patio is at
  (11, -5), and an evergreen as the tool makes it is at (8, -3). Preview "Screen beside Patio",
  which is 1.80 m.
- *Right answer:* A line that meets the screen within 5 cm of its top, since README.md says that
  Preview shows "the line that sets its height". There is one: at 1.75 m the view is open again.
- *What it did:* The section shows a line to someone seated, which meets the screen at 1.23 m, under
  "This line sets the height." So it tells a designer or a neighbor that 1.25 m would do, and that
  leaves the view open. On 43 of the 9,000 lots a preview's line was over 20 cm too low, and at
  worst 67 cm.

**3. Repeat puts the copy on the house's own balcony, or across a fence.**

- *Input:* A new Home at (-3, 0) has an upstairs balcony on its east wall, 3 m wide and 4 m deep.
  Press Repeat. Or, in place of the balcony, a fence runs from (5, -6) to (5, 6).
- *Right answer:* The copy stands clear of them, since README.md says that Repeat copies a house "to
  the first clear place to its east".
- *What it did:* Each time, Home 2 is at (6, 0), with no warning. The balcony's last meter is inside
  it, or the fence runs right through it. It's plain to see, and the copy can be dragged away.

### For the owner to decide

These may be deliberate, but could hurt a user. In each, a new Home is at (-3, 0).

1. **Should a shift take a door away from its balcony?** The Home is 10 m deep. An upstairs escape
   window on its east wall has a sill of 0, and opens onto a balcony that's 2 m wide and 1.50 m
   deep. A 3 m square patio is at (8, -7). The window's first offer is a shift of 3.20 m north, with
   no caution. That leaves it over a 2.80 m drop, and no way onto the balcony. The page has no
   doors, so this is how one gets drawn. Fix them all took such a shift on another lot.
2. **Should Fix them all keep a screen that its next fix makes needless?** The Home has a Bedroom on
   its east wall. A neighbor 4 m away has a kitchen that faces it, and a bedroom above that. Fix
   them all builds a 1.65 m screen outside the window, and then obscures the window to 2.00 m.
   Delete the screen, and still nobody is overlooked. It left 78 such screens on the 9,000 lots.
3. **Should the report give the fixes that have been made?** On the example, Fix them all screens
   three sides of Birch's balcony to 1.60 m. The report then says "Nobody is overlooked", and gives
   none of those heights, no screen's length, and not where Alder's Study now is. "Fixes made" has
   them, but it isn't in the report, and goes at the next edit or reload.
4. **Should a wing be the same home as its house?** The Home is 10 m deep, and its Wing is a new
   house at (2, 3), 4 m square, with a window on its south wall. A 3 m square patio at (3, -3)
   belongs to the Home. The page lists the Wing as overlooking that patio, and Fix them all builds
   a 1.65 m screen between them. The only switch for this also stops protecting the other new homes.
5. **Should people look out while seated?** The Home's east window has its top at 1.50 m, and faces
   a neighbor's kitchen from 4 m. The page says "Nobody is overlooked", since a standing person's
   eyes are above the glass. With the eye height at 1.20 m, that kitchen is 100% seen.

### Also noticed

- The report gives a view between two new homes as "From" one "Into" the other, and never says that
  it goes both ways, as the list does with "faces".
- A balcony that's drawn into a wing is offered a screen along its whole front, through the wing.
  README.md says that a screen stops at any house that's in its way.
- A length with three decimals, even "2.400", is turned down with just "This isn't valid."
