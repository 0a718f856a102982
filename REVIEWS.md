# Reviews

## 9 January 2027, of e5b11f1

Places are in kilometers east and south of the map's northwest corner. Every visit below is
unpainted unless it says otherwise.

### What was tried

- **In Chromium, on the software GPU:** six window sizes from 320 by 568 up, dark mode, resizing at
  150% zoom while paused, pinches, keys after the focused button is disabled, and 150 random steps.
  A double press on "Carry her to milkweed", and following her on to her daughter. Sowing the whole
  map, and then mowing it until founders came.
- **Outside the browser:** ten visits of twelve years, with random painting, tracing and thousands of
  carries. Each carry was compared with a separate search, and the wild with an untouched world.
  Nothing disagreed or panicked. Of 137 who were carried and let go, none was hidden by other young.
  Of 280 winters after a token stroke, one was more than 90 from the wild, so "up to about 80" is fair.
- **Not tried:** a real GPU or phone.

### Bugs, worst first

**1. The card says that she felt milkweed of an age that she never met.**
- *Input:* open the page paused, on 27 September, and touch the adult at (1240, 1130).
- *Right answer:* an age from 140 to 155 days, or words that say her milkweed had gone and its memory
  had faded. Until she chose, she had been on no milkweed younger than 140 days. README.md says that
  the panel "shows what she had felt", and SPEC.md that her choice goes by what she experienced.
- *What it did:* "On 10 September she chose to breed. She had felt: … Milkweed 71 days old".
- *How often:* pressing T on that same day shows it too. The 21st arrival's card says 94 days, where
  she met 104 to 127, and the 47th's says 112, where she met 134 to 155. Of the 1,142 who left their
  chrysalis in year 2, 22 are given an age more than five days outside all that they met.

**2. While an egg or a caterpillar is traced, a touch on one who shares her leaf can trace someone else.**
- *Input:* at 1320 by 800, pause on 21 May of year 2 (`hurry_to(tab, may_21)`), and zoom all the way
  in. Touch the egg at (1852, 1745). Her leaf lights up, with a second egg on it at (1841, 1754),
  bright and in front of everything. Touch the middle of that egg.
- *Right answer:* the second egg's card. README.md says that a touch picks the butterfly who's seen
  under it.
- *What it did:* it traced an adult of generation 6, "She's breeding, and has laid 2 eggs."
- *How often:* at that moment, 28 of 337 such touches would pick someone else.

**3. The card of one who died young says that she's still to choose.**
- *Input:* on 21 May of year 2, touch the caterpillar at (1645, 2153), and play on until she starves.
- *Right answer:* that she never chose, since she's dead.
- *What it did:* under "She has died, and has no living daughter.", it still says "She hasn't chosen
  yet. So far, she has felt:".

### For the owner to decide

- **Should withered milkweed stop arguing for autumn?** README.md says that the cue fades where
  there's no milkweed, and that includes a plant that has just died of age under her. So the one in
  bug 1, who grew up on the oldest milkweed there is, scored 44 of the 50 needed, and chose to
  breed on 10 September. At the age that she last tasted, she'd have scored over 80, and saved.
- **Should savers give up just short of the grove?** From 8 November of year 1, 22 who were flying
  south "stopped saving, to breed", as at (2009, 3072), 214 km from its middle. None of them laid an
  egg. In year 2, 27 gave up. It follows from what they felt, but the help doesn't say it can happen.
- **Should a carry bring up "Left wild", or be named in its help?** Carry only the caterpillar of bug
  3, and year 3 has 382 sleepers where the wild has 319, with no row to compare. Any later stroke,
  even in the sea, brings up the row, and "How it works" then puts the difference down to painting.
- **Should the limit of 3,000 butterflies be told?** No egg is laid while there are that many, and
  neither README.md nor the page says so. With milkweed and flowers sown over the whole map as the
  page opens, it's reached on 12 days before the end of year 2.
