# Reviews

## 9 January 2027, of e5b11f1

Places are in kilometers east and south of the map's northwest corner. Every visit below is
unpainted unless it says otherwise.

### What was tried

- **In Chromium, on the software GPU:** six window sizes from 320 by 568 up, dark mode, resizing at
  150% zoom while paused, pinches, keys after the focused button is disabled, and 150 random steps.
  A double press on "Carry her to milkweed", and following her on to her daughter. Sowing the whole
  map, and then mowing it until founders came.
- **Outside the browser:** ten visits of twelve years, with random painting, tracing and thousands of
  carries. Each carry was compared with a separate search, and the wild with an untouched world.
  Nothing disagreed or panicked. Of 137 who were carried and let go, none was hidden by other young.
  Of 280 winters after a token stroke, one was more than 90 from the wild, so "up to about 80" is fair.
- **Not tried:** a real GPU or phone.

### Bugs, worst first

**1. The card says that she felt milkweed of an age that she never met.**
- *Input:* open the page paused, on 27 September, and touch the adult at (1240, 1130).
- *Right answer:* an age from 140 to 155 days, or words that say her milkweed had gone and its memory
  had faded. Until she chose, she had been on no milkweed younger than 140 days. README.md says that
  the panel "shows what she had felt", and SPEC.md that her choice goes by what she experienced.
- *What it did:* "On 10 September she chose to breed. She had felt: … Milkweed 71 days old".
- *How often:* pressing T on that same day shows it too. The 21st arrival's card says 94 days, where
  she met 104 to 127, and the 47th's says 112, where she met 134 to 155. Of the 1,142 who left their
  chrysalis in year 2, 22 are given an age more than five days outside all that they met.

**2. While an egg or a caterpillar is traced, a touch on one who shares her leaf can trace someone else.**
- *Input:* at 1320 by 800, pause on 21 May of year 2 (`hurry_to(tab, may_21)`), and zoom all the way
  in. Touch the egg at (1852, 1745). Her leaf lights up, with a second egg on it at (1841, 1754),
  bright and in front of everything. Touch the middle of that egg.
- *Right answer:* the second egg's card. README.md says that a touch picks the butterfly who's seen
  under it.
- *What it did:* it traced an adult of generation 6, "She's breeding, and has laid 2 eggs."
- *How often:* at that moment, 28 of 337 such touches would pick someone else.

**3. The card of one who died young says that she's still to choose.**
- *Input:* on 21 May of year 2, touch the caterpillar at (1645, 2153), and play on until she starves.
- *Right answer:* that she never chose, since she's dead.
- *What it did:* under "She has died, and has no living daughter.", it still says "She hasn't chosen
  yet. So far, she has felt:".

### For the owner to decide

- **Should withered milkweed stop arguing for autumn?** README.md says that the cue fades where
  there's no milkweed, and that includes a plant that has just died of age under her. So the one in
  bug 1, who grew up on the oldest milkweed there is, scored 44 of the 50 needed, and chose to
  breed on 10 September. At the age that she last tasted, she'd have scored over 80, and saved.
- **Should savers give up just short of the grove?** From 8 November of year 1, 22 who were flying
  south "stopped saving, to breed", as at (2009, 3072), 214 km from its middle. None of them laid an
  egg. In year 2, 27 gave up. It follows from what they felt, but the help doesn't say it can happen.
- **Should a carry bring up "Left wild", or be named in its help?** Carry only the caterpillar of bug
  3, and year 3 has 382 sleepers where the wild has 319, with no row to compare. Any later stroke,
  even in the sea, brings up the row, and "How it works" then puts the difference down to painting.
- **Should the limit of 3,000 butterflies be told?** No egg is laid while there are that many, and
  neither README.md nor the page says so. With milkweed and flowers sown over the whole map as the
  page opens, it's reached on 12 days before the end of year 2.

## 9 January 2027, a second review, of bcfb538

This one looked where the first didn't, and didn't try its three bugs again. Places are as above.

### What was tried

- **In Chromium, on the software GPU:** a visit of 28 years, whose memory grew from 68 to 71 MB, and
  whose relay and account still read well. Touches on the account's marks, the account by keys and
  with the network gone, keys while the help is open, two-finger taps, a canceled touch, phones held
  sideways, and a window too narrow to have a map.
- **Outside the browser:** 120 unpainted years, in which every winter had from 291 to 461 sleepers.
  The headline on every day of 40 years. Chill, Warm, Milkweed and Flowers over the whole map at
  eight times of year, Warm and Milkweed on the grove at six, and a chill as founders come. Nothing
  panicked, and warming the map in February brought no false spring that cost it its milkweed.
- **Not tried:** a real GPU or phone.

### Bugs, worst first

**1. In December, the panel can say that it's the breeding season, and winter stops hurrying.**
- *Input:* paint nothing, and pause on 1 December of year 3.
- *Right answer:* the winter's headline and tip, and 12 days a second, as README.md says of winter and
  as 1 December of years 1 and 2 have. 314 of the 364 adults are asleep, there are no young, and no
  egg is laid for the rest of the year.
- *What it did:* over a map that's half snow, it said "These butterflies will lay and die within
  weeks. Their daughters will go further." and "From mid-July, chill some caterpillars, and see who
  leaves early." A second passed 3 days. That lasts from 28 November to 9 December.
- *How often:* a summer headline shows with over 150 asleep in 5 of the first 40 years. With milkweed
  sown over the whole map on 1 June of year 2, it shows for 16 days of that winter, with 852 asleep
  on the first.

**2. A touch on a mark of deaths traces someone who's hidden behind it, and paints nothing.**
- *Input:* at 1320 by 800, pause on 5 April of year 2, open the account, and choose No leaves. Its
  note says that the Milkweed brush helps. With that brush, click the middle of the lone diamond at
  (2490, 2850), where no butterfly can be seen.
- *Right answer:* a dab of milkweed, with the marks still there. README.md says that a touch picks the
  butterfly who's seen under it, and that the cause stays chosen as she paints.
- *What it did:* night fell, the account and its marks gave way to a card that says "She's in her
  chrysalis.", and nothing was sown.
- *How often:* that day, seven of the ten worst marks trace someone, and for five of them she's wholly
  behind the diamond. One is the worst of all, at (1710, 2370).

**3. Milkweed that's sown again after a frost can stay bare for the whole summer.** The figures for
this one were read outside the browser.
- *Input:* on 1 May of year 2, dab Milkweed and then Chill at (2250, 1410), with the brush of a 1320
  by 800 window (144 km). A frost takes the leaves. On 4 May, at 2.6 °C, dab Milkweed there again.
- *Right answer:* leaves, at the latest once the cold has passed. README.md says that a frost takes
  them "until the next spring, unless they're sown again", and doesn't say that a sowing can fail.
- *What it did:* five patches had no leaves on 15 July, at 22 °C. The middle one had none until
  23 April of year 3. The same steps 240 km further north, where it was colder, gave leaves by 1 June.

**4. With nobody asleep, T traces nobody, but throws the open card back to its top.**
- *Input:* at 700 by 400, on 21 May of year 2, touch the caterpillar at (1645, 2153), and scroll down
  her card. "Trace another arrival" is disabled. Press T.
- *Right answer:* nothing. README.md says that a card "stays where it's scrolled to".
- *What it did:* the same card jumped 263 pixels, to its top.

**5. The chart's "at most" can be fewer than the adults who are listed under it.**
- *Input:* paint nothing, and pause on 7 October of year 1.
- *Right answer:* at least 388, which is what the generations' adults add up to that day.
- *What it did:* "adults, 384 at most", on a chart that runs to "today". On 29 July of year 3 it has
  386, and there are 406.

### For the owner to decide

- **Should the page say that milkweed or warmth on the grove wakes the sleepers?** One dab of
  Milkweed there on 16 January of year 2 leaves 2 of 331 asleep two weeks later, and 7 adults alive
  on 4 March, where the wild has about 290. One of Warm leaves 88. The line recovered each time, but
  neither hint warns of it, as Chill's does, and Milkweed is the brush that the page opens with.
- **Should founders count as the last winter's sleepers?** Mow the whole map on 16 January of year 2,
  and the winters are 360 → 0. Dab Chill on the grove on 4 March of year 3, and three days later
  they're 360 → 106, though nobody was alive that winter.
- **Should a short, narrow window still have a map?** The panel keeps its 320 pixels in any window
  that's wider than it's tall. At 427 by 267, which is 1280 by 800 at 300% zoom, the map is 107 pixels
  wide, and at 400% there's none. At 568 by 320, the grove's caption hides the lower half of the fir.
