# Reviews

Bugs 1, 3, 4 and 5 have since been fixed, as have a tap that slips and a tap in the glow that didn't close the line. README.md gives bug 2 as a limit, along with Close loop's lost curl, the very short line and Skip.

## 2027-01-09, at ddf6b9c

Places are given as the page gives a sample's: the slide's radius is 50, and y points down. A drag goes straight from each place to the next, in steps of about 0.5. Each case that gives its steps was seen on the built page in Chromium, with a mouse in a window of 1280 by 720.

### Bugs, worst first

**1. A drag that begins in a curl, and ends in the dot's glow, can lose the curl and the win.**

- Input: on Inner Fire, drag through (0, 3), (5, 8), (0, 14), (-22, 24), (-36, 0), (-20, -30), (20, -30), (36, 0), (22, 24), (0, 14), (-5, 8) and (-3, 6). That ends 4.2 from the dot, which lights up, and the page says "Let go to close the loop." Let go.
- Right answer: flawless, with 1 crossing, as it is if the drag ends at (-2, 5) or (0, 3). The line has gone twice around the sample at (0, 8) and come back to its dot, and README says that tails which meet again around room for a sample are a curl, and are kept.
- What it did: it closed at (0, 14), 11 from the dot, and threw away the whole curl. The sample has 2, there are no crossings, and the page says "1 sample has the wrong thickness." Undo leaves the slide blank, so the curl can't be got back. A finger at 390 by 800 gives the same.
- In generated drags around curls of radius 3 to 6, which began in or near the curl and ended in the glow, 71 of the 865 that closed changed the turns around the curl's middle.

**2. A graze is left when two strands simply cross near the sample.** This is rare.

- Input: on Ribbon, drag through (-1, -16), (-7, 30), (13, 36), (-14, 1), (-15, -4), (-33, 17), (-17, -12), (-23, 30) and (-1, -16).
- Right answer: the line passes 2.1 from the sample at (-11, 0), so it's eased clear. None of the ticket's exceptions applies, since a bend exists that passes at 3.2 and keeps the 3 crossings. README adds an exception for "strands that all but coincide", but these cross at a wide angle, at about (-11, 5).
- What it did: it closed with the graze still there, and said "The line runs over a sample. Drag it clear."

**3. Tugging one side of a loop slowly moves the other side onto a sample.** This takes many tugs.

- Input: on First Light, drag through (10, -20), (20, -20), (20, 20), (-1.6, 20), (-1.6, -20) and (10, -20). It's eased to 2.9 from the sample, and is flawless. Tug it from (20, 0) to (23, 0), then back, and so on, for 29 tugs in all.
- Right answer: still flawless. The side by the sample is some 60 of line from the hand, and was never tugged.
- What it did: that side crept inward, until the page said "The line runs over a sample. Drag it clear." A tight curl creeps faster: one that was 3.1 from Inner Fire's inner sample was over it after 21 tugs at (0, -30).

### For the owner to decide

- **Should Close loop keep a curl that the line began in?** Stop the drag of bug 1 at (-5, 8). A dotted line runs from the tip to the dot, as if that's how it would close. But Close loop joins it at (0, 14) and drops the curl, for 3 of 4 samples. The tally does show that beforehand, and Undo brings the open line back.
- **Should a graze be forgiven in what a snip kept?** The ticket says that a line is eased whenever it closes, and README excepts the kept part. Do the ticket's case 8, snip at (20, -5) and (20, 5), and choose Close loop. The line still passes 2.0 from the sample, and loses. A new stretch is also left if its bend would cross the kept part, which can't make room.
- **Should a line always close once it's back at its dot?** On First Light, drag a circle of radius 3 around the sample, ending right on the dot. It stays open, and the page says "Bring the line back to its starting dot to close the loop." Close loop makes it flawless.
- **Should Skip erase a line that another tab is showing?** Open the same endless puzzle in two tabs, draw in one, and choose Skip in the other. The first still shows its line, with no warning, but it's gone after a reload.

### What else was tried, with no bug found

- The samples' thicknesses and the crossings of 120 random loops on the page, against a count by swept angle that shares no code with it. Each matched what the open line had shown, and turning the filter changed neither the verdict nor what was saved.
- 6,000 tapped and dragged scribbles on the twelve puzzles, through the code that handles a player's. Easing never changed the crossings or the turns, or moved line that was more than 8 away, and reversing twice gave the same loop. It cleared 3,590 of their 3,600 grazes. Bug 2 is one of the other ten.
- The twelve answers, traced from many starts, and snips redrawn close to a sample.
- Double clicks and double taps on Next, keys while the help is open, a drag that ends off the slide, and a full storage, which the page reports.
- The longest lines, laps of the rim, a line that retraces itself, and a rosette with 3,688 crossings. No move of the pointer took more than about a fifth of a second.
- The layout in twelve wide windows from 640 by 360 up, with and without touch.

Not tried: any other browser, and two wins within a few milliseconds in two tabs.

## 2027-01-09, a second look, at 0a3122f

The code is the same as above, and so is the way that places and drags are given. This review looked at tapped lines, the studio, the endless puzzles and what a browser can do to the page. Both bugs were seen on the built page in Chromium, with a mouse at 1280 by 720 and with a finger at 390 by 800.

### Bugs, worst first

**4. A closing tap near the edge of the glow can throw away the tap before it, and the win.**

- Input: on First Light, tap (5, -5), (15, -15), (30, -15), (38, 0), (30, 20), (10, 32), (-8, 30), (-12, 14) and (-4, -4). The line goes around the sample, and the tally says 1 of 1. Close it by tapping (2, -8), which is in the glow, 4.2 from the dot.
- Right answer: flawless, as it is with Close loop, or with a last tap on the dot or at (7, -5). No tap comes within 5.6 of the sample's middle, and the tap at (-4, -4) is 9 from the dot, so it's no overshoot, and README gives no reason to trim it.
- What it did: the loop leaves out (-4, -4), missing it by 5.2, and cuts across the sample, 0.4 from its middle. The page says "The line runs over a sample. Drag it clear." A last tap at (9, -5), (5, -9), (8, -8) or (8, -2) does the same. Undo brings the open line back.
- It seldom costs a win. Of 2,369 tapped solutions that were begun a short hop from their last tap, and closed 3 to 4.2 from the dot, 190 missed a tap by more than 1.5, but none changed its verdict. The input above was made by hand.

**5. After some tugs, a rosette stops tugging in all its folds.**

- Input: in Free drawing, with 5 folds, drag from (0, -15) to (15, -40), which makes a star. Tug it from (15, -39) to (15, -29), then back, and so on, for 18 tugs in all.
- Right answer: the 18th tug moves all five arms alike, as the first 17 do. README says that even a reversed rosette "still tugs in all its folds", and Folds still shows 5.
- What it did: it moved one arm alone, by 10, and the picture is lopsided, with no word of why. Undo takes that tug back, but the next one again moves a single arm, even after choosing the folds again, or at another place after a reload.
- It doesn't need tugs in one place. Of 84 random rosettes of 2 to 8 folds, each given up to 40 random tugs of at most about 8, 36 went lopsided, two of them at the 7th tug.

### For the owner to decide

- **Should a tap that slips a little still be one point?** On First Light, tap (0, -20) and (20, 0). Press at (0, 20), slip to (1.7, 20) and lift. Tap (-20, 0) and (0, -20). The slip is 6 pixels on a phone that's 390 wide, and it grows a curl about 5 long: "Every sample is right, but that's 1 crossing too many." Without it the loop is flawless. On a closed loop, and in a snip, a press is a tap until it has moved 3. Of 400 simple polygons in which every tap slipped by 1.7, 256 got a crossing.
- **Should every tap in the glow close the line?** On First Light, tap (0, -20), (20, 0), (0, 20), (-20, 0), (-5.5, -20), which just misses the glow, and then (-4.3, -20), which is in it. The line stays open, and the page still says to bring it back to its dot. README says only that a closing tap must land in the glow. This is akin to the tiny circle above.

### What else was tried, with no bug found

- The first 400 endless puzzles in the browser: no two are alike, and none took more than about a tenth of a second to appear. Their own tests, with the 43 pinned numbers, pass as JavaScript too. Number 999,999 leads back to 1.
- A page that comes back by the Back button, or is frozen and thawed, while another tab changes its line. It shows the new line.
- Storage that the browser blocks, which the page reports. The page also opens with saved lines or jewels that are cut short, and with a place, folds or endless number that's out of range. A line and a jewel in the form from before Snip still open.
- Opening the help in the middle of a stroke, by mouse and by finger. Shortcuts with nothing focused, after the focused button is disabled, on the slider, and with a capital letter. Drawing and snipping by the keyboard alone, and rosettes begun at the exact middle, in every number of folds.
- 300 circles that overshoot their dot, 400 polygons tapped with no slip, and 400 circles that were snipped and closed at once. None got a crossing.
- The twelve puzzles, an endless one, the studio, the first screen and the longest verdict, in 19 wide windows on both sides of each change of layout. All that README promises was in sight.
- Save a picture of a reversed rosette, whose colors match its regions' numerals.

Not tried: any other browser, a real touch screen, and a screen reader.
