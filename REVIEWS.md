# Reviews

## 2027-01-09, at ddf6b9c

Places are given as the page gives a sample's: the slide's radius is 50, and y points down. A drag goes straight from each place to the next, in steps of about 0.5. Each case that gives its steps was seen on the built page in Chromium, with a mouse in a window of 1280 by 720.

### Bugs, worst first

**1. A drag that begins in a curl, and ends in the dot's glow, can lose the curl and the win.**

- Input: on Inner Fire, drag through (0, 3), (5, 8), (0, 14), (-22, 24), (-36, 0), (-20, -30), (20, -30), (36, 0), (22, 24), (0, 14), (-5, 8) and (-3, 6). That ends 4.2 from the dot, which lights up, and the page says "Let go to close the loop." Let go.
- Right answer: flawless, with 1 crossing, as it is if the drag ends at (-2, 5) or (0, 3). The line has gone twice around the sample at (0, 8) and come back to its dot, and README says that tails which meet again around room for a sample are a curl, and are kept.
- What it did: it closed at (0, 14), 11 from the dot, and threw away the whole curl. The sample has 2, there are no crossings, and the page says "1 sample has the wrong thickness." Undo leaves the slide blank, so the curl can't be got back. A finger at 390 by 800 gives the same.
- In generated drags around curls of radius 3 to 6, which began in or near the curl and ended in the glow, 71 of the 865 that closed changed the turns around the curl's middle.

**2. A graze is left when two strands simply cross near the sample.** This is rare.

- Input: on Ribbon, drag through (-1, -16), (-7, 30), (13, 36), (-14, 1), (-15, -4), (-33, 17), (-17, -12), (-23, 30) and (-1, -16).
- Right answer: the line passes 2.1 from the sample at (-11, 0), so it's eased clear. None of the ticket's exceptions applies, since a bend exists that passes at 3.2 and keeps the 3 crossings. README adds an exception for "strands that all but coincide", but these cross at a wide angle, at about (-11, 5).
- What it did: it closed with the graze still there, and said "The line runs over a sample. Drag it clear."

**3. Tugging one side of a loop slowly moves the other side onto a sample.** This takes many tugs.

- Input: on First Light, drag through (10, -20), (20, -20), (20, 20), (-1.6, 20), (-1.6, -20) and (10, -20). It's eased to 2.9 from the sample, and is flawless. Tug it from (20, 0) to (23, 0), then back, and so on, for 29 tugs in all.
- Right answer: still flawless. The side by the sample is some 60 of line from the hand, and was never tugged.
- What it did: that side crept inward, until the page said "The line runs over a sample. Drag it clear." A tight curl creeps faster: one that was 3.1 from Inner Fire's inner sample was over it after 21 tugs at (0, -30).

### For the owner to decide

- **Should Close loop keep a curl that the line began in?** Stop the drag of bug 1 at (-5, 8). A dotted line runs from the tip to the dot, as if that's how it would close. But Close loop joins it at (0, 14) and drops the curl, for 3 of 4 samples. The tally does show that beforehand, and Undo brings the open line back.
- **Should a graze be forgiven in what a snip kept?** The ticket says that a line is eased whenever it closes, and README excepts the kept part. Do the ticket's case 8, snip at (20, -5) and (20, 5), and choose Close loop. The line still passes 2.0 from the sample, and loses. A new stretch is also left if its bend would cross the kept part, which can't make room.
- **Should a line always close once it's back at its dot?** On First Light, drag a circle of radius 3 around the sample, ending right on the dot. It stays open, and the page says "Bring the line back to its starting dot to close the loop." Close loop makes it flawless.
- **Should Skip erase a line that another tab is showing?** Open the same endless puzzle in two tabs, draw in one, and choose Skip in the other. The first still shows its line, with no warning, but it's gone after a reload.

### What else was tried, with no bug found

- The samples' thicknesses and the crossings of 120 random loops on the page, against a count by swept angle that shares no code with it. Each matched what the open line had shown, and turning the filter changed neither the verdict nor what was saved.
- 6,000 tapped and dragged scribbles on the twelve puzzles, through the code that handles a player's. Easing never changed the crossings or the turns, or moved line that was more than 8 away, and reversing twice gave the same loop. It cleared 3,590 of their 3,600 grazes. Bug 2 is one of the other ten.
- The twelve answers, traced from many starts, and snips redrawn close to a sample.
- Double clicks and double taps on Next, keys while the help is open, a drag that ends off the slide, and a full storage, which the page reports.
- The longest lines, laps of the rim, a line that retraces itself, and a rosette with 3,688 crossings. No move of the pointer took more than about a fifth of a second.
- The layout in twelve wide windows from 640 by 360 up, with and without touch.

Not tried: any other browser, and two wins within a few milliseconds in two tabs.
