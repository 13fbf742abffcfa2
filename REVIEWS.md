# Reviews

Each review describes the page as it was then. Bugs 1, 2, 4 and 5 have since been fixed, and a lone mark now comes before a second blot. The owner kept the rest as they are, and README.md gives each under Limits.

## 2027-01-09, of 416c5e1

Each case starts from a fresh page, and was seen in Chromium. Places are (x, y) on the sheet.

### Bugs, worst first

**1. A dash beside a lift of the pen keeps every ring from closing.**
- Input: press Draw your own, and draw a guide from (70, 220) to (570, 220). Draw a wave along it that swings 11 to each side and repeats every 45, in two strokes: x from 70 to 300, and from 320 to 570. All six frames are now one closed line. Add a dash from (300, 185) to (420, 185).
- Right: one closed wave in each frame, with whole dashes beside it, as when the wave is one stroke. SPEC.md says that closed strokes get decoration that closes. README.md bridges a lift of up to 36, and keeps a lone mark whole. The wave's end is nearer to the rest of the wave (23) than to the dash (28).
- Seen: the wave is joined to the dash by an upright line that isn't in the example, and its own gap stays open. No frame has a closed line: they have 2, 3, 4, 4, 7 and 7 open ones. Pip gives no warning. In generated rows it also happened round a closed guide, with a dash near where the wave's two ends meet.

**2. Heirs drop a lone mark from a ready-made example, with no verdict and no change of stroke.**
- Right: the dash is in every frame. README.md says that no heir gives up a lone mark, unless it's scolded or there's no room, and the ticket allows just those two reasons.
- Input: press Zigzag, draw a dash from (240, 150) to (320, 150), and press Frame and Hand it on. Seen: only Pip's frame has the dash. Odo outlines it as odd bit 3, says that all three "want to be bigger", and draws three blots and no dash. The Frame has room for eleven slips, and the dash would fit along any side.
- Input: press Zigzag, draw a dash from (350, 180) to (350, 280), and press Spiral and Hand it on. Seen: Hob, Ned and Giles have no dash. Hob has only three blots, and the Spiral has no corner.
- README.md admitted to one row of twelve in 2,000, or one in 60 where corners come into it. With a dash beside the line, one ready-made shape and zeal 25, it was lost in 146 of 487 rows of twelve with Zigzag, 50 of 517 with Curls, and none of 478 with Braid. That includes the case under "Copies of one blot", below.

**3. After Undo, Sign it goes to a stroke that's neither the newest nor the one that was tapped.**
- Input: draw ovals 80 wide and 120 tall round (70, 220) and then (570, 220). Press Heart, tap the left oval at (30, 220), press Undo, and press Sign it.
- Right: the left oval is signed, or at least the newest stroke. The ticket and README.md say that it's "the newest or the one I tapped".
- Seen: the Ring, which Undo brought back, is chosen and signed. The gold band does move to it, so this is minor.

### For the owner to decide

- **Copies of one blot can crowd out a lone mark.** Press Zigzag, and draw a dash from (420, 360) to (520, 360). Pip promises to keep both, but Ned's Ring has four blots and no dash, and Giles's has five. README.md puts blots first, but says that the Ring has room for seven slips. Should a fourth copy of a blot come before the only copy of a mark?
- **Save his sheet doesn't wait for a signer.** Draw an oval, press Frame, seat Giles and hand on six times, so that Hugh is seated. Sign it and seat Pip. Press Vine, and save half a second later. The file has a Vine oval in a Curls frame. The sheet looks like that too, undimmed, for about two seconds, and then changes. Should saving wait, or the stroke be dimmed?
- **A very short stroke can get no ink, and handing it on blanks the heirs.** Draw the guide of bug 1, and tap a blot at (300, 190) as its only ink. Press Clear, seat Ned, and draw from (200, 200) to (245, 200). It stays bare. Hand it on, and press Ring. Giles draws nothing, and says "Not a flaw in it!" Should he say that he has nothing to copy?
- **Praise on a corner never reaches an heir through the Ring.** Turn on Show odd bits, tap (80, 112) and praise it. Pip says that he's saving it for corners, and Odo's example has no praised bit. README.md allows this. Is it wanted, given that the Ring is where every row starts?
- **A gap of 50 in the wave leaves every ring open,** in three to eight pieces, and Pip's remark has no words for it. README.md allows this too.

### What else was tried, with nothing found

- About 1,000 random steps in Chromium, by mouse and on an emulated phone. Seating never changed a signed stroke, signing changed no frame and no other stroke, and every reload gave the same sheet and frames. Two tabs kept in step.
- About 20,000 generated rows with scrawls and verdicts, run through the rules without the page. None panicked, and every workshop could be read back. On strokes as long as the Ring, none lost all of its lone blots without a scolding. Strokes that go out and back along one line were fine too.
- About 2,000 scoldings. None changed an outline, or let ink be copied from inside one. In 2,000 praised rows of long marks, I didn't meet the loss of praise that README.md admits to.
- Sixteen long signed strokes with twelve apprentices opened in about 2 seconds. Two hundred blots on a guide 50 long took 23.

## 2027-01-09, of be129a2

The code is as it was in the review above, so its three bugs still stand, and these are numbered on from them. This one looked at patterns of separate marks, round guides, strokes that go over themselves, and tracing. Each input starts from a fresh page, and was drawn by mouse in Chromium. The *straight guide* is Draw your own, and then a line from (70, 220) to (570, 220).

### Bugs, worst first

**4. On a stroke that goes over itself, heirs multiply the marks until the tab crashes, and it crashes again on reopening.**
- Input: on the apprentice's sheet, draw one stroke from (120, 220) to (520, 220), back, out and back again. Press Hand it on eleven times, and then Back to your example. Press Vine.
- Right: twelve frames in a second or two, as with Curls, each with about as many leaves as Pip's. The stroke and the row are within README.md's limits, and it says that the ordinary pattern doesn't grow.
- Seen: the page froze, and the tab crashed after 160 seconds. The workshop had been saved, so a new tab froze and crashed too, and so did a third, each after two or three minutes. Undo doesn't outlast that.
- Six frames show it too. Press Vine, draw the same stroke, and hand it on. The frames have 65, 250, 994, 3,920, 15,581 and 63,448 lines. Seat Giles and hand on, which takes 23 seconds. Another hadn't finished after six minutes. Going out and back just once doubles the lines in each frame, from 33 to 794.
- A straight stroke has to be retraced almost exactly, but a round one doesn't. I generated circles that go round two to four times and wander by 2 to 10, in rows of twelve. The lines grew tenfold or more in 5 of 47 with the Vine, 4 of 10 with hoops, and 22 of 30 with a wave and dots, where one more crashed the tab. With dots alone it was none of 35.

**5. A wave round a guide that doesn't quite close comes out as two lines with great spikes.**
- Input: press Draw your own. Draw a circle of radius 140 round (320, 220), clockwise from the top, and stop 35 short, so that it stays open. Ink one wave clockwise along it that swings 11 to each side and repeats 20 times. Start at the bottom, and stop 9 short of where you began.
- Right: one wave that reaches about 13 from Pip's Ring, which is what he draws if the same wave starts at the top or at either side. SPEC.md says that every stretch is a stretch of the example. README.md only allows a misreading where the guide folds back like a hairpin.
- Seen: every frame has two closed lines. Pip's have long smooth arcs and spikes that reach 117, and the example has nothing like either. He calls them "2 odd bits", and gives no warning. Starting about 40 to either side of the bottom does the same.
- If the wave starts at the top and ends on exactly its first point, Pip draws six copies of the whole circle, reaching 291.

**6. One dash beside a row of dots becomes a solid ring, and most of the example is left out.**
- Input: draw the straight guide, and tap 16 dots on it, every 30 from x = 95. Draw a dash from (270, 185) to (370, 185).
- Right: a dotted ring with a few dashes beside it, as when the dash ends at 340. SPEC.md has him copy slips as slips. README.md says that separate marks stay separate, and that a running line goes three quarters of the way. This goes a fifth of the way.
- Seen: every frame has one unbroken line all round the dots, and no dash. Pip says that he's "leaving out 12 blots beyond the ends of your line". Rows of hoops and of ticks do the same.

**7. Evenly spaced dots are all taken for slips, and all grow.** This is minor.
- Input: draw the straight guide, and tap 7 dots on it, every 75 from x = 95.
- Right: the dots keep their size. README.md says that three or more, with at least one for every 100, are "all an ordinary pattern", and that the ordinary pattern doesn't grow.
- Seen: Pip says "Those 7 odd bits are my favorites", and outlines each. His dots are 11 or 12 wide, and all 14 of Giles's are 26 to 36. Six dots, every 85, are all outlined too.

### For the owner to decide

- **On a phone, a tap that slides 3 pixels isn't a tap.** On an emulated screen 390 wide, it leaves a speck of ink on the example in place of a blot. On the apprentice's sheet it says "That line is too short", in place of picking the stroke to sign. A slide of 2 is fine. Should a finger get more leeway, as it does on odd bits? I had no real phone.
- **A zigzag of touching strokes can fall apart.** On the straight guide, draw 24 slanting strokes, each 20 wide and 30 tall, end to end and each from the top down. Pip's Ring is 48 loose strokes, and Giles's is scattered ticks. README.md's Limits say "Strokes that touch are joined", but its rules only join a short one that starts where another ended. Which is meant?
- **A rope pattern becomes one line.** Fifteen separate S-shaped strokes, each 50 wide and 20 tall and set every 30, are joined by lines that you never drew. README.md allows this, as long dashes with narrow gaps. Is it wanted for strokes that lie side by side?

### What else was tried, with nothing found

- About 500 generated rows of twelve on the ready-made shapes, with unsteady hoops, ticks, crosses, dashes and dots, at zeal 0, 25 and 40. None panicked, and the marks never multiplied as in bug 4. Each of about 4,300 numbered buttons picked its own outline.
- Waves round a closed guide, started at many places, overshot or drawn twice. A wave drawn backward or well past the guide's ends, a Greek key, scallops, a chain and a ladder.
- Curls and Zigzag on tight spirals, loops, a pentagram and scribbles, in rows of twelve. Each took under 2 seconds.
- A hundred traces by the slider, with four apprentices. Every source lay on the example's ink, and each saved file matched its sheet. Ctrl+Z worked after drawing, after Clear, and from the zeal slider and a switch.
