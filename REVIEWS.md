# Reviews

## 2027-01-09, of 416c5e1

Each case starts from a fresh page, and was seen in Chromium. Places are (x, y) on the sheet.

### Bugs, worst first

**1. A dash beside a lift of the pen keeps every ring from closing.**
- Input: press Draw your own, and draw a guide from (70, 220) to (570, 220). Draw a wave along it that swings 11 to each side and repeats every 45, in two strokes: x from 70 to 300, and from 320 to 570. All six frames are now one closed line. Add a dash from (300, 185) to (420, 185).
- Right: one closed wave in each frame, with whole dashes beside it, as when the wave is one stroke. SPEC.md says that closed strokes get decoration that closes. README.md bridges a lift of up to 36, and keeps a lone mark whole. The wave's end is nearer to the rest of the wave (23) than to the dash (28).
- Seen: the wave is joined to the dash by an upright line that isn't in the example, and its own gap stays open. No frame has a closed line: they have 2, 3, 4, 4, 7 and 7 open ones. Pip gives no warning. In generated rows it also happened round a closed guide, with a dash near where the wave's two ends meet.

**2. Heirs drop a lone mark from a ready-made example, with no verdict and no change of stroke.**
- Right: the dash is in every frame. README.md says that no heir gives up a lone mark, unless it's scolded or there's no room, and the ticket allows just those two reasons.
- Input: press Zigzag, draw a dash from (240, 150) to (320, 150), and press Frame and Hand it on. Seen: only Pip's frame has the dash. Odo outlines it as odd bit 3, says that all three "want to be bigger", and draws three blots and no dash. The Frame has room for eleven slips, and the dash would fit along any side.
- Input: press Zigzag, draw a dash from (350, 180) to (350, 280), and press Spiral and Hand it on. Seen: Hob, Ned and Giles have no dash. Hob has only three blots, and the Spiral has no corner.
- README.md admitted to one row of twelve in 2,000, or one in 60 where corners come into it. With a dash beside the line, one ready-made shape and zeal 25, it was lost in 146 of 487 rows of twelve with Zigzag, 50 of 517 with Curls, and none of 478 with Braid. That includes the case under "Copies of one blot", below.

**3. After Undo, Sign it goes to a stroke that's neither the newest nor the one that was tapped.**
- Input: draw ovals 80 wide and 120 tall round (70, 220) and then (570, 220). Press Heart, tap the left oval at (30, 220), press Undo, and press Sign it.
- Right: the left oval is signed, or at least the newest stroke. The ticket and README.md say that it's "the newest or the one I tapped".
- Seen: the Ring, which Undo brought back, is chosen and signed. The gold band does move to it, so this is minor.

### For the owner to decide

- **Copies of one blot can crowd out a lone mark.** Press Zigzag, and draw a dash from (420, 360) to (520, 360). Pip promises to keep both, but Ned's Ring has four blots and no dash, and Giles's has five. README.md puts blots first, but says that the Ring has room for seven slips. Should a fourth copy of a blot come before the only copy of a mark?
- **Save his sheet doesn't wait for a signer.** Draw an oval, press Frame, seat Giles and hand on six times, so that Hugh is seated. Sign it and seat Pip. Press Vine, and save half a second later. The file has a Vine oval in a Curls frame. The sheet looks like that too, undimmed, for about two seconds, and then changes. Should saving wait, or the stroke be dimmed?
- **A very short stroke can get no ink, and handing it on blanks the heirs.** Draw the guide of bug 1, and tap a blot at (300, 190) as its only ink. Press Clear, seat Ned, and draw from (200, 200) to (245, 200). It stays bare. Hand it on, and press Ring. Giles draws nothing, and says "Not a flaw in it!" Should he say that he has nothing to copy?
- **Praise on a corner never reaches an heir through the Ring.** Turn on Show odd bits, tap (80, 112) and praise it. Pip says that he's saving it for corners, and Odo's example has no praised bit. README.md allows this. Is it wanted, given that the Ring is where every row starts?
- **A gap of 50 in the wave leaves every ring open,** in three to eight pieces, and Pip's remark has no words for it. README.md allows this too.

### What else was tried, with nothing found

- About 1,000 random steps in Chromium, by mouse and on an emulated phone. Seating never changed a signed stroke, signing changed no frame and no other stroke, and every reload gave the same sheet and frames. Two tabs kept in step.
- About 20,000 generated rows with scrawls and verdicts, run through the rules without the page. None panicked, and every workshop could be read back. On strokes as long as the Ring, none lost all of its lone blots without a scolding. Strokes that go out and back along one line were fine too.
- About 2,000 scoldings. None changed an outline, or let ink be copied from inside one. In 2,000 praised rows of long marks, I didn't meet the loss of praise that README.md admits to.
- Sixteen long signed strokes with twelve apprentices opened in about 2 seconds. Two hundred blots on a guide 50 long took 23.
