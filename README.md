# The Overeager Apprentice

Show an apprentice one plain line and your decorated version, and he decorates every later stroke that way, slips included. Hand his work to another apprentice, and another, and watch one small slip become the house style.

It's a web page of HTML and SVG, written in Stet. Stet's pages are experimental, and this one has only been tried in Chromium.

    stet run --watch    # serves it at http://127.0.0.1:8080 (needs Node 22.15 or later)
    stet prove --thorough && stet test --thorough --scripts

## Using it

1. **Make an example** on the left. Pick a ready-made one, or press *Draw your own*: the first stroke is the pencil guide, and the rest are ink. A tap drops a blot.
2. **Draw on the apprentice's sheet,** or pick a shape. End a stroke near its start to close it. A gold circle shows when it will.
3. **Hand it on.** The chosen stroke, which is the newest or the one you tapped, goes down the row of frames, and the next apprentice takes the desk. Pick any frame to seat its maker. *Zeal* is how much a slip grows at each handing on.
4. **Trace it.** Point at the decoration, or use the *Trace* slider, to light up the stretch of the example that it came from. *Color by source* shows them all at once, on the strokes that were learned from the example on show.
5. **Judge it.** Switch on *Show odd bits*, pick one, and *Praise* it or *Scold* it. See [Verdicts](#verdicts).
6. **Sign it.** The chosen stroke stays the seated apprentice's, whoever takes the desk. See [Signatures](#signatures).

Escape drops a half-drawn stroke, and Ctrl+Z undoes. The workshop is kept in your browser, and *Save his sheet* downloads an SVG.

Until you've drawn on the apprentice's sheet, it invites you to, in words that keep clear of the ink. They move from the middle to an edge if they have to, and aren't shown if the sheet is too full.

## Verdicts

While *Show odd bits* is on, each odd bit on the seated apprentice's example is outlined and numbered along the guide, and the example takes no ink. Bits that share a stretch of guide share one outline and one verdict. Tap an outline, or press its number under the sheet, and then *Praise*, *Scold* or *Take back*. An unjudged outline is dashed, a praised one is solid and has a star, and a scolded one is dotted and has a cross. His remark says what he's favoring and what he's leaving out.

**Praise.** He copies a praised bit whole, and marks his copies as praised, so every heir who's shown one keeps it and enlarges it by the zeal.

- You can also tap ordinary ink, and praise about 40 of the guide there. That stops short of any odd bit beside it, and is an odd bit itself for as long as it's praised.
- It gets the first turn, and any spare ones. An heir's further copies of it wait until a blot and each lone mark have had a turn.
- One that you praise on a corner is saved for corners, and he says so. An heir who only inherits it puts it somewhere on any stroke.
- On an heir's example, a lone mark that meets a praised copy or a verdict stays whole, in one odd bit. Its margins yield, and it only joins them if the mark itself runs into them. It may still lose its turn to scolding, or for [lack of room](#room).
- If lone marks chain praised copies into an odd bit that's over 700 long, only the first of those copies counts as praised, so that it still fits the Ring beside a blot.
- Each apprentice takes one praise from you. It replaces the last, and any that he inherited, which comes back if you take yours back.

**Scolding.** He copies nothing from a scolded stretch, and no ordinary ink that's inside its outline. It keeps its outline and its number, and its other copies are left alone.

- **A scolding has to leave him 40 of the guide in one piece, with some ink on it that he may copy.** Otherwise it's refused.
- Ink is never refused for a verdict's sake. If new ink leaves him less than that, he says so, and does what he can, which may be nothing.

**How long they last.** A verdict belongs to its stretch of guide, and redoes that apprentice's frame and those after it. Each is one step of Undo, and they outlast a reload.

- Those on your example stay when you add ink, and cover what's added there. One grows to take in a mark or an odd bit that overlaps it, and if that joins a praise to a scolding, it's all scolded. A blot or a leaf is in or out whole, by its middle.
- *Wipe the ink*, a ready-made example, *Draw your own* and *Start over* clear them all.
- An heir's are cleared, with a notice, when you change your example, the zeal, or an earlier apprentice's verdicts or handed stroke. Undo brings them back.

## Signatures

*Sign it* gives the chosen stroke to the seated apprentice. While that stroke is chosen, the button reads "Signed by Giles", or whoever it was, and pressing it takes the signature off. It's disabled when there's no stroke or no example.

- Once the row has caught up, a signed stroke looks just as it would with its signer seated, so it follows your example, the zeal and your verdicts. Seating another apprentice never changes its ink. It's in the saved sheet as you see it, with no name.
- Signing or unsigning changes no other stroke, no frame and no verdict. Each is one step of Undo, and signatures outlast a reload.
- New strokes are unsigned, and so is a ready-made shape that replaces a signed one, even the same shape. A signature goes when its stroke does, and stays while there's no example.
- **It's the signer who hands a signed stroke on,** whoever is seated. It hangs in his frame as it stands, and the apprentice after him takes the desk.
- **A signed stroke is traced to its signer's example.** If he isn't seated, that's laid over the left-hand sheet for as long as you trace. A tap on it puts it away, and so does seating another apprentice, changing the example or using *Show odd bits*.
- **Only strokes that were learned from the example on show are colored by source.** So a signed stroke has colors while its signer is seated, or while you trace it, and then the other apprentices' strokes have none. A line under the sheets names whoever is left out, and says how to see his colors.

## Limits

There's room for 16 strokes and 12 apprentices. A pencil stroke stops at a little more than once round the sheet, and a slip stops growing when it reaches about a sixth of the sheet's height.

- **A keyboard doesn't draw.** It can use the ready-made examples and shapes, and hand on, sign, trace, judge an odd bit and undo. It can't drop a blot, pick ordinary ink to praise, or pick any stroke but the newest.
- **On a phone, a tap that slides about 3 pixels isn't a tap.** On the example it leaves a speck of ink in place of a blot, and on his sheet it's refused as too short a line.
- **After Undo, the chosen stroke may be neither the newest nor the one you tapped.** *Sign it* and *Hand it on* go to the one with the gold band.
- ***Save his sheet* doesn't wait for a signer.** Just after a change, a signed stroke keeps its old ink, undimmed, until the row gets to him. That can take a few seconds, and the file has it as it is then.
- **Long strokes with narrow gaps become a line,** by [the rule for lifts](#lifts-and-gaps). So do a rope's strokes that lie side by side, which are joined by lines that you never drew.
- **Short strokes that touch aren't always joined.** One has to start where an earlier one ended, so a zigzag of strokes that are each drawn from the top down falls apart.
- **A wide gap in a line is copied as a slip.** A gap of 50 leaves every ring open, in several pieces, and Pip has no words for it.
- **One long dash beside a row of dots, hoops or ticks is taken for a running line,** if there's no other and it's about 80 long or more. It becomes a solid ring, and the rest of the row, beyond its ends, is left out.
- **Dots that are far apart may all be taken for slips.** At 75 apart they're all outlined and all grow, even though they count as a pattern.
- **A very short stroke can get no ink,** if the example is nearly bare. Hand it on, and the heirs draw nothing, and say that they see no flaw.
- **Praise on a corner doesn't get through the Ring.** It's saved for corners, so a stroke with none leaves it out, and no later heir sees it.
- **An heir may enlarge his teacher's joins.** He can take one for a slip, so even a perfect wave drifts down the row.
- **A sheet doesn't zoom out.** Ink that runs off the edge is cut off there. The frames and the saved file have all of it.
- **A crash may lose the last minute,** and Undo doesn't outlast a reload. A stroke that's refused, as when the ink runs out, is dropped whole.

These are rare:

- A long row can have a rough join or a bent curl.
- A line can be misread on a guide that folds back like a hairpin.
- A blot can be lost if it's just where a long mark begins or ends.
- A full inkwell on a tiny guide takes several seconds to copy.
- The Vine can still have a bare run of stem, or two leaves that overlap, late in a row of twelve or where a stroke crosses itself.
- A long mark that isn't lone, or a wide gap in a line, may have an outline at each end. If you scold every place where such marks begin, or end, he can't draw any of them whole. He may then run them into one line, or lose a praised bit or a blot that has one of their other ends, and he doesn't say so.
- If long marks are most of an example, heirs may run them into one line late in a row, and lose a praised bit or a blot with them. That's seldom, even among such examples.
- If there's almost nothing to copy but a praised bit, he may use part of it to fill a gap, beside the whole copies.
- Dots or ticks that are out of step with the line beside them can have one gap on a ring that's nearly twice as wide as the rest, or a third as wide.

### Lifts and gaps

**Where it's a guess which stroke carries on a line, the nearest wins.** He bridges the narrowest gap between the end of one stroke and the start of the next, then the next narrowest, up to 36, and uses each end once. It doesn't matter in which order or direction they were drawn. So a dash beside a lift stays a dash, unless it's nearer than the rest of the line is. That goes for strokes that each travel 48 or more along the guide. A shorter one is only joined on if it starts within 6 of where an earlier one ended.

**A guide that doesn't quite close is read as a ring, if a line of ink runs across its gap.** He carries it on round in a smooth curve, and leaves off any part that overshot its start. The pencil line stays as you drew it. The gap can be up to a third of the guide's length, and the line has to travel 80 or more, so a small mark in the gap doesn't count.

### Room

A stroke has room for one slip in every 120 of its length, which is seven on the Ring, as long as they fit end to end. Where room is short, **a praised bit comes first, then one blot, then one copy of each lone mark,** and only then any more of these. So a second lone mark comes before a second copy of anything. What doesn't fit is dropped whole. Lone blots are rationed at one in every 120 too. But blots that share one slip stay together, however many they are, and an heir may then take them for dots.

Pip repeats slips about as often as your example has them, so a short stroke may get only some. But if the example has a lone blot or any separate mark, each of its slips gets a turn where there's room.

### Blots

A lone blot is always a slip, however large the other slips are. Pip counts it and copies it, unless you scold it. On a stroke at least as long as the Ring, every frame then has at least one, and it grows by the zeal until its far side is 78 from the stroke. (The sheet is 640 by 440.) There are three limits:

- **Dots are a pattern.** If there are three or more blots, and at least one for every 100 of the decorated part of the guide, they're a pattern, and none is lone. One is then only a slip if it breaks the rhythm, as widely spaced dots all do. Otherwise they're all lone.
- **What sits on the example's corner may go only on corners.** A flourish there does, unless that would leave a stroke with no ink at all, and Pip says that he's saving it for corners. An heir may still put scraps of a corner's bent mark on a Ring. A blot there goes on the free corners, and elsewhere too if its turn comes where there's no corner.
- **A blot beyond the ends of your running line is left out,** if it's more than about 20 past them. Pip says so, and takes it in once you've inked on past it. Any line that goes three quarters of the way counts as a running line.

Only a tap makes a blot.

### Drawn marks

A *lone mark* is one that you draw beside a running line, for between about 48 and 300 of its length. It's always one slip, however large the others are, and no heir gives it up or cuts it, even if his teacher put it on a corner or a bend. So it's whole in every frame that has [room](#room) for it, unless it's scolded. Once a frame has left it out, no later one has it. It stops growing once it takes up about 200 of the stroke, with its margins. These marks aren't lone, and each is a slip only if it breaks the rhythm enough, so an heir may drop it for something more striking:

- a shorter or a longer one, though a short one that grows to 48 away from corners is lone from then on, unless small marks are the pattern, as on the Vine
- one that touches your example's corner, which is saved for corners
- long marks that make a pattern, by the same rule as dots
- long marks that overlap or nearly touch, and are over 300 long together, not counting any that are in a praised copy
- the pieces of a second line that has wide gaps, until those are a quarter of it

**A mark that crosses an end of your running line, or lies beyond it, is left out.** Pip says so, and doesn't count it as an odd bit. He takes it in once you've inked on past it, or if it's past the end of the pencil line too, he asks you to draw it further in. But a mark that's about level with the end is moved in by up to 8 and kept, and for a hoop or a leaf that goes by its middle. It's then lone however small it is, unless small marks are the pattern. Running lines may end raggedly, and he just uses the part where they're all there.

## How he does it

The rules are in site/src/rules, which has no vars or views.

| Step | Files |
|-|-|
| Survey a stroke in even steps, noting how it bends at each | track |
| Peel the example's ink off its guide, as a flat ribbon | study, gap, course, mend, extent, fringe, blot, ribbon |
| Find the lone blots and marks and where the ribbon's rhythm breaks, and enlarge those slips if it was handed down | texture, lone, slips, enlarge |
| Outline the slips, lay your verdicts over them, and set aside what's scolded | reading, passage, verdict, outline |
| Spread the slips along the new stroke, and fill in the rest with the stretches that bend most alike and join most smoothly | wishes, dues, spacing, lesson, search, tally, plan |
| Cut those out, lay them on the stroke and sew them together | patch, seams, weld, work |
| Mark the copies of praised bits and lone marks, and hand the finished picture to the next apprentice | praise, heirloom, row |

A *running line* goes from one end of the ribbon to the other, like the curls, the vine's stem or either strand of the braid. Any other ink but a blot is a *separate mark*. A line that goes out and back without a lift is two running lines. The ribbon is only the part of the guide where the running lines are, so other ink beyond their ends is left out. A closed guide is cut open at its widest gap, or away from its slips.

A picture doesn't show which pass of a stroke a leaf belongs to, so each line comes with its *course*: where along the stroke the teacher hung it. An heir reads by eye, and goes by the course wherever his eye would misplace the ink. In the code, a lone mark that's pointed out to the heir is an *heirloom*, and what has to get a turn is *due*.

## The rules it keeps

Each rule is proved only in part. [Limits](#limits) has the cases where one is known to fail. These are only tested, for all of them:

- Reading a picture onto the ribbon, and where each point of a copy lands.
- That a stroke gets any ink, since an empty picture would meet the proofs.
- That a slip gets all the way into a frame. Finding the slips, choosing favorites and sharing out turns have proofs of their own, but the code that links those jobs, and that places a slip, has none.
- What the page draws, which page tests read back from the SVG, and that nothing panics.

A *step* is 4 units of a guide or a stroke, and a *stretch* is a run of steps that's copied in one piece. A *slip* is what the page calls an odd bit. An apprentice's *favorites* are the slips that he means to repeat, and a *turn* is a place on the stroke that he sets aside for one.

The *generated rows* below have a ready-made example or an unsteady curl or wave, on the ready-made shapes and on stars, ovals, figures of eight and wiggles of many sizes, at any zeal. Lengths are in the sheet's units, where an ordinary curl is about 20 wide.

**Every stretch of decoration can be traced to a stretch of the example.**
- Proved: the stretches cover a stroke from end to end, with no gap or overlap. Each is an unbroken run of the ribbon, and the source that's recorded for each step is the one that was used.
- Proved: a stretch has a piece of each line or mark in that part of the ribbon, and no other. Each point of a piece, but for its cut ends, is traced to the point that it copies.
- Proved: what's drawn and handed on is just those pieces, the stitches between them and the blots. Tracing a step gives the ink and the recorded sources of that step's own stretch.
- Only tested, on generated rows: that pointing at any ink finds the stretch that drew it.
- Only tested, on generated rows of six: that the sources lie on the example's ink, and that a copy has its source's shape. Once it's been moved, turned and enlarged to fit, 50 units of ink is typically out by less than 2.5. None is out by 8, or by 20 near a corner, where a line has to bend.
- He bends lines until they meet at a join, so a stitch is too short to see. The only other ink he adds is a [bridge](#lifts-and-gaps) where you lifted the pen.
- Proved: of the gaps that he finds, he bridges none at an end that's been used, and leaves one open only if an end of it went to a gap earlier in his list. Measuring the gaps and listing them from the narrowest are only tested, with generated dashes beside a lift.
- Only tested, with each mix of signers, seats and traces: that a stroke is colored just when its example is on show.

**Each stretch is chosen for a similar bend and a smooth join.**
- Only tested. Corners come from corners, straights from straights and left bends from left bends. On generated stars and frames, the bends are nearer to the best that he had than to chance.
- On generated rows of six, a running line's two ends meet at every join. They started less than 16 apart, and within 5 on average. Away from corners, a join adds about 15 degrees or less to the line's own turning on average, and seldom more than 60.
- Where leaves, ticks or dots are a pattern, a join keeps their spacing as nearly as it can. In rows of six on the ready-made shapes, the Vine has no bare run of stem over 50 long and no leaf on another, further than 50 from a corner.
- On short ribbons the search is compared with every possible choice. On long ones it keeps a shortlist, so its choice is good but may not be the best.
- Slips are placed first, and he'll put up with a worse bend to fit one in, but he'd sooner leave out part of one than tear it. A blot outweighs a rough join.
- The measures of shape and of joins aren't kept to in every longer row. About three in a thousand rows of twelve have a rougher join or a bent curl, and so can a row with a stroke that's tiny or has needle-sharp corners.

**Each apprentice learns only from the one immediately before.**
- Proved: his example is exactly the picture that the one before him drew. With it, he's told only how many running lines it has, where along the stroke each line hangs, and where its copies of praised bits and of each lone mark are. All of that comes from his teacher's work.
- Proved: his frame follows from that example, your verdicts on it, the zeal, his own stroke and whether he's the first, and from nothing else.
- Proved: taking him on changes nothing about those before him. Handing a stroke on leaves everyone before the giver with the stroke that he had.
- Only tested: that slips grow by the zeal while the ordinary pattern doesn't, unless he [takes it for slips](#limits), and that the page seats and shows the right apprentice. While the row is being redone, the frames that are waiting are dimmed.

**Handing on never multiplies the ordinary pattern.**
- Only tested: no frame in a row of twelve has more than twice as many lines as Pip's. That's tried with the Vine and with generated dots, hoops, ticks and thorns, on the generated strokes and on ones that go back and forth, round and round or all over themselves.
- A late frame may have fewer, since grown slips take up the room. Dots beside a wave are tested to keep half their number in a row of six. Long dashes that make a pattern may be cut shorter or run together, so their number can drift either way, and up to two or three times Pip's. That's a limit on "never multiplies".
- Only tested, by the length of their ink: the ready-made examples look as they always have on the ready-made shapes.

**Closed strokes get decoration that closes too.**
- Proved: each running line on the ribbon comes out as exactly one line, made of its piece of every stretch in turn. On a closed stroke, it ends where it began. So it can't come open, shed a loop or be sewn to anything else. That it gets there without a jump is only tested, with the joins above.
- Proved: no join leaves a cut end loose, even the one where a ring begins. So on a closed stroke, a separate mark is either closed, or starts and ends where marks do on the ribbon.
- Only tested: which strokes count as closed, and that an unbroken line in the example is read as a running line, by the heirs too. That's tried on generated rows of twelve that change stroke on the way, on tiny rings and dashes, on lines that double back, overshoot or were drawn in many strokes, on closed guides that are only partly inked, and on waves that start and stop anywhere round a guide that doesn't quite close. A line can still be misread where the guide folds back so tightly that the ink covers both of its sides, or where a long mark is nearer to a lift of the pen than the rest of the line is. Then the ring may not close.
- An heir is told which lines of the picture run right through, since on a tiny ring a line can look just like a leaf. He bridges no gap in it.
- Separate marks stay separate, but for the [limits](#limits) above, so a dotted example makes a dotted ring, and a wide gap in your line is copied like any other slip. If a quarter of the line is gaps, it's read as separate marks. If long marks begin or end at every single step of your guide, those that do so at its first step are left out.

**A lone blot reaches every frame whose stroke is at least as long as the Ring.**
- Proved: each lone blot on the ribbon is put in a slip, which is a favorite unless you scold it. When he shares out the turns evenly, at least one such slip gets one, though not each. Beside a praised bit, that takes room for two turns.
- Proved: the turns have too few blots between them to be taken for dots, unless they're all in one slip. That doesn't count the extra blots that he puts on corners, or the spare turns that he adds after rationing.
- Only tested: that a tap gets onto the ribbon, that enlarging keeps it in its slip, that the slip finds a place and the search puts the blot there, that he keeps to his allowance, that it grows by the zeal, and what Pip says. That's tried on the ready-made shapes, and on generated stars and figures of eight, and beside generated long marks. He'll leave out long marks to get a blot in. He can still lose one that hangs from the very step where a long mark begins or ends.

**An unscolded lone mark reaches every frame that has room for it, whole.**
- Proved: each lone mark that's found is wholly inside one slip, which is a favorite unless you scold it. No verdict or praised copy splits the mark, or stops it from being lone. The slip has its margins too, unless they meet a verdict or a praised copy on an heir's example.
- Proved: when even shares leave something out and he rations the turns, he goes through what's due in order, and only leaves something out if no slip that has it would fit beside the turns for more pressing things. The turns fit the room that he's given.
- Only tested: finding the marks and the steps that each hangs from, that no second slip has any of one, listing what's due as praise, a blot and then the marks, measuring the room, that he rations when he has to, that the search copies each mark whole, and that the heir is told of it. That's tried by tracing generated marks down rows of twelve, beside blots, praise and a second mark, on strokes of every kind, and beside generated verdicts.

**When Pip leaves out a mark at the end of your line, or saves a slip for corners, he says so.**
- Proved: when he tidies the ends of the ribbon on an open guide, he notes that he's left something out if he has, and only then. An heir leaves out nothing there.
- Only tested: which marks it drops, what he says, that a mark which he doesn't apologize for is on his Ring, and that his advice works. That's tried on generated hoops, ticks and dashes at both ends of a wave.
- Only tested, on generated hoops and bent marks around a corner: that his Ring has all that he promised to keep, and that he speaks of corners if it has no mark. A mark that he's saving for corners may turn up elsewhere too, if it happens to suit.

**A blot comes out whole.**
- Proved: a stretch has as many blots as hang in that part of the ribbon. Every blot on a stroke has as many points as a blot in its stretch of the ribbon, and the source that's recorded for it is a whole stroke of the example. It's drawn as a line of its own, with nothing joined to it.
- Only tested: knowing a blot by its shape, that the copy has the same shape, and that tracing lights up the blot. That's tried with generated taps on every ready-made example and shape.
- A leaf, or any small stroke that ends near where it began, is carried in one piece too. That's only tested.

**No apprentice draws ink from a stretch that you scolded.**
- Proved: on any stroke, no step of his work is copied from a step of the ribbon that came from a scolded stretch of his example's guide. All that's proved above about tracing and closing holds with any verdicts.
- Only tested, on generated rows: that he reads the ink onto the right steps, so that nothing traces into a scolded outline unless another outline has it too, and that scolding changes no outline. Which scoldings are refused is tried on a few examples. It isn't proved which steps a scolding covers if it runs across the start of a closed guide.

**A praised bit reaches every later frame, and so does a lone blot.**
- Proved: a run of steps that's judged, or is a praised copy, is all in one slip. The slip keeps that verdict or a weightier one, and a scolding outweighs praise. This leaves out the later copies in a chain that's over 700 long.
- Proved: a praised slip is always a favorite. When he shares out the turns evenly, one that's away from corners gets the first, and a lone blot gets another if there's room for two.
- A bit that you praise on a corner may be left off a stroke that has none, such as the Ring, and then no heir sees it.
- Only tested: which steps a verdict covers, that the slip finds a place and the search copies it whole, that the copies are marked and the heir reads the marks, and that it grows by the zeal. That's tried on generated rows of eight on the ready-made shapes, with blots, hoops and long marks.

**A verdict lasts as long as it should.**
- Proved: only a scolding can be refused, and then nothing changes. A new praise is its apprentice's only one. A new verdict removes none of his scoldings on other stretches.
- Proved: an heir's verdicts are cleared when your example or the zeal changes, or when an earlier apprentice's stroke or verdicts are found to differ, and the clearing removes no others. The row is redone only from the first apprentice who's found to be out of date.
- Only tested: finding those differences, that the page clears after each change and tells you, the four buttons that clear them all, Undo, reloading, and all that the outlines show.

**Seating another apprentice never changes a signed stroke's ink.**
- Proved: a signed stroke is assigned to its signer, whoever is seated, and any other stroke to the seated apprentice.
- Only tested: that the page has that apprentice decorate it, and traces, hands on and saves that work.

**Signing or unsigning changes no other stroke, no frame and no verdict.**
- Proved: it sets that one stroke's signer, and changes nothing else in the workshop. Clear leaves no signature, and a new ready-made shape has none.
- Only tested: that the page then shows the same frames and verdicts, which stroke the button signs, that the other strokes keep their signers when a shape is replaced, Undo, reloading, and opening an older workshop.

**The words on a sheet cover no ink.**
- Only tested, in Chromium, on every ready-made shape, with ink near the stroke and far from it.

## Stet's parts

The page uses the starter's look, icons, toasts, tooltips, shortcuts and extra/undo. It leaves extra/zoomable, since dragging a sheet has to draw on it. It leaves tabs, since the frames are pictures to compare that wrap onto several lines; menus, since three verdict buttons fit under the sheet and a popup would cover the ink; and dialog, since everything can be undone and nothing needs confirming.
