# The Overeager Apprentice

This is a web page for people who like to draw ornament. You draw a plain line and decorate it, and an apprentice then decorates any other stroke in the same way, mistakes included. He can hand his work to another apprentice, who makes those mistakes a little larger. A row of frames shows one small mistake becoming the house style.

## Running it

The page is HTML and SVG, and it's written in Stet. Stet's pages are experimental, and this one has only been tried in Chromium. You need Node 22.15 or later.

    stet run --watch    # serves the page at http://127.0.0.1:8080
    stet prove --thorough && stet test --thorough --scripts    # checks it, in about ten minutes

## What's proved and what's only tested

An apprentice first reads the ink of his example, and then copies from what he has read. Stet proves these things about the copying, for every example and stroke:

- His decoration is made of unbroken stretches of his example, and he records where each one came from.
- Nothing reaches him from earlier in the row, except through the work of the apprentice just before him.
- A line that he reads as going from end to end comes out as one line, and on a closed stroke it closes.
- He copies nothing that he reads as lying where you scolded him.

It's only tested that he reads the ink rightly, that his bends match and his joins are smooth, that mistakes reach every frame and grow, and that the page shows what he drew. [The rules](#the-rules) say exactly how far each proof goes, and where each rule is known to fail.

## A first try

1. Open the page. If you've used it before, press *Start over*.
2. Press *Zigzag*, under the left-hand sheet. The example is now a zigzag with one small blot beside it.
3. Look at the right-hand sheet. Pip, the first apprentice, has drawn the zigzag round a ring, and he has copied the blot too.
4. Press the last of the six frames at the bottom, which is Giles's. He says “Those 5 odd bits must be the point. They want to be bigger.” The blot has become seven spirals, each over two and a half times as large.

## Words

Lengths are in the sheet's units. A sheet is 640 by 440, and an ordinary curl is about 20 wide.

- An *example* is a pencil line, called the *guide*, with ink over it. A *stroke* is a plain line for an apprentice to decorate. The Ring and the Frame are two of the ready-made strokes, or *shapes*.
- Pip learns from your example. Every later apprentice is an *heir*, and the one before him is his *teacher*. The one whose sheet is on show is *seated*.
- A *running line* is ink that goes from one end of the decoration to the other, like the curls, the Vine's stem or either strand of the Braid. Any line that goes three quarters of the way is one, and a line that goes out and back without a lift is two.
- A *blot* is what a tap drops, and only a tap makes one. Any other ink is a *separate mark*.
- A *slip* is a mistake, which the page calls an *odd bit*. It's a break in the example's rhythm, or a *lone* blot or mark, which is one that's no part of a pattern. *Zeal* is how much a slip grows at each handing on.
- An apprentice's *favorites* are the slips that he means to repeat, and a *turn* is a place on a stroke that he sets aside for one.
- A *verdict* is your praise or your scolding of a part of an example.
- The *ribbon* is an example's ink as he has read it, peeled off its guide and laid flat. A *step* is 4 units of a guide, a ribbon or a stroke, and a *stretch* is a run of steps that's copied in one piece.

## Using it

1. **Make an example** on the left. Pick a ready-made one, or press *Draw your own* and draw the guide and then the ink.
2. **Draw on the apprentice's sheet,** or pick a shape. End a stroke near its start to close it. A gold circle shows when it will.
3. **Hand it on.** The chosen stroke, which is the newest or the one you tapped, goes down the row of frames, and the next apprentice is seated. Pick any frame to seat its maker. Frames that are waiting to be redone are dimmed.
4. **Trace it.** Point at the decoration, or use the *Trace* slider, to light up the stretch of the example that it came from. *Color by source* shows them all at once.
5. **Judge it.** Switch on *Show odd bits*, pick one, and *Praise* it or *Scold* it. See [Verdicts](#verdicts).
6. **Sign it.** The chosen stroke stays the seated apprentice's, whoever is seated later. See [Signatures](#signatures).

Escape drops a half-drawn stroke, and Ctrl+Z undoes. Each verdict, signing or unsigning is one step of Undo. The whole workshop is kept in your browser, and *Save his sheet* downloads an SVG.

Until you've drawn on the apprentice's sheet, it invites you to, in words that cover no ink. They move from the middle to an edge if they have to, and aren't shown if the sheet is too full. That's only tested.

The page has these limits:

- There's room for 16 strokes and 12 apprentices, and a pencil stroke stops at a little more than once round the sheet. A stroke that's refused, as when the ink runs out, is dropped whole.
- A keyboard doesn't draw. It can use the ready-made examples and shapes, and hand on, sign, trace, judge an odd bit and undo. It can't drop a blot, pick ordinary ink to praise, or pick any stroke but the newest.
- On a phone, a tap that slides about 3 pixels isn't a tap. On the example it leaves a speck of ink in place of a blot, and on his sheet it's refused as too short a line.
- After Undo, the chosen stroke may be neither the newest nor the one you tapped. *Sign it* and *Hand it on* go to the one with the gold band.
- A sheet doesn't zoom out, so ink that runs off the edge is cut off there. The frames and the saved file have all of it.
- A crash may lose the last minute, and Undo doesn't outlast a reload.
- A full inkwell on a tiny guide takes several seconds to copy.

## The rules

Whatever a rule doesn't call proved is only tested. For every rule, that includes reading a picture onto the ribbon, where each point of a copy lands, what he says, what the page draws, and that nothing panics. It includes that a stroke gets any ink, since an empty picture would meet the proofs. Finding slips, choosing favorites and sharing out turns have proofs, but the code that links those jobs and places a slip has none, so it's only tested that a slip reaches a frame.

The tests' *generated rows* have a ready-made example or an unsteady curl or wave, on the shapes and on stars, ovals, figures of eight and wiggles of many sizes, at any zeal.

### Tracing

**Every stretch of decoration can be traced to a stretch of the example.** He bends lines until they meet at a join, so a stitch is too short to see. The only other ink that he adds is a [bridge](#lifts-and-gaps) where you lifted the pen.

- Limit: a very short stroke can get no ink, if the example is nearly bare. Hand it on, and the heirs draw nothing, and say that they see no flaw.
- Proved: the stretches cover a stroke from end to end, with no gap or overlap. Each is an unbroken run of the ribbon, and the source that's recorded for each step is the one that was used.
- Proved: a stretch has a piece of each line or mark in that part of the ribbon, and no other. Each point of a piece, but for its cut ends, is traced to the point that it copies.
- Proved: what's drawn and handed on is just those pieces, the stitches between them and the blots. Tracing a step gives the ink and the recorded sources of that step's own stretch.
- Only tested, on generated rows: pointing at any ink finds the stretch that drew it. In rows of six, the sources lie on the example's ink, and a copy has its source's shape. Once it's been moved, turned and enlarged to fit, 50 units of ink is typically out by less than 2.5. None is out by 8, or by 20 near a corner, where a line has to bend.

### Bends and joins

**Each stretch is chosen for a similar bend and a smooth join.** Corners come from corners, straights from straights and left bends from left bends. Where leaves, ticks or dots are a pattern, a join keeps their spacing as nearly as it can. Slips are placed first, and he'll put up with a worse bend to fit one in, but he'd sooner leave out part of one than tear it. A blot outweighs a rough join.

- Limit: about three in a thousand rows of twelve have a rougher join or a more bent curl than the tests allow, and so can a row with a stroke that's tiny or has needle-sharp corners.
- Limit, rarely: the Vine has a bare run of stem, or two leaves that overlap, late in a row of twelve or where a stroke crosses itself.
- Limit, rarely: dots or ticks that are out of step with the line beside them have one gap on a ring that's nearly twice as wide as the rest, or a third as wide.
- Only tested: on short ribbons, his search is compared with every possible choice. On long ones it keeps a shortlist, so its choice is good but may not be the best. On generated stars and frames, the bends are nearer to the best that he had than to chance.
- Only tested, on generated rows of six: a running line's two ends meet at every join. They started less than 16 apart, and within 5 on average. Away from corners, a join adds about 15 degrees or less to the line's own turning on average, and seldom more than 60. On the shapes, the Vine has no bare run of stem over 50 long and no leaf on another, further than 50 from a corner.

### Closing

**Closed strokes get decoration that closes too.** Separate marks stay separate, but for the limits under [Lifts and gaps](#lifts-and-gaps) and [Patterns](#patterns), so a dotted example makes a dotted ring.

- Limit, rarely: a line is misread where the guide folds back like a hairpin, so tightly that the ink covers both of its sides. Then the ring may not close.
- Limit: if long marks begin or end at every single step of your guide, those that do so at its first step are left out.
- Proved: each running line on the ribbon comes out as exactly one line, made of its piece of every stretch in turn. On a closed stroke, it ends where it began. So it can't come open, shed a loop or be sewn to anything else. That it has no jump is only tested.
- Proved: no join leaves a cut end loose, even the one where a ring begins. So on a closed stroke, a separate mark is either closed, or starts and ends where marks do on the ribbon.
- Only tested: which strokes count as closed, and that every apprentice reads an unbroken line as a running line, even on a tiny stroke, or if it doubles back or overshoots.

### Lifts and gaps

**Pip bridges a lift of your pen, and where it's a guess, the nearest stroke wins.** He bridges the narrowest gap between the end of one stroke and the start of the next, then the next narrowest, up to 36, and uses each end once. It doesn't matter in which order or direction they were drawn. That goes for strokes that each travel 48 or more along the guide. A shorter one is only joined on if it starts within 6 of where an earlier one ended. An heir bridges no gap.

**A guide that doesn't quite close is read as a ring, if a line of ink runs across its gap.** He carries it on round in a smooth curve, and leaves off any part that overshot its start. The pencil line stays as you drew it. The gap can be up to a third of the guide's length, and the line has to travel 80 or more, so a small mark in the gap doesn't count.

- Limit: a dash beside a lift stays a dash only if the rest of the line is nearer. Otherwise it's joined on, and the ring may not close.
- Limit: long strokes with narrow gaps become a line. So do a rope's strokes that lie side by side, which are joined by lines that you never drew.
- Limit: short strokes that touch aren't always joined, so a zigzag of strokes that are each drawn from the top down falls apart.
- Limit: a wide gap in a line is copied as a slip. A gap of 50 leaves every ring open, in several pieces, and Pip has no words for it. If a quarter of the line is gaps, it's read as separate marks.
- Proved: of the gaps that he finds, he bridges none at an end that's been used, and leaves one open only if an end of it went to a gap earlier in his list.
- Only tested: measuring the gaps, listing them from the narrowest, and closing the guide.

### Handing on

**Each apprentice learns only from the one immediately before.** Slips grow by the zeal, until they reach about 78 from the stroke, and the ordinary pattern doesn't grow.

- Limit: an heir can take his teacher's join for a slip and enlarge it, so even a perfect wave drifts down the row.
- Proved: his example is exactly the picture that his teacher drew. With it, he's told only how many running lines it has, where along the stroke each line hangs, and where its copies of praised bits and of each lone mark are. All of that comes from his teacher.
- Proved: his frame follows from that example, your verdicts on it, the zeal, his own stroke and whether he's the first, and from nothing else.
- Proved: taking him on changes nothing about those before him. Handing a stroke on leaves everyone before the giver with the stroke that he had.
- Only tested: what grows, and that the ready-made examples look as they always have on the shapes, by the length of their ink.

### Patterns

**Three or more blots are a pattern, if there's at least one for every 100 of the decorated part of the guide.** Then they're dots, and none is lone. The same goes for long marks. One of a pattern is only a slip if it breaks the rhythm.

**Handing on never multiplies a pattern.** A late frame may have less of it, since grown slips take up the room.

- Limit on "never multiplies": long dashes that make a pattern can drift to two or three times Pip's number. They may be cut shorter or run together, so their number can fall too.
- Limit: dots that are far apart may all be taken for slips. At 75 apart they're all outlined and all grow.
- Limit: one long dash beside a row of dots, hoops or ticks is taken for a running line, if there's no other and it's about 80 long or more. It becomes a solid ring, and the rest of the row, beyond its ends, is left out.
- Limit, rarely: if long marks are most of an example, heirs run them into one line late in a row, and lose a praised bit or a blot with them.
- Only tested: no frame in a row of twelve has more than twice as many lines as Pip's. That's tried with the Vine, dots, hoops, ticks and thorns, even on strokes that go over themselves. Dots beside a wave keep half their number in a row of six.

### Room

A stroke has room for one slip in every 120 of its length, which is seven on the Ring, as long as they fit end to end. **Where room is short, a praised bit comes first, then one blot, then one copy of each lone mark, and only then any more.** So a second lone mark comes before a second copy of anything. What doesn't fit is dropped whole. A praised bit also gets any spare turns.

Lone blots are rationed at one in every 120 too. But blots that share one slip stay together, however many they are, and an heir may then take them for dots.

Pip repeats slips about as often as your example has them, so a short stroke may get only some. But if the example has a lone blot or any separate mark, each of its slips gets a turn where there's room.

An apprentice first gives the turns even shares of the stroke. If that leaves out something that's *due* by the order above, he rations the stroke instead.

- Proved: a slip that's praised, or has a lone blot or mark, is a favorite unless you scold it.
- Proved, of even shares: a praised slip that's away from corners gets the first turn. At least one slip with a lone blot gets a turn, though not each, and beside a praised bit that takes room for two.
- Proved, of rations: he goes through what's due in order, and only leaves something out if no slip that has it would fit beside the turns for more pressing things. The turns fit the room that he's given.
- Proved: the turns have too few blots between them to be taken for dots, unless they're all in one slip. That doesn't count the extra blots that he puts on corners, or the spare turns that he adds after rationing.
- Only tested: that what's due is listed in the order above, that he measures the room and keeps to it, and that he rations when he has to.

### Blots

**A lone blot reaches every frame whose stroke is at least as long as the Ring,** unless you scold it. It's always a slip, however large the others are, and Pip counts it. It grows until its own far side is 78 from the stroke. He'll leave out long marks to get one in.

**A blot comes out whole.** So does a leaf, or any small stroke that ends near where it began, though that's only tested.

- Limit, rarely: a blot is lost if it hangs from the very step where a long mark begins or ends.
- Proved: each lone blot on the ribbon is put in a slip.
- Proved: a stretch has as many blots as hang in that part of the ribbon. Every blot on a stroke has as many points as a blot in its stretch of the ribbon, and the source that's recorded for it is a whole stroke of the example. It's drawn as a line of its own, with nothing joined to it.
- Only tested, with generated taps: that he knows a blot by its shape, that it stays in its slip as it grows, that the copy has the same shape, and that tracing lights it up.

### Lone marks

A lone mark is one that you draw beside a running line, for between about 48 and 300 of its length. **It's whole in every frame that has [room](#room) for it,** unless you scold it. It's always one slip, however large the others are, and no heir gives it up or cuts it, even if his teacher put it on a corner or a bend. Once a frame has left it out, no later one has it. It stops growing once it takes up about 200 of the stroke, with its margins.

On an heir's example, a lone mark that meets a praised copy or a verdict stays whole, in one odd bit. Its margins yield, and it only joins them if the mark itself runs into them.

These marks aren't lone. Each is a slip only if it breaks the rhythm enough, so an heir may drop it for something more striking:

- a shorter or a longer one, though a short one that grows to 48 away from corners is lone from then on, unless small marks are the pattern, as on the Vine
- one that touches your example's [corner](#corners)
- long marks that make a [pattern](#patterns)
- long marks that overlap or nearly touch, and are over 300 long together, not counting any that are in a praised copy
- the pieces of a second line that has wide gaps, until those are a quarter of it

This much is checked:

- Proved: each lone mark that's found is wholly inside one slip. No verdict or praised copy splits the mark, or stops it from being lone. The slip has its margins too, unless they meet a verdict or a praised copy on an heir's example.
- Only tested, with generated marks in rows of twelve: finding each mark, that no second slip has any of it, that it's copied whole, and that the heir is told of it.

### Corners

**What sits on the example's corner is saved for corners, and Pip says so.** That goes for a flourish, a mark or a bit that you praise there, unless it would leave a stroke with no ink at all. A blot there goes on the free corners, and elsewhere too if its turn comes where there's no corner. An heir who only inherits a praised bit puts it somewhere on any stroke.

- Limit: a mark that he's saving for corners may turn up elsewhere too, if it happens to suit. An heir may put scraps of a corner's bent mark on a Ring.
- Limit: praise on a corner doesn't get through a stroke that has none, such as the Ring, and then no later heir sees it.
- Only tested, on generated hoops and bent marks around a corner: his Ring has all that he promised to keep, and he speaks of corners if it has no mark.

### The ends of your line

**Pip leaves out what's beyond the ends of your running line, and says so.** That's a mark that crosses an end or lies beyond it, or a blot that's more than about 20 past it. He doesn't count it as an odd bit. He takes it in once you've inked on past it, or if a mark is past the end of the pencil line too, he asks you to draw it further in.

A mark that's about level with the end is moved in by up to 8 and kept, and for a hoop or a leaf that goes by its middle. It's then lone however small it is, unless small marks are the pattern. Running lines may end raggedly, and he just uses the part where they're all there.

- Proved: when he tidies the marks at the ends of the ribbon on an open guide, he notes that he's left one out if he has, and only then. An heir leaves out none there.
- Only tested, with generated marks: what he drops, that a mark which he doesn't apologize for is on his Ring, and that his advice works.

### Verdicts

While *Show odd bits* is on, each odd bit on the seated apprentice's example is outlined and numbered along the guide, and the example takes no ink. Bits that share a stretch of guide share one outline and one verdict. Tap an outline, or press its number under the sheet, and then *Praise*, *Scold* or *Take back*. An unjudged outline is dashed, a praised one is solid and has a star, and a scolded one is dotted and has a cross. His remark says what he's favoring and what he's leaving out.

**A praised bit reaches every later frame,** unless it's saved for [corners](#corners). He copies it whole, and marks his copies as praised, so every heir who's shown one keeps it and enlarges it by the zeal. You can also tap ordinary ink, and praise about 40 of the guide there. That stops short of any odd bit beside it, and is an odd bit itself for as long as it's praised. Each apprentice takes one praise from you. It replaces the last, and any that he inherited, which comes back if you take yours back.

- Limit: if lone marks chain praised copies into an odd bit that's over 700 long, only the first of those copies counts as praised, so that it still fits the Ring beside a blot.
- Limit, rarely: if there's almost nothing else to copy, he uses part of a praised bit to fill a gap, beside the whole copies.
- Proved: a run of steps that's judged, or is a praised copy that counts, is all in one slip. The slip keeps that verdict or a weightier one, and a scolding outweighs praise.
- Only tested, on generated rows of eight: which steps a verdict covers, and that the bit is copied whole, marked and enlarged.

**No apprentice draws ink from a stretch that you scolded,** nor any ordinary ink that's inside its outline. It keeps its outline and its number, and its other copies are left alone. A scolding is refused unless it leaves him 40 of the guide in one piece, with some ink on it that he may copy. Ink is never refused for a verdict's sake. If new ink leaves him less than that, he says so, and does what he can, which may be nothing.

- Limit, rarely: a long mark that isn't lone, or a wide gap in a line, has an outline at each end. If you scold every place where such marks begin, or end, he can't draw any of them whole. He may then run them into one line, or lose a praised bit or a blot that has one of their other ends, and he doesn't say so.
- Proved: on any stroke, no step of his work is copied from a step of the ribbon that came from a scolded stretch of his example's guide. It isn't proved which steps a scolding covers if it runs across the start of a closed guide. All that's proved about tracing and closing holds with any verdicts.
- Only tested, on generated rows: nothing traces into a scolded outline unless another outline has it too, and scolding changes no outline. Refusals are tried on a few examples.

**A verdict belongs to its stretch of guide, and redoes that apprentice's frame and those after it.** Those on your example stay when you add ink, and cover what's added there. One grows to take in a mark or an odd bit that overlaps it, and if that joins a praise to a scolding, it's all scolded. A blot or a leaf is in or out whole, by its middle. *Wipe the ink*, a ready-made example, *Draw your own* and *Start over* clear them all. An heir's are cleared, with a notice, when you change your example, the zeal, or an earlier apprentice's verdicts or handed stroke. Undo brings them back.

- Proved: only a scolding can be refused, and then nothing changes. A new praise is its apprentice's only one. A new verdict removes none of his scoldings on other stretches.
- Proved: an heir's verdicts are cleared when your example or the zeal changes, or when an earlier apprentice's stroke or verdicts are found to differ, and the clearing removes no others. The row is redone only from the first apprentice who's found to be out of date.
- Only tested: finding those differences, and that the page clears the verdicts after each change.

### Signatures

*Sign it* gives the chosen stroke to the seated apprentice. While that stroke is chosen, the button reads "Signed by Giles", or whoever it was, and pressing it takes the signature off. It's disabled when there's no stroke or no example. New strokes are unsigned, and so is a shape that replaces a signed one, even the same shape. A signature goes when its stroke does, and stays while there's no example.

**Seating another apprentice never changes a signed stroke's ink.** It looks just as it would with its signer seated, so it follows your example, the zeal and your verdicts. It's in the saved sheet as you see it, with no name. **Signing or unsigning changes no other stroke, no frame and no verdict.**

It's the signer who hands a signed stroke on, whoever is seated. It hangs in his frame as it stands, and the apprentice after him is seated.

A signed stroke is traced to its signer's example. If he isn't seated, that's laid over the left-hand sheet for as long as you trace. A tap on it puts it away, and so does seating another apprentice, changing the example or using *Show odd bits*.

**Only strokes that were learned from the example on show are colored by source.** So a signed stroke has colors while its signer is seated, or while you trace it, and then the other apprentices' strokes have none. A line under the sheets names whoever is left out, and says how to see his colors.

- Limit: just after a change, a signed stroke keeps its old ink, undimmed, until the row gets to its signer. That can take a few seconds, and *Save his sheet* doesn't wait.
- Proved: a signed stroke is assigned to its signer, whoever is seated, and any other stroke to the seated apprentice.
- Proved: signing sets that one stroke's signer, and changes nothing else in the workshop. Clear leaves no signature, and a new shape has none.
- Only tested: that the page follows those assignments, that the other strokes keep their signers when a shape is replaced, the colors, and that an older workshop opens.

## The code

The rules are in site/src/rules, which has no vars or views. The page's state is in site/src, and its views are in site/src/views.

| Job | Files in site/src/rules |
|-|-|
| Hold what you've drawn and decided, and what's ready-made | workshop, sheet, samples, shapes |
| Measure lines, and survey a stroke in even steps, noting how it bends at each | point, line, track, span, passage |
| Read your example, or a teacher's picture | drawing, masters_ink, teachers_ink |
| Peel the ink off its guide, as a ribbon, for either of those | peeling, gap, course, mend, extent, fringe, blot, ribbon |
| Find the slips, and enlarge them if they were handed down | texture, pattern, lone, slips, enlarge |
| Outline the slips, lay your verdicts over them, and set aside what's scolded | reading, verdict, outline |
| Keep what he's learned, and say what he thinks of it | lesson, remarks |
| Give the slips their turns and their places on a stroke | wishes, dues, shares, rations, corners, layout |
| Fill in the rest with the stretches that bend most alike and join most smoothly | misfits, joins, spacing, choice, search, tally, plan |
| Cut those out, lay them on the stroke and sew them together | patch, seams, weld, work |
| Mark the copies of praised bits and lone marks, and hand the picture on | praise, heirloom, row |
| Follow a piece of decoration back to its source | trace |

The ribbon is only the part of the guide where the running lines are. A closed guide is cut open at its widest gap, or away from its slips. In the code, a line's *course* is where along the stroke it hangs, and a lone mark that's pointed out to an heir is an *heirloom*. dues.stet has the order of the dues, wishes.stet says when each pass runs, and teachers_ink.stet says why an heir reads by eye although he's told each course.

A rule's tests are named after its file, so lone marks are in lone.tests, room is in dues.tests and the ends of a line are in fringe.tests. Those in site/src/rules try the rules, and those in site/src try the page. Three subjects have no one file, and are in closing.tests, looks.tests and signatures.tests. Shared helpers are in fixtures.tests, measures.tests and hands.tests.

The page uses Stet's starter look, icons, toasts, tooltips, shortcuts and extra/undo. It leaves extra/zoomable, since dragging a sheet has to draw on it. It leaves tabs, since the frames are pictures to compare that wrap onto several lines; menus, since three verdict buttons fit under the sheet and a popup would cover the ink; and dialog, since everything can be undone and nothing needs confirming.
