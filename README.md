# Which Way, How Fast

This is a drill in reading gear trains, for graduates who are joining a tractor factory. It draws a
gearbox, and asks which way the output turns and how fast. If you miss, it finds the step that misled
you, explains it, and gives you practice at it. It starts with idlers, and goes on to shared shafts,
internal rings, planetary sets and gear changes.

It's a web page with no server, written in Stet. Stet's pages are experimental, and this one has been
tried only in Chromium.

## A first gearbox

Start the page from this folder, and open http://127.0.0.1:8080. That needs Node 22.15 or later.

    stet run --watch

On a first visit, everyone gets the same row of four gears, and is asked how the output D turns.

    Shaft    A     B     C     D
    Teeth    16    30    32    45        A turns clockwise at 900 rpm.

Each of the three meshes reverses the direction, so D turns anticlockwise. B and C are idlers, whose
teeth cancel, so D's speed is 900 × 16/45, or 320 rpm. If you choose **Anticlockwise**, type `320` or
`900 * 16/45`, and press **Check**, the page says "Right on both counts" and runs the gearbox.

To see what a miss leads to, give these answers instead. If you've already answered, a private window
starts afresh.

| The page asks | You answer | It marks that |
|-|-|-|
| How does the output D turn? | Anticlockwise, `360` | Direction right, Ratio wrong |
| Try halfway. How does B turn? | Anticlockwise, `480` | Direction right, Ratio right |
| Try halfway. How does C turn? | Clockwise, `480 * 32/30` | Direction right, Ratio wrong |

The verdict is "It went wrong from B to C". It shows the working, 480 × 30/32 = 450 rpm, and says "You
said 512 rpm. That's the ratio upside down." The gearbox runs, with a red circle round that mesh.
**Next gearbox** deals "Idler gear · alone". Solving that leads to "Idler gear · among others", and
solving that leads back to the level.

## The rules

A *step* carries the drive from one lettered shaft to the next. Its *arrangement* is the kind of step
that it is, such as an idler gear or a shared shaft.

### Reading the drawing

The numbers are tooth counts, and parts of one color share a shaft. Directions are as seen from the
input end, which is the side that faces you. If a planetary set's sun is held, its rod ends in a fork
that drives the ring.

At any width, tooth counts are at least 11 px high. A train that doesn't fit scrolls sideways and says
so, and you can zoom in on it. When a miss leads to a shaft or a step, the drawing zooms out and moves
to it. The row of shafts under the drawing goes on to a second line if it has to, but a speed in the
question or the verdict is never broken across lines.

### Typing a speed

Give a speed as `450`, `37.5`, `400/3` or `133 1/3`, or type your working, such as
`1200 * (1 - 30/96)`. The line under the field shows how the page reads it.

- A comma sets off thousands, and divisions go from left to right.
- A space between numbers makes a mixed number, even if it's a stray one. So `1 6/45*900` is read as
  1 6/45 times 900, which is 1020, and is marked as that.
- You can subtract with `-` or `−`.

Some text is *sent back*, which means that nothing is marked, and you're told how to write it again.
Whatever the right speed is, that happens to text that can't be read, is over 120 bytes long, divides
by zero, has a leading minus, or has a subtraction that goes below zero. It also happens to
`600 / 30/20` and `600 ÷ 30/20`, which need brackets.

A speed that's *close* is sent back too, and you're asked for the exact one. It's close if it's out by
less than 1 rpm, and either by less than 1% or only because it's a plain whole number or decimal that's
rounded up or down at its last digit. So `4`, `5` and `4.1` are close to 4 1/6, while `4.0`, `4.5` and
`60/15` are wrong.

A wrong speed is sent back if it would be right or close on one of these other readings, or on any
mixture of them:

- A comma may be a decimal point, and a point may set off thousands, as in `341,333` for 341 1/3.
- A space before three digits may set off thousands, as in `2 100/108*36` for 700.
- A fraction that you divide by may be one number, as in `900/45/16` for 320. Its bar may be `/` or
  `÷`, and its top or bottom may be in brackets.
- A hyphen may join a mixed number, as in `266-2/3` for 266 2/3. If that reading is exactly right, you're
  told about the hyphen even where the subtraction is close, as `782-2/9` is to 782 2/9.

At most 256 readings of the spaces, divisions and hyphens are tried, each with either kind of comma. A
wrong speed that has more is sent back as too long. That takes at least nine places that can be read in
two ways, or 13 divisions in a row. A speed that the page reads as right has no such limit.

A wrong speed with more digits than can be saved is shown as a simple fraction that's near it.

### Marks

Direction and ratio are marked separately, and only your first answer about the output is scored.

**I'm not sure** hands in what you've filled in. A blank counts as wrong, and so does text with no
digits, or working that lacks a number or a closing bracket. Anything else that Check would send back is
sent back here too, since it may be a right speed. So is a speed that only looks unfinished for a space,
as `782.222 22` does for 782 2/9.

### After a miss

The page asks about a shaft halfway along the stretch that's in doubt, and goes on halving until one
step is left. A shaft counts as right if both its direction and its speed are. Two slips can cancel, so
before a step is blamed you're asked about any earlier shaft that the halving skipped.

If all of those shafts are right, you get a second try at the output, from the shaft before it. If
either part is wrong, the last step is blamed, for that second answer. If both are right, nothing is
blamed and nothing is solved: no slip is counted, and practice and the level stay where they were.

There's no second try on a train of one step, or if you first chose the wrong direction, since its mark
has given the direction away. The last step is then blamed for the first answer, wherever you really
slipped.

### Practice and levels

A blamed step's arrangement comes back as practice, which is dealt ahead of the level's own gearboxes.

1. It first comes *alone*, though an idler or a shared shaft has the one plain mesh that drives it.
2. Once you've solved that, it comes *among others*, in a gearbox of three steps or more that has
   another arrangement that isn't a plain mesh. Solving that clears it.

Apart from the arrangement that's being practiced, no ring or planetary set comes before its level, and
a gear change comes only in the gearboxes of the level Gear changes.

Two to four right answers finish a level, and the last, Gear changes, goes on for ever. You can jump to
any level, except while a miss is being narrowed down. A jump deals that level's gearbox at once, and any
practice that's due comes after it.

### Gear changes

A change is one step, with two or three routes between the same two shafts. Each route has a gear fixed
to the driving shaft and a loose one on the driven shaft, and a collar locks just one loose gear. A
change in R is the arrangement Reverse gear, and any other is Gear change.

A gear lever has 1st and 2nd, and may have R. A range lever has Low and High. 2nd is faster than 1st,
and High than Low. Forward pairs have the same total of teeth. R's two gears total at least five fewer,
and its idler, which has no letter, reaches both.

The level's first gearbox has 1st and 2nd with one other step, and the second has R too. The third has
a range after that lever, and the fourth has a final drive as well. About a third of those that have an
R are dealt in it. Practice at Gear change may have any kind of lever, in a forward position.

A gearbox's positions are at least 1 rpm apart, whatever their directions, at every shaft after a lever
that differs. The generator aims for 2, and for round speeds in them all. The gaps are measured at the
speed that's dealt, so a slow input gets ratios that are further apart.

While a question is open, only the collars show what's engaged. So a change that has an R offers both
hints wherever its collar is, and practice at either arrangement is headed "Gear change or reverse".

The verdict names the routes. If another of the blamed change's routes would give your speed, it says
so, ahead of any other slip. You can then move the levers, which changes no mark and isn't saved. The
marks under the drawing and the red circle are hidden until the levers are back, and the turns are
counted afresh at each move. The gearbox is slowed alike in every position.

### Input speed

**Input speed** takes a whole number from 60 to 3000, with or without a comma for thousands, and ignores
spaces round it. Anything else is refused, and the setting stays as it was. A blank, shown as "Any", lets
the drill pick, which is how a new drill begins.

While a speed is set, every gearbox that's dealt has A turning at exactly that speed, either way round.
Its teeth are still chosen to suit one of the drill's own speeds, so they vary as much as ever, and the
other shafts' speeds may be long fractions.

Setting or clearing it never changes the gearbox on the bench, a mark, your record or the practice
that's due. "From the next gearbox" is shown while the gearbox on the bench has another speed. With
"Any", it's shown while that gearbox is one that was dealt at a set speed.

### Saving

Your place, your record and the input speed are saved in the browser after each answer or change, and
are shared by its tabs. When another tab changes the input speed, that replaces whatever is in the field.
**Start over** asks first, and then erases all but the input speed.

If the save can't be read, the drill starts afresh, and says so until your next answer. A save from
before there was an input speed begins with "Any", and a verdict that was saved before there were second
tries stands.

## Limits

- Two slips that cancel by the output aren't noticed, so they can pass a level's gearbox, as in a row of
  two idlers. Someone who has one rule for direction wrong is still caught before Transmissions, or for a
  gear change in that level's first gearbox. A misread R is only caught when R is dealt.
- Misreading a second arrangement too can cancel out in practice among others, and clear it. That happens
  if you think that a carrier turns against its input, and the gearbox has two sets whose carriers turn.
- Someone who's practicing Reverse gear can tell that it will be in R, since the button that deals it
  and the record both say what's due.
- A real slip, other than a wrong route, is sent back if it happens to be close, as when it comes to 4
  for 4 1/6 and you type just `4`. It's never marked right.
- You can put practice off by jumping to a level, as often as you like. A misread arrangement may then
  turn up among others before it has come back alone.
- While you're zoomed in, a drag pans only what was in view. Zoom out to scroll further.
- The page is hard to use in high contrast mode. It doesn't show which direction you've chosen or where
  a lever is, and in the light theme the drawing's arrows can't be seen.
- With enlarged text, the page may not fit a phone, and then scrolls sideways.

## What's proved, and what's only tested

A proof here doesn't rule out stopping with an error. Marking an answer and finding the next question
are proved never to do that, and the rest is only tested for it.

**No train is locked, and none has an undetermined output** (`step.stet`, `change.stet`, `train.stet`,
`gearbox.stet`).

- It's proved that every shaft of a train turns, at exact fractions that agree with the tooth counts of
  every step, and that no other speeds would for that input.
- It's proved that a train can be built. An idler is the outside gear that the step before it drove, with
  the same teeth in both meshes. A ring is larger than its pinion, and planets clear each other. A change
  has one route engaged, and its teeth follow the rules under Gear changes.
- A check on every call refuses a train that would break any of that. A gearbox is only dealt if every
  position of its levers passes, and it's proved that this check leaves no position out.
- It's only tested that the generator always finds a train that isn't refused, and that no gears touch
  in the drawing but those that should.

**Reading the wrong route is never marked right or called close** (`gearbox.stet`).

- The gap of 1 rpm between positions is checked at every deal. From that it's proved that if you follow
  a wrong route and make no other slip, your exact speed for any later shaft doesn't earn the mark for
  the ratio, and is out by too much to be called close.
- The same is only tested for that speed when it's rounded, and so is which route the verdict names.

**The animation uses the train's own speeds** (`motion.stet`, `plane.stet`, `layout.stet`, `routes.stet`,
`scene.stet`).

- It's proved that every step is laid out, with a part on each of its shafts. A gear or a ring has its
  step's tooth count, and a ring is only ever the larger of an internal mesh or a planetary set's own.
  Each part has the exact speed of the shaft that it belongs on, or stands still if it's held.
- It's proved that a planet goes round at the carrier's speed, and spins so that its teeth keep up with
  both the sun's and the ring's. In a change, each loose gear and idler keeps up with its route's teeth,
  the collar belongs to the engaged route, and that route's loose gear turns just as the driven shaft does.
- All that's done in floats is only tested. That's placing the parts, turning a speed into an angle, and
  slowing them all by one factor. On some hundreds of trains, at several moments, each tooth has to sit
  in a gap of the gear that it meets, and at 60 frames a second no teeth may move so far that they seem to
  go backward. It's also only tested that no planet, loose gear, spoke or other part is left out.

**A turns at the speed that was set, and setting it changes nothing else** (`input_speed.stet`,
`generator.stet`, `drill.stet`).

- It's proved that A has the set speed in a new drill's first gearbox, in the next one and in one that you
  jump to, wherever the levers are put. It's also proved that setting or clearing the speed changes only
  the setting, and that answering and dealing leave the setting alone.
- Reading the field and showing the note beside it are only tested. So is that the setting and the
  gearbox's own speed outlast a reload, that tabs share the setting and Start over keeps it, that A still
  turns either way, and that a gearbox is always found and its speeds can be held, from 60 rpm to 3000.

**Direction and ratio are marked separately** (`marking.stet`, `round.stet`, `scores.stet`,
`drill.stet`).

- It's proved that an answer is marked against the shaft that was asked about, and that each mark is given
  exactly when that part is right, whatever the other part says. An answer changes nothing if it comes
  after the verdict, or is for a question that has gone, as another tab's may be.
- It's proved that the scores count the first answer about the output, and that an arrangement's slips
  count the last answer about the blamed step. A second try never earns a mark in the totals, passes a
  level's gearbox or moves practice on, and a right one leaves the whole record as it was.

**A typed speed is taken exactly** (`long_fraction.stet`, `closeness.stet`, `typed_speed.stet`).

- It's proved that each sum, difference, product and quotient in typed working is exact. If the page
  reads your text as the right speed, it's handed in as right. One that's close is never marked, and no
  other is called close.
- When a wrong speed is shortened to be saved, a check on every call sees that it moves by less than
  1 rpm, and doesn't become the right one. So it's never handed in as right.
- Reading the text as numbers and operators in the usual order is only tested. So are telling a plain
  number from working, finding its last digit, and trying the other readings.
- It's also only tested that a speed under a billion that's wrong on every reading is marked and not
  refused, that "I'm not sure" never throws away a speed that can be read, and that your speed is compared
  with the right shaft's.

**A miss is narrowed to the first misread step** (`search.stet`, `round.stet`, `drill.stet`).

- It's proved that the output is asked about first, and that only a miss leads to more questions. A
  halfway question is in the middle of the stretch in doubt. No shaft is asked about twice, but for one
  second try at the output, and the one that's being asked about never counts as known. After a miss, only
  starting over can take the gearbox away before its verdict.
- It's proved that a step is blamed only if you got every shaft before it right, and your last answer
  about the shaft that it drives was wrong. If you read the train the same way throughout, that's your
  first mistake, however many you make.
- It's proved that you get a second try exactly when After a miss says so, and that a missed gearbox ends
  with nothing blamed only if that try is right in both parts.
- It's only tested that a verdict from before there were second tries stands, and that its slip isn't
  counted again.

**A misread arrangement comes back, first alone and then among others** (`practice.stet`, `drill.stet`,
`recipe.stet`, `generator.stet`).

- It's proved that a blamed step's arrangement is the next gearbox, alone, unless you jump to a level,
  which leaves it due. Short of starting over, only solving each stage moves it on, and the next gearbox is
  practice whenever some is due.
- It's proved that each stage's gearbox has what Practice and levels says, and that no ring, planetary set
  or gear change comes before its level, apart from the arrangement that's being practiced.
- A check at every deal sees that among others the arrangement comes just once, so misreading only that
  one can't cancel out. Practice at a plain mesh or a ring also has to need its rule for direction an odd
  number of times.
- It's only tested that such a gearbox is always found, that each level's gearboxes have what it's named
  for, that right answers lead through the levels, and that one wrong rule for direction is caught as
  Limits says. So is which levers a gearbox has, if any, and how often each position is dealt.

**The page** has one proof, that Start over only erases your record after you've said yes (`app.stet`).
That nothing else erases it isn't proved. All that the page shows is only tested, as are saving, passing
its buttons' presses to the drill, and that moving a lever leaves the verdict and the save as they were.

The tests read back the questions, marks, working, scores and drawings, and compare them with gearboxes
that were worked out by hand. They follow the rules that are taught, to see that those give the right
speeds and directions. In Chromium they measure which way the arrows point and the gears turn. At several
widths they measure how large the tooth counts are, that speeds stay on one line, that the input speed
shows whole, and that what a miss leads to comes into view at any zoom.

## The code

    stet test           # runs the tests, some of them in Chromium
    stet prove          # proves the claims
    stet release        # writes the site to site/dist

The code is all in site/src, with each file's tests and styles beside it.

| For | Files |
|-|-|
| Gears and their speeds | fraction, step, change, train, gearbox, arrangement |
| Making gearboxes | recipe, generator, input_speed |
| Typed speeds | typed_speed, notation, long_fraction, closeness, other_readings, unfinished, advice |
| Marking and narrowing | marking, search, round, slip |
| What comes next | practice, scores, drill, and state, which saves it |
| Geometry and motion | part, plane, layout, routes, scene, outline, slowdown, and motion, which says how a part has to move |
| The drawing | viewer, drawing, change_drawing, part_drawing, labels, emphasis |
| The other views | app, levels, speed_form, bench, levers, trace, panel, answer_form, verdict, record, chips, and wording for their text |
| Tests alone | saving for old, damaged and shared saves, samples for the gearboxes that tests share, and driver for their steps on the page |

A saved round is a seed, any speed that it was dealt at, and the answers so far, so a change to the
generator changes the gearbox of anyone who's in the middle of one. A change to the order of the
questions would put their answers to other shafts, and a new question at the end would open a finished
round again, which is what the drill's `has_second_tries` prevents. Tests pin all three.

The page uses Stet's look, icons, data_table, zoomable and dialog. It leaves out tabs for the levels,
since their arrow keys would deal a new gearbox at each press, and shortcuts, since the form already
works from the keyboard. A lever is a group of radio buttons, which is what the list of parts advises.
