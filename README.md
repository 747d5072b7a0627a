# Which Way, How Fast

A drill in reading gear trains. It draws a gearbox, with idlers, shared shafts, internal rings,
planetary sets and in the end gear changes, and asks which way the output turns and how fast. After a
miss it asks about a shaft halfway along, and narrows in until it finds the step that misled you. Then
it explains that step and runs the gearbox. The arrangement comes back alone, and then among others.

It's a web page with no server, written in Stet. Stet's pages are experimental, and this one has
been tried only in Chromium.

    stet run --watch    # serves it at http://127.0.0.1:8080, and needs Node 22.15 or later
    stet test           # runs the tests, some of them in Chromium
    stet prove          # proves the claims
    stet release        # writes the site to site/dist

## Using it

- The numbers on the drawing are tooth counts, and parts of one color share a shaft. Directions are
  as seen from the input end, which is the side that faces you. If a set's sun is held, its rod ends
  in a fork that drives the ring.
- Zoom in on a long train. At any width, tooth counts are at least 11 px high, and a train that doesn't
  fit scrolls sideways and says so. When a miss leads to a shaft or a step, the drawing zooms out and
  moves to it.
- Give a speed as `450`, `37.5`, `400/3` or `133 1/3`, or type your working, such as
  `1200 * (1 - 30/96)`. It has to fit in 120 bytes. A wrong speed with more digits than can be saved
  is shown as a simple fraction that's near it.
- A speed that's **close** isn't marked, and you're asked for the exact one. It's close if it's out by
  less than 1 rpm, and either by less than 1% or only because it's a plain whole number or decimal
  that's rounded up or down at its last digit. So `4`, `5` and `4.1` are close to 4 1/6, while `4.0`,
  `4.5` and `60/15` are wrong.
- A comma sets off thousands, a space between numbers makes a mixed number, and divisions go from left
  to right. A speed that's wrong on that reading is sent back with advice if it would be right or close
  on another, or on any mixture of them:
  - with a decimal comma, as `341,333` is for 341 1/3;
  - with a space before three digits setting off thousands, as `2 100/108*36` is for 700;
  - with a fraction that you divide by taken as one number, as `900/45/16` is for 320. Its bar may be
    `/` or `÷`, and its top or bottom may be in brackets;
  - with a hyphen joining a mixed number, as `266-2/3` is for 266 2/3.
- `600 / 30/20` and `600 ÷ 30/20` are sent back for brackets whatever the speed is.
- Subtract with `-` or `−`. A leading minus, or a subtraction that goes below zero, is sent back.
- **I'm not sure** hands in what you've filled in. A blank counts as wrong, and so does working that
  lacks a number or a closing bracket, or text with no digits. Anything else that Check would send back
  is sent back here too, since it may be a right speed. So is one that only looks unfinished for a
  space, as `782.222 22` does for 782 2/9.
- Only the first answer about the output is scored. A shaft along the way counts as right if both its
  direction and its speed are.
- If all of those are right, you get a second try at the output, from the shaft before it. If either
  part is wrong, the last step is blamed, for that second answer. If both are right, nothing is blamed
  and nothing is solved: no slip is counted, and practice and the level stay where they were.
- There's no second try on a train of one step, or if you first chose the wrong direction, since its
  mark has given the direction away. The last step is then blamed for the first answer. A verdict that
  was saved before there were second tries stands.
- Two slips can cancel, so before a step is blamed you're asked about any earlier shaft that the
  halving skipped.
- Two to four right answers finish a level, and the last, Gear changes, goes on for ever. You can jump
  to any level, except while a miss is being narrowed down. Practice that's due comes after that gearbox.
- Your place and your record are saved in the browser after each answer, and shared by its tabs. If
  they can't be read, the drill starts afresh, and says so until your next answer.

## Input speed

- **Input speed** takes a whole number from 60 to 3000, with or without a comma for thousands. Spaces
  round it are ignored. Anything else is refused, and the setting stays as it was. A blank, shown as
  "Any", lets the drill pick, which is how a new drill and an older save begin.
- While a speed is set, every gearbox that's dealt has A turning at exactly that speed, either way round.
  Its teeth are still chosen to suit one of the drill's own speeds, so they vary as much as ever, and
  the other shafts' speeds may be long fractions.
- Setting or clearing it never changes the gearbox on the bench, a mark, your record or the practice
  that's due. "From the next gearbox" is shown while that gearbox has another speed. With "Any", it's
  shown while that gearbox is one that was dealt at a set speed.
- The setting is saved with your place and shared by tabs, and Start over keeps it. When another tab
  changes it, that replaces whatever is in the field.
- A speed in the question or the verdict is never broken across lines. If the row of shafts under the
  drawing doesn't fit, it goes on to a second line.

## Gear changes

- A change is one step, with two or three routes between the same two shafts. Each has a gear fixed to
  the driving shaft and a loose one on the driven shaft, and a collar locks just one loose gear.
- A gear lever has 1st and 2nd, and may have R. A range lever has Low and High. 2nd is faster than 1st,
  and High than Low. Forward pairs have the same total of teeth. R's two gears total at least five
  fewer, and its idler, which has no letter, reaches both.
- A gearbox's positions are at least 1 rpm apart, whatever their directions, at the output and at every
  other shaft after a lever that differs. The generator aims for 2, and for round speeds in them all.
  The gaps are measured at the speed that's dealt, so a slow input gets ratios that are further apart.
- While a question is open, only the collars show what's engaged. So a change that has an R offers both
  hints wherever its collar is, and practice at either arrangement is headed "Gear change or reverse".
- A change in R is the arrangement Reverse gear, and any other is Gear change. A wrong speed that
  another of its routes would give is named as that, ahead of any other slip.
- After the verdict the routes are named, and you can move the levers. That changes no mark, and isn't
  saved. The marks under the drawing and the red circle are hidden until the levers are back, and the
  turns are counted afresh at each move. The gearbox is slowed alike in every position.
- The level's gearboxes have 1st and 2nd with one other step, then R too, then a range after that
  lever, and then a final drive as well. About a third of those that have an R are dealt in it.
- Outside those, a change only comes as the arrangement that's being practiced. Gear change may then
  have any kind of lever, in a forward position.

## Limits

- Two slips that cancel can pass a level's gearbox, as in a row of two idlers, since only the output is
  asked about. Someone who has one rule for direction wrong is still caught before Transmissions, or
  for a gear change in that level's first gearbox. A misread R is only caught when R is dealt.
- Two carriers that are both misread for direction can cancel in practice among others, and clear it.
- Someone who's practicing Reverse gear can tell that it will be in R, since the button that deals it
  and the record both say what's due.
- A real slip, other than a wrong route, is still sent back if it happens to be close, as when it comes
  to 4 for 4 1/6 and you type just `4`. It's never marked right.
- At most 256 readings of a wrong speed's spaces, hyphens and divisions are tried, each with either kind
  of comma. Text that has more is sent back as too long. That takes at least nine places that can be
  read in two ways, or 13 divisions in a row. A speed that the page reads as right has no such limit.
- While you're zoomed in, a drag pans only what was in view. Zoom out to scroll further.
- Jumping to a level deals its gearbox first, as often as you like, so it can put practice off. A
  misread arrangement may then turn up among others before it has come back alone.
- The page is hard to use in high contrast mode. It doesn't show which direction you've chosen or where
  a lever is, and in the light theme the drawing's arrows can't be seen.
- With enlarged text, the page may not fit a phone, and then scrolls sideways.

## The rules, and how they're checked

A proof here doesn't rule out stopping with an error. Marking an answer and finding the next question
are proved never to do that, and the rest is only tested for it.

**No train is locked, and none has an undetermined output** (`step.stet`, `change.stet`, `train.stet`,
`gearbox.stet`).

- Proved: every shaft of a train turns, at exact fractions that agree with the tooth counts of every
  step, and no other speeds would for that input. An idler is the outside gear that the step before it
  drove, with the same teeth in both meshes. A ring is larger than its pinion, and planets clear each
  other. A change has one route engaged, its forward pairs span the same shafts, the second is the
  faster, and R's gears clear each other and are reached by its idler.
- Checked on every call: a train that would break any of that is refused. A gearbox is only dealt if
  every position of its levers passes, and it's proved that this check leaves no position out.
- Only tested: the generator always finds a train that isn't refused, and no gears touch in the
  drawing but those that should.

**Reading the wrong route is never marked right or called close** (`gearbox.stet`).

- Checked at every deal: any two positions are at least 1 rpm apart, at each shaft after a moved lever.
- Proved: so if you follow a wrong route and make no other slip, your exact speed for any later shaft
  doesn't earn the mark for the ratio, and is out by too much to be called close.
- Only tested: the same for that speed when it's rounded, and which route the verdict names.

**The animation uses those same speeds** (`motion.stet`, `plane.stet`, `routes.stet`, `scene.stet`).

- Proved: every step is laid out, with a part on each of its shafts. A gear or a ring has its step's
  tooth count, a ring is only ever the larger of an internal mesh or a planetary set's own, and each
  part has the exact speed of the shaft that it belongs on, or stands still if it's held. A planet goes
  round at the carrier's speed, and spins so that its teeth keep up with both the sun's and the ring's.
  In a change, each loose gear and idler keeps up with its route's teeth, the collar belongs to the
  engaged route, and that route's loose gear turns just as the driven shaft does.
- Only tested: all that's done in floats, which is where the parts are, turning a speed into an angle,
  and slowing them all by one factor. On some hundreds of trains, at several moments, each tooth has to
  sit in a gap of the gear that it meets, and at 60 frames a second no teeth may move so far that they
  seem to go backward. It's also only tested that no part, such as a planet, a
  loose gear or a ring's spokes, is left out.

**A turns at the speed that was set, and setting it changes nothing else** (`input_speed.stet`,
`generator.stet`, `drill.stet`).

- Proved: a gearbox that's dealt while a speed is set has A at exactly that speed, whether it's a new
  drill's first, the next one or one that you jump to. It keeps that speed, wherever its levers are put.
  Setting or clearing the speed changes only the setting, so the gearbox, its marks, the open question,
  the record and what's due stay as they were. Answering and dealing leave the setting alone.
- Only tested: reading the field, the note beside it, that the setting and the gearbox's own speed
  outlast a reload, that tabs share the setting and Start over keeps it, that A still turns either way,
  and that a gearbox is always found and its speeds can be held, from 60 rpm to 3000.

**Direction and ratio are marked separately** (`marking.stet`, `round.stet`, `scores.stet`,
`drill.stet`).

- Proved: an answer is marked against the shaft that was asked about, and each mark is given exactly
  when that part is right, whatever the other part says. The scores count the first answer about the
  output, and an arrangement's slips count the last answer about the blamed step. An answer changes
  nothing if it comes after the verdict, or is for a question that has gone, as another tab's may be.
- Proved: a second try never earns a mark in the totals, passes a level's gearbox or moves practice on,
  and a right one leaves the whole record as it was.

**A typed speed is taken exactly** (`long_fraction.stet`, `typed_speed.stet`).

- Proved: each sum, difference, product and quotient in typed working is exact. If the page reads your
  text as the right speed, it's handed in as right. One that's close is never marked, and no other is
  called close.
- Checked on every call: when a wrong speed is shortened to be saved, it moves by less than 1 rpm, and
  doesn't become the right one. So it's never handed in as right.
- Only tested: reading the text as numbers and operators, in the usual order, telling a plain number
  from working and finding its last digit, and that a right speed isn't marked wrong for its commas,
  points, hyphens, spaces between thousands or fractions that it divides by.
- Only tested too: a speed under a billion that's wrong on every reading is marked and not refused,
  "I'm not sure" never throws away a speed that can be read, and your speed is compared with the right
  shaft's.

**A miss is narrowed to the first misread step** (`search.stet`, `round.stet`, `drill.stet`).

- Proved: the output is asked about first, and only a miss leads to more questions. A halfway question
  is in the middle of the stretch in doubt. No shaft is asked about twice, but for one second try at the
  output, and the one that's being asked about never counts as known. After a miss, only starting over
  can take the gearbox away before its verdict.
- Proved: a step is blamed only if you got every shaft before it right, and your last answer about the
  shaft that it drives was wrong. If you read the train the same way throughout, that's your first
  mistake, however many you make.
- Proved: you get a second try exactly when you missed the output without choosing the wrong direction,
  and then got every other shaft right, of which there's at least one. A missed gearbox ends with
  nothing blamed only if that try is right in both parts.
- Only tested: a verdict that was saved before there were second tries stands, and its slip isn't
  counted again.
- Not so: slips that cancel by the output aren't noticed in that gearbox. And if you choose the wrong
  direction and then get every other shaft right, the last step is blamed, wherever you really slipped.

**A misread arrangement comes back, first alone and then among others** (`practice.stet`,
`drill.stet`, `recipe.stet`, `generator.stet`).

- Proved: a blamed step's arrangement is the next gearbox, alone, unless you jump to a level, which
  leaves it due. Short of starting over, only solving it alone moves it on to being among others, and
  only solving that clears it. The next gearbox is practice whenever some is due.
- Proved: "alone" has just that arrangement, though an idler or a shared shaft comes with the one plain
  mesh that drives it. "Among others" has that arrangement, another that isn't a plain mesh, and three
  steps or more. Apart from the arrangement that's being practiced, no ring, planetary set or gear
  change comes before its level.
- Checked at every deal: among others, the arrangement comes just once, so misreading only that one
  can't cancel out. Practice at a plain mesh or a ring also needs its rule for direction an odd number
  of times.
- Not so: misreading a second arrangement too can cancel out, and clear the practice. That happens if
  you think that a carrier turns against its input, and the gearbox has two sets whose carriers turn.
- Only tested: such a gearbox is always found, each level's gearboxes have what it's named for,
  which levers they have and how often each position is dealt, right answers lead through the levels,
  and answers with one rule for direction wrong are caught as Limits says.

**The page** has one proof, that Start over only erases your record after you've said yes (`app.stet`).
That nothing else erases it isn't proved. All that the page shows is only tested, as are saving, passing
its buttons' presses to the drill, and that moving a lever leaves the verdict and the save as they were.
The tests read back the questions, marks, working, scores and drawings, and compare them with gearboxes
that were worked out by hand. They measure in Chromium which way the arrows point and the gears turn,
and at several widths how large the tooth counts are, that speeds stay on one line, that the input speed
shows whole, and that what a miss leads to comes into view at any zoom. They follow the rules that are
taught to see that those give the right speeds and directions.

## The code

It's all in site/src, with each file's tests and styles beside it.

| For | Files |
|-|-|
| Gears and their speeds | fraction, step, change, train, gearbox, arrangement |
| Making gearboxes | recipe, generator, input_speed |
| Marking and narrowing | long_fraction, typed_speed, marking, search, round, slip |
| What comes next | practice, scores, drill, and state, which saves it |
| Geometry | part, plane, routes, scene, outline, and motion, which says how a part has to move |
| Views | app, levels, speed_form, bench, viewer, levers, drawing, change_drawing, labels, trace, panel, answer_form, verdict, record, chips, and wording for their text |

A saved round is a seed, any speed that it was dealt at, and the answers so far, so a change to the
generator changes the gearbox of anyone who's in the middle of one. A change to the order of the
questions would put their answers to other shafts, and a new question at the end would open a finished
round again, which is what the drill's `has_second_tries` prevents. Tests pin all three.

The page uses Stet's look, icons, data_table, zoomable and dialog. It leaves out tabs for the levels,
since their arrow keys would deal a new gearbox at each press, and shortcuts, since the form already
works from the keyboard. A lever is a group of radio buttons, which is what the list of parts advises.
