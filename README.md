# Which Way, How Fast

A drill in reading gear trains. It draws a gearbox, with idlers, shared shafts, internal rings and
in the end planetary sets, and asks which way the output turns and how fast. After a miss it asks
about a shaft halfway along, and narrows in until it finds the step that misled you. Then it explains
that step and runs the gearbox. The arrangement comes back alone, and then among others.

It's a web page with no server, written in Stet. Stet's pages are experimental, and this one has
been tried only in Chromium.

    stet run --watch    # serves it at http://127.0.0.1:8080, and needs Node 22.15 or later
    stet test           # runs the tests, some of them in Chromium
    stet prove          # proves the claims
    stet release        # writes the site to site/dist

## Using it

- The numbers on the drawing are tooth counts, and parts of one color share a shaft. Directions are
  as seen from the input end, which is the side that faces you. Zoom in on a long train.
- Give a speed as `450`, `37.5`, `400/3` or `133 1/3`, or type your working, such as
  `600 * 24/(24 + 60)`. One that's out by less than 1 rpm isn't marked, and you're asked for the
  exact speed.
- **I'm not sure** hands in what you've filled in. A blank counts as wrong.
- Only the answer about the output is scored. A shaft along the way counts as right if both its
  direction and its speed are. If all of those are right, the last step is blamed.
- Two slips can cancel, so before a step is blamed you may be asked about an earlier one like it.
- Two or three right answers finish a level, and the last level goes on for ever. You can jump to any
  level, except while a miss is being narrowed down. Practice that's due comes after that gearbox.
- Your place and your record are saved in the browser after each answer, and shared by its tabs.

## The rules, and how they're checked

**No train is locked, and none has an undetermined output.** It's proved that every shaft of a train
turns, at exact fractions that agree with the tooth counts of every step, and that no other speeds
would for that input (`step.stet`, `train.stet`). It's only tested that the generator always finds
a train, that an idler has the same teeth in both of its meshes, and that no gears touch in the
drawing but those that should.

**The animation uses those same speeds.** This is tested. Every part is turned by its exact speed,
rounded to a float for drawing, and all are slowed by the same factor. On some hundreds of trains, at
several moments, each tooth has to sit in a gap of the gear that it meets, including the planets'.

**Direction and ratio are marked separately.** It's proved that each mark is given exactly when that
part is right, whatever the other part says (`marking.stet`). Reading the typed speed and adding up
the scores are only tested.

**A miss is narrowed to the first misread step.** It's proved that each question halves the stretch
in doubt until one step is left, that no shaft is asked about twice, and that the step that's blamed
starts at the input or at a shaft that you got right, and ends at one that you got wrong, with no
wrong answer before it. It's also proved to be your first mistake if you stay wrong from there on, or
if you misread just one arrangement, even when those slips cancel (`search.stet`). Slips in two
different arrangements that cancel can still hide the earlier one. Passing the page's answers to the
search is only tested.

**A misread arrangement comes back, first alone and then among others.** It's proved that a fault
makes its arrangement the next practice, alone, that only solving it alone moves it on to being among
others, and that only solving that clears it (`practice.stet`). It's only tested that the drill
reports faults and successes to that schedule, and that the gearboxes hold what was ordered. An idler
or a shared shaft is "alone" with the one plain mesh that drives it.

Nothing about the page itself is proved. Its tests read back the questions, marks, working, scores
and drawings, and compare them with gearboxes that were worked out by hand.

## The code

It's all in site/src, with each file's tests and styles beside it.

| For | Files |
|-|-|
| Gears and their speeds | fraction, step, train, arrangement |
| Making gearboxes | recipe, generator |
| Marking and narrowing | typed_speed, marking, search, round, slip |
| What comes next | practice, scores, drill, and state, which saves it |
| Geometry | part, plane, scene, outline |
| Views | app, levels, bench, drawing, labels, trace, panel, answer_form, verdict, record, chips, and wording for their text |

A saved round is a seed and the answers so far, so a change to the generator changes the gearbox of
anyone who's in the middle of one.

The page uses Stet's look, icons, data_table, zoomable and dialog. It leaves out tabs for the levels,
since their arrow keys would deal a new gearbox at each press, and shortcuts, since the form already
works from the keyboard.
