# Reviews

Nothing below is still open. The four bugs are fixed, and a slip at a slow input is marked wrong unless
it's within 1% or looks like rounding. The owner left the other questions as limits, which README.md gives.

## 2027-01-09, at 718c559

### What was tried

- The built page in Chromium, for 423 gearboxes, against a model that reads only what the page says.
  It made slips at random steps, set speeds from two tabs, reloaded, and changed the width from 320 px
  to 1600. Every mark, blamed step, total, practice gearbox and shaft's rate of turning agreed. No
  speed broke across lines, and the page never scrolled sideways.
- 100,000 seeds for each of the 89 kinds of gearbox, at Any, 60, 100 and 2999 rpm. Each was dealt and
  laid out in every position, and its positions were at least 2 rpm apart.
- Odd text in both fields, double clicks at ten window sizes, a damaged save, full storage, and going
  back to the page after another tab had moved on.

### Bugs

Both break the owner's rule that "a right speed is never marked wrong for how it's written" (the ticket
in 8e3bd69), which README.md gives for spaces. Both are rare, and the line under the field does show
the page's reading before Check is pressed.

1. **A space between thousands is read as a mixed number.** Set 2100, and take "Planetary, ring held ·
   alone" with a sun of 36 and a ring of 72 (seed 4). Choose the right direction, and type
   `2 100 / 108 * 36` or `2 100/108*36`.
   - Right: that's 700, B's speed, so it should be taken or sent back. `2 100*36/108` is sent back.
   - Seen: "Ratio wrong. You said 105 1/3 rpm." The set is blamed, and is due alone.
2. **Dividing by a fraction is marked wrong or sent back, depending on its spaces.** On the first
   gearbox, choose Anticlockwise and type `900 ÷ 45 / 16`, `900 /45/16` or `900/ 45/16`.
   - Right: 900 ÷ (45/16) is 320, D's speed, so each should be sent back for brackets, as `900 ÷ 45/16`
     and `900 / 45/16` are.
   - Seen: it's read as 1 1/4 and marked "Ratio wrong". The record says Ratio 0 of 1, and the narrowing
     begins.

### For the owner to decide

1. **Should a real slip at a slow input be called close?** Set 60, and take "Rings · 1 of 3" with 20, 45
   and 40, and then 16 in a ring of 60 (seed 4). D turns at 8. `60 * 20/45 * 16/60` leaves out a mesh,
   and gets "That's close, but speeds are exact. Give a fraction, or type your working." So does "I'm
   not sure", until the text is changed. Nothing is marked or narrowed, and the learner is led to think
   that the reading was sound. Limits names this, but it's common. One of the usual slips (a step left
   out or upside down, or a carrier forgotten) lands that near the output in 24% of "Transmissions · 2
   of 4" at 60 rpm, in 9% at 100, and in none at the drill's own speeds.
2. **Should "ring held" and "sun held" count as one rule for direction, as the two kinds of ring do?**
   Practice at either may have the other beside it. Someone who thinks that a carrier turns against its
   input then slips twice, and passes. With "Planetary, sun held · among others" at Planetary sets (seed
   3), that reading gets "Right on both counts", and the practice is cleared. Limits allows this only of
   a level's gearboxes.
3. **May practice at Reverse gear give R away?** The heading says "Gear change or reverse · alone", but
   the record on the same page says "Reverse gear", "Due alone". So it can be cleared without looking at
   the collar. Limits names this.

The owner has already settled three other gaps, and they stand as README.md describes them: slips that
cancel may pass a level's gearbox, jumping puts practice off, and a wrong direction gets no second try.

## 2027-01-09, at fabaad4

The code is as it was for the review above, whose bugs and questions still stand.

### What was tried

All of it was on the built page in Chromium. Touch and high contrast were emulated, not real devices.

- The picture, for about 8,500 gearboxes at each of 390 × 800, 844 × 390 and 1280 × 720. No tooth count
  was under 11 px, cut off, or over another count or a collar. At 390 px two idlers' letters overlapped
  in 2 of them, and the one that was looked at could still be read.
- 660 saves made by playing three older builds (b44e1ca, ba5f942 and a912cb9). Each loaded with the same
  gearbox, question, marks and record. An older build's tab that was left open didn't spoil a newer save.
- Swipes, double taps, zoom, the keyboard, dark mode, high contrast, larger text, and storage that's denied.
- Loading 900 gearboxes that have a gear change, at 60 rpm. The slowest took 0.13 s.

### Bugs

Neither changes a mark or loses anything.

1. **On a touch screen, a speed of four digits can't be read in its field.** Open the page at 390 × 800
   with touch on, type `2200` in Input speed, and press Set.
   - Right: the field shows 2200. The ticket has "another tab shows 2200 too" (case 6), and the field
     usable at 390 px (case 8).
   - Seen: it shows "22… rpm", also after a reload, and 1000 shows as "10… rpm". Until the next gearbox
     is dealt, nothing else on the page says what was set. It's the same with touch at 820 and 1280 px.
     540 fits, and so does 2200 with a mouse, even at 390 px. The font was Chromium's stand-in for
     Arial, and the text is 1 px too wide, so a narrower font may hide this.
2. **Once you've zoomed in, a miss doesn't bring its shaft into view.** At 390 × 800, take
   "Transmissions · 1 of 4" (seed 10). Press Zoom in once, and then "I'm not sure".
   - Right: D comes into view. README.md says to zoom in on a long train, and that one that doesn't fit
     "moves to the shaft or the step that a miss has led to". Limits only makes an exception of dragging.
   - Seen: the page asks "Try halfway. How does D turn?" The drawing moves, but stops with D about
     110 px past the right edge, and the hint to scroll is hidden. With seed 1, C is left above the top.
     Over seeds 1 to 20, the first halfway shaft was out of view in 10, and the red circle in 2. Without
     zoom, both were always in view.

### For the owner to decide

1. **Should the page work in high contrast (forced colors)?** Nothing promises it, and it's hard to use
   there. After a click on Clockwise or Anticlockwise, both buttons look as they did before, so you can't
   see which answer you're handing in. The levers' buttons don't show their positions either. In the
   light theme the drawing's arrows are white on white, and "sun held" is very faint.
2. **Should it fit a phone with larger text?** With the browser's font size at 24 px in place of 16, the
   page is 425 px wide on a screen of 390, and "Gear changes" is cut off. The hint to scroll runs under
   the zoom buttons.
