# Reviews

## 2027-01-09, at 86d1741

I ran the built page in Chromium, and found four small bugs. None breaks a rule of SPEC.md.

Below, the inks and the paper are the starting ones, with a limit of 4, a tolerance of 6.0% and a
finest detail of 2, unless it says otherwise. In a grid, n is #1d2950, y is #fcd42b, r is #d32a2f,
k is #000000, a dot is paper, ! is protected paper, and a space separates the rows. Pasting a small
grid sets the finest detail to 1, so set it back to 2.

### What I tried

- About 3,400 drawn jobs, with up to 12 inks, protected paper, merges, lines, pins and varnish. A
  separate script read each job's sheets and pictures. It checked the limit, the order, the mask,
  the varnish's shape, that the sheets add up to the preview, the border width, one slipped screen,
  and which colors are flagged. Nothing was wrong, and nothing panicked.
- 96 × 96 cells of noise, gradients and dither, with up to 9,216 colors, 12 inks and varnish. No
  stage took 3 s.
- Thirty odd text grids, odd and damaged pictures, jobs that were cut short or edited, and markup
  in an ink's name.
- Replacing work and undoing that, opening a job twice, a reload, two tabs, the keys, a stroke that
  leaves the picture, and the scale of a printed PDF.

### Bugs, worst first

1. **Design offers a color as free when it costs a screen.**
   - Input: `nnnnnn nnnnnn nnynnn nnnnnn nnnnnn`. Cleaning removes the speck, and the only sheet is
     "Screen 1 of 1: Midnight". Open Design.
   - Right: #fcd42b isn't under "Your screens can already print these, so they're free". No screen
     prints it, and README.md says that an ink that cleaning frees isn't a screen.
   - Seen: it's offered there. One dab of it with the brush takes the job from 1 screen to 2. With
     Varnish on and a limit of 2, it's offered too, and the dab is then unmatched.
2. **Match says that a higher limit won't help, when it would help a great deal.**
   - Input: four rows of 18 y and then `kk`, with a limit of 1.
   - Right: advice that doesn't deny that a second screen helps. With a limit of 2, the black is
     printed in Sunflower + Midnight, 29.3% off. It's still unmatched, but it's dark.
   - Seen: the black is printed in Sunflower alone, 89.6% off, so it vanishes into the yellow. Its
     row says "Unmatched, and a higher limit won't help."
3. **A grid that's six cells wide can be misread, where any other is refused.**
   - Input: paste the lines `0 = white`, `1 = black`, `012210`, `122221`, `122221` and `012210`.
     The artist has forgotten to name 2.
   - Right: it's refused, as the rows `01210` and `12221` are, with "Line 3: “01210” isn't a color."
   - Seen: it replaces the design with one of 1 × 4 cells, in #012210 and #122221, and reports
     success. With `a = red` and `b = blue`, rows of `aabbcc` go the same way. Undo gets the old
     design back.
4. **Undo can do nothing after an ink's stock is changed twice.**
   - Input: in Inks, untick Sky. Look at Match, come back, and tick Sky. Press Undo.
   - Right: Sky is out of stock again, since ticking it was the last change.
   - Seen: nothing changes. A second Undo takes back whatever was done before Sky was unticked.

### For the owner to decide

These look deliberate, but each could hurt someone. I tried them all.

- **Varnish can take an ink's screen,** though its ticket says that it changes the color of no mix.
  On the starting lighthouse, switching it on drops Midnight, and the night's #1b2448 is then 20.1%
  off. Four rows of `yynn` with a limit of 2 lose their yellow. The page warns of it. A job that
  needs six inks can't be varnished at all without losing one.
- **Varnish has no rim beside protected paper.** In four rows of `nn!!`, it ends just where the ink
  does, so a slip leaves that edge of the ink bare.
- **Paper that's too fine can survive cleaning.** In `nnyyyy nnyyyy nn.nnn yyynnn yyynnn`, the bare
  cell stays as a pinhole, and Detail says "0 cells changed". About 2% of the drawn jobs kept some
  unprotected paper that's finer than the finest detail. Overlaps make such gaps too. Four rows of
  `yyyynnyyyy`, with cells of 1 mm and the widest border, leave a gap of 0.5 mm on Sunflower's
  stencil, where the finest detail is 2 mm.
- **Ink that's too fine can survive as well,** where removing it would leave a hole. The neck of one
  cell in `nnnyy nnnyy yyyyy yynnn yynnn` is printed, and isn't marked.
- **A picture loses colors without a word.** Take 48 × 48 pixels, with 12 stripes of yellows,
  greens, cyans and blues, and a square of 4 × 4 in #d42a30. The square comes in as the olive
  #665d14. The notice only gives the size, and Match can't flag a color that it never sees.
- **Print doesn't mention a color that cleaning removes.** Four rows of `yyy..n..` print no navy,
  while Match's tab says "All matched" and Print has no warning. Only Detail names it.
- **Undo keeps just 100 steps.** After Blank paper and 100 dabs of the brush, the design from before
  can't be got back. Replacing a design doesn't ask first, because it relies on Undo.
- **Overlaps only forgive one screen at a time.** On the lighthouse, Shake moves each screen by no
  more than the border width, and left up to 126 mm² of gaps in three tries. Misalign shows them.
- **The two surprises that README.md accepts are both still there.** `kkkkkkkk kkykkykk kkkkkkkk
  kkkkkkkk`, with a limit of 2, floods the whole design with Sunflower under the black. And navy
  with hairlines of y and r and a square of #4b5690 uses just one screen at a limit of 4. The square
  is unmatched until the limit is 5, though that plan has only three screens.

## 2027-01-09, at 943f2ff

A second review, of the same code. I ran the built page in Chromium, and found three more bugs. The
first changes the stencils, and the others are small. None breaks a rule that's proved. The settings
and the letters are those of the review above, so set the finest detail back to 2 after pasting.

### What I tried

- What cleaning does to a picture, as well as whether it keeps its rules: dither, stripes and specks
  on paper and beside other inks, and their mirror images.
- Text files with other line ends, encodings and quoting. Pictures that are translucent, turned by
  EXIF, long and thin, or finely lined.
- The merge and pin dialogs, by mouse and keys, with 120 colors, paging and sorting. Pasting and Undo
  with the focus in different places.
- Full storage, a frozen tab, and a tab that's come back to with Back.
- Painting on 96 × 1 and 1 × 96, a phone's width, and a high-contrast theme. Printing with notices
  showing, in landscape, and on A3 and A0. No notice gets onto a sheet.
- 317 jobs of 96 × 96, with 12 drawn inks and mixed limits, tolerances and finest details, to look
  for a search that's slow or never ends. None was.

### Bugs, worst first

1. **Cleaning carries an ink right across a dithered shape that it only touches.**
   - Input: a checkered flag on a navy pole, `nn............ nnryryryryryry nnyryryryryryr
     nnryryryryryry nnyryryryryryr nn............`.
   - Right: the far end of the flag, 12 cells from any navy, isn't navy. README.md says that fine
     details are merged into their neighbors, or else dropped, and the neighbors there are red,
     yellow and paper. The flag could fairly come out red, yellow or bare.
   - Seen: all 48 cells of the flag are solid navy, and the only sheet is "Screen 1 of 1: Midnight".
     In the mirror image, 9 of them are navy and the rest are bare.
   - A larger shape gets an outline that was never drawn. Put a checker of r and y, 12 across and 8
     down, on paper, with 2 × 2 of n against the top of its left side. The checker prints red, with
     a navy band two cells thick along all of its top and left sides. The 4 navy cells become 40,
     where in the mirror image they become 6.
   - Detail's pictures show it. Match's tab says "All matched", and Print has no warning.
2. **A grid whose lines end in a bare carriage return is read as one row.**
   - Input: open a file of `red,red,\r,blue,blue\r,red,\r`, where \r is a carriage return, as in a
     spreadsheet's "CSV (Macintosh)". Or open one of `red blue\rblue red\r`.
   - Right: designs of 3 × 3 and 2 × 2, as an editor shows them, or else a refusal.
   - Seen: the design is replaced with one of 7 × 1, or of 4 × 1, and the page reports success. The
     first has lost two of its nine cells. Undo gets the old design back.
3. **With a high-contrast theme, the swatches and color chips are invisible.**
   - Input: the starting lighthouse, with `forced-colors: active`, which I emulated in Chromium.
     Open Design, and then Match.
   - Right: they keep their colors, as the pictures do. The color is all that a swatch shows.
   - Seen: every swatch but the chosen one is blank, with no outline, so there's nothing to see
     under "Your screens can already print these". Match's wanted and printed chips are all the
     color of the page.

### For the owner to decide

I tried all of these too.

- **One speck can erase the shape that it's in.** `..... .yyy. .yyy. .yyy. .....` prints a yellow
  square. With n in its middle cell, there's nothing to print. A square of 7 × 7 goes the same way
  at a finest detail of 4. No square of the finest size fits beside the speck, so the rule allows
  it, but merging just the speck would have kept the shape. If the shape's color is also used
  elsewhere, Detail names only the speck's as lost.
- **Specks that aren't printed can double the screens.** Five rows of eight #3f9e4b take just Fern.
  Make row 3's third cell y, and its sixth #52b6d8. Cleaning removes both, but the plain green
  rectangle now takes Sunflower and Sky. This is the accepted surprise about specks, but here it
  costs an afternoon with screens to spare, and nothing says that one would do.
- **Shrinking a picture can drop its lines without a trace.** Take 720 × 720 pixels of y, ruled both
  ways with lines of n that are 4 pixels thick, one every 60 from the corner. It comes in as plain
  yellow. So Match and Detail report nothing, and there's no line color to thicken. The short side
  is also rounded down, so 1000 × 55 pixels become 72 × 3 cells, which is a quarter too flat.
- **A translucent color comes in at full strength, or not at all.** In a PNG, r at 55% opacity
  beside solid r becomes one block of solid r. At 45%, it becomes paper. The notice says neither.
- **Editing your own design as text drops your choices.** "Fill in my design" and then "Use this
  grid", with nothing changed, counts as replacing it. The pins and the line color are cleared, and
  the size and the finest detail are reset. The notice only mentions the size. Undo gets them back.
- **A new pin can push out an old one, and its dialog doesn't warn of that.** In four rows of
  `yyyyyynn`, with a limit of 1 and n pinned to Midnight, pin y to Sunflower. The dialog only says
  "Sunflower is 0.0% off." Match says afterwards that the other pin is set aside.
