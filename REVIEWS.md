# Reviews

Bugs 1 to 4 below have since been fixed, and the owner has settled bug 5 and all four questions.
README.md says what holds today.

## 2027-01-09, at b7a6d87

I played the built site in Chromium. Points are in threads, from the drawing's top left.

Tried, and found right: the Flip ticket's cases 2 to 4; flipping stamps at the edges; Undo by key
after Flip, Clear and Shake out; two tabs, one of which left the site and came back; damaged links;
odd and long names; pleats that collide, join or take the whole cloth; solid ink, in which hidden
columns can still be told apart; thousands of dots; and a screen 320 pixels wide. Apart from bug 2,
large drawings were quick. No proved rule failed, and nothing panicked.

### Bugs

**1. Add cover fills a closed shape whose lines overlap at a corner.**

- Input: draw a box with four pen lines: (600, 509) to (1800, 509), (1800, 509) to (1800, 1600),
  (1800, 1600) to (600, 1600), and (600, 1600) to (600, 520). Press Add cover. The drawing's code is
  `ABAEAAAAAAAEAAAEAAACJYH9cIH9AAAEAAACcIH9cIZAAAAEAAACcIZAJYZAAAAEAAACJYZAJYII`.
- Right: the box stays clear. Its last line stops 11 threads short, which is 3 pixels on a desktop,
  but lines are 19 thick, so their ink overlaps and the easel shows no gap. The ticket and README.md
  say that a closed loop is any place that ink shuts in, and that a house of four lines stays clear.
- Seen: 14 weeds and bubbles inside the box, with no warning. With the top at y = 505, stopping 15
  or 18 short put 15 and 19 inside, and stopping 10 short put none.

**2. With a shaded drawing, the verdict takes over two seconds, and each stroke freezes the studio.**

- Input: shade a block with one pen line of 80 level rows, back and forth between x = 200 and 2200,
  at y = 200, 220, … 1780, moving 200 threads at a time. The ink doesn't run out. Then draw any
  short line, or press New doodles.
- Right: "The verdict comes within two seconds, even with all the ink used, and drawing doesn't wait
  for it" (README.md).
- Seen, with Pleats at 4: after each of those, the page answered nothing for 2.6 s, and the verdict
  came only then. A friend's link took 2.7 s to open. With 75 rows between x = 100 and 2300, 22
  apart from y = 200, and Pleats at 6, the verdict took 4.0 s after New doodles and 3.8 s after
  Flip. On the same machine, 81 separate level lines or 3,000 dots took under 0.2 s.

### For the owner to decide

1. **Should a fold in bare cloth count as having every line met?** Today it doesn't, so a curtain is
   called fair even if a wrong pleating fits with no loose end. The wedge with Pleats at 3
   (`ABADAAAAAAACAAAEAAACD6EshmRMAAAEAAACD6cITiUU`) is "Fair: only the picture fits." But the drags
   42 to 40, 28 to 36, 16 to 22 and 0 to 2 fit the rail and leave no line broken. Two pegs are red,
   and the game says "Look for lines that don't meet", though there are none. A circle of radius 500
   with Pleats at 1 was like that with all ten sets of doodles that I tried. This meets the earlier
   ticket's definition of a false fit, but not the plain words of its rule.
2. **May Flip put cover on top of the drawing?** README.md allows it, and it's common. After Add
   cover and Flip, a weed touched the maker's own lines in 15 of 20 covers of the wedge, and in 10
   of 20 of a circle.
3. **The three open questions in README.md** all happen as it says.
   - Click seaweed at (1020, 1500), and cut it at 10 and 12. Flip removes the cut at 12, with a
     notice. Undo brings it back, but a second Flip doesn't. With six cuts in a covered drawing,
     none of 75 flips lost one.
   - A fish clicked at (2300, 1000) becomes two marks, so erasing its tail leaves its eye. Each such
     fish adds about 300 characters to the link.
   - With that fish and 81 lines from (10, 10) to (2390, 10), Flip is refused for lack of ink,
     though the ink hadn't run out.

## 2027-01-09, second review, at 8e00faf

I played the built site in Chromium, where the review above hadn't looked. Phones were emulated. The
numbers go on from that review's, whose bugs and questions are all still open.

Tried, and found right: 400 random steps on the eight curtains by mouse and 400 by touch, against a
model of the pleats; 450 random steps in the studio by each, across two tabs and reloads, against a
model of Undo and Redo; cover on 50 random drawings, checked by its pixels; storage that's blocked
or full; going offline; hosting in a subfolder; a drag that ends outside the window; Ctrl+Z in the
name and in the help; a name typed by an input method; and 40 quick presses of New doodles. Seven
other kinds of busy drawing paused the page for at most 1.2 s. No proved rule failed, and nothing
panicked.

### Bugs

**3. Ctrl+Z in the middle of a keyed line loses that line for good, and undoes another mark too.**

- Input: draw one line with the mouse. With the easel still focused, press Space, Right 12 times,
  and Ctrl+Z. Then press Redo.
- Right: one Undo takes back one thing, and Redo brings it back. The Undo button does so at the same
  point: it takes only the keyed line, and Redo gives both lines. The help calls Ctrl+Z "Undo", and
  gives Escape for dropping a mark. Someone who draws by keys would press it after one wrong arrow.
- Seen: both lines go. Redo brings back only the first, and is then disabled. Ctrl+Shift+Z also
  drops a keyed line, even with nothing to redo.

**4. On a small phone, "Turn your phone sideways for a closer look" halves the curtain.**

- Input: open curtain 1 on a touch screen of 320 × 568, and turn it to 568 × 320 as the page says.
  Drag from crease 6 to 12, and then drag the peg one column to the right.
- Right: the curtain is at least as large as it was upright, and the pleat slides, as it does there.
- Seen: the header and the bar leave the stage 92 pixels of height, and a column goes from 6.7
  pixels to 2.9. The peg's drag is taken for a click, and lets the pleat out. It's the same at
  592 × 336, 592 × 360 and 599 × 360, but at 600 × 360 a column is 8.2 pixels and the pleat slides.

**5. A spiky shape inside another loop is colored in with the outer one's ink.**

- Input: drag a yellow bubble from (1200, 1000) to (1900, 1000). Inside it, draw a closed red star
  with eight points, which are 600 from the middle, with its dents 300 from it. Or open this code,
  and drag from 12 to 16:
  `ACAEAAAAAAACABACAAACSwPodsPoAAADAAAiSwGQSwGQUjLTUjLTZYJAZYJAXFN1XFN1cIPocIPoXFRbXFRbZYWQZYWQUjT9UjT9SwZASwZAQ9T9Q9T9MIWQMIWQObRbObRbJYPoJYPoObN1ObN1MIJAMIJAQ9LTQ9LTSwGQSwGQABAMAC`
- Right: the star is pale red inside, as the same star is at two thirds of the size. README.md says
  that the easel colors in such a line, and that the shower shows the ink's true colors.
- Seen: it's yellow inside, on the easel and on the solved curtain. Its outline is still red.

### For the owner to decide

4. **May Add cover move every cut off the drawing?** README.md says that it may move the page's
   cuts. But they can all land on cover, and then the secret is whole on the flat curtain, where
   SPEC.md has the page spread it apart. With a bubble of radius 350 at (1200, 1000) and Pleats at
   2, the cuts are at 9 and 15, and 12 of 20 covers left neither on it. So did 14 of 20 with radius
   180 and Pleats at 4, and none with radius 500 and Pleats at 2. Each such curtain was called fair,
   with no warning. The easel does show the cuts, and they can be moved by hand.
