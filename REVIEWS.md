# Reviews

## 2027-01-09, at b887bc8

Two bugs, both in rooms that players build, and both seen on the released page in Chromium.

### 1. Among several balloons, she stays up after her grip falls below her weight

**Input.** In a new room, add a rug and set its width to 1,280. Add a balloon and press Shift+↓
twice, and do that four times, which puts all four in one place. Play. Run right for 2.5 s and left
for 1.2 s, wait 0.2 s, jump, and touch nothing more.

**Right answer.** She falls when the grip reads below "Weight 4.0 kg", at about 12.3 s. With one
balloon she does, and is on the floor 0.4 s later. SPEC.md says "She loses her hold exactly when the
displayed grip falls below her weight", and README.md that every rule holds in any room that can be
built, and that she's then seen to fall.

**What it did.** At 12.3 s the gauge stops showing a hold, but she bobs about the balloons for eight
more seconds. At 18.9 s she's still just under them, with the gauge at "Grip 2.4 kg", "Weight
4.0 kg" and "Charge 20%". She's down by 20.9 s.

The balloons needn't overlap. Add six, leave them in the row where the editor puts them, and make the
same moves. She starts to drop at 12.3 s, rises back to the balloons, and is touching them from
13.2 s to 13.8 s with a grip of 3.7 to 3.8 kg.

### 2. A radiator that stands on a rug zaps her 47 times in one pass

**Input.** In a new room, add a rug, set its width to 1,280, and add a radiator, as in case 3 of the
kilograms ticket. Play, and hold → until she has passed the radiator.

**Right answer.** One touch gives one flash, one "ZAP!" that can be read and one noise, as it does
when the radiator stands on bare floor.

**What it did.** It started 47 noises in 0.4 s, which peaked at 0.39 of full volume, against 0.07 for
one zap. The flashes and words pile up into solid yellow smears that hide much of the radiator, and
"ZAP!" can't be read. Her charge is rightly dropped.

### For the owner to decide

- On a short upright touch screen the pads run off the bottom, though the page can be scrolled. Of
  their 88 pixels, 47 show at 320 by 454, 57 at 412 by 520, and 30 at 600 by 600.
- If a number is typed in the editor without Enter, the next drag saves it but moves nothing. The
  drag has to be made again.
- Heaps built in one place don't spread out if they're against the ceiling, as with three of one
  piece on a shelf that's 640 high. They're still counted.
- If a link is opened and won, and Back is then pressed, the visitor's record is gone without a
  question. README.md says so.

### Tried, and found nothing

- **Rules.** Five minutes of random keys on the page, in copies of the six rooms and in a room with
  12 drifting balloons and 200 pieces. In every frame the foam added up, and the gauge showed a hold
  exactly when the grip read at least her weight. The referee passed 1.8 million ticks in 400 random
  rooms, and all 37 winners stayed on the wardrobe.
- **Editor.** Empty, huge, fractional and negative numbers, odd names, Escape and a dialog during a
  drag, drags by touch, 105 changes undone and redone, double clicks, and a 31st room.
- **Saving.** Two tabs changing and deleting one room, a save that fails and then works, reloads, and
  damaged records beside good ones.
- **Links.** Cut short, lengthened, with a stray `%` or `#`, with a huge time, pasted over an open
  page, with Back and Forward, and kept twice.
- **Screens.** The gauges' figures fit on about 100 sizes, by mouse and by touch. The arrow cleared
  the signs on the first screen of three upright phones.

Not tried: any other browser, or a real phone.

## 2027-01-09, at 800f2cf

A second look, at what the review above left. Three more bugs, worst first and numbered on from its
two. All are in rooms that players build, and were seen on the released page in Chromium.

### 3. Ctrl+Z after typing a number seems to undo it, but the records stay lost

**Input.** In a new room, set the wardrobe's height to 200, add boxes, and press Shift+→ seven times.
Play, and win by holding → for 1.8 s and then Space as well. Press Edit, which shows "Fastest 3.0 s".
Select the boxes, type 200 for their width, press Enter, and press Ctrl+Z. Then press Share.

**Right answer.** The boxes are 120 wide again, the record is back, and Share gives a link. README.md
gives Ctrl+Z as Undo, and says that Undo brings the records back.

**What it did.** The field went back to 120, while the boxes were still drawn 200 wide. On the press
of Share they shrank to 120, so the room was exactly the one that had been won. But it read "Not won
yet", and Share said that it must be won first. Two presses of the Undo button would still bring the
record back, but after a reload it was gone for good.

It can leave the layout wrong too. Copy the attic, type 100 for the shelf's width, and press Enter,
Ctrl+Z and Play. The shelf is 470 wide again, but its rug is on the floor.

### 4. Under a balloon, she sinks through the top of the wardrobe and doesn't win

**Input.** In a new room, add a balloon, and press Shift+→ ten times and ↓ twice, which puts it over
the cushion. Add boxes, and press Shift+→ seven times. Add a rug and set its width to 1,280, and set
the wardrobe's height to 200. Play. Hold → for 1.8 s, then Space as well for 1.5 s, and let go.

**Right answer.** She wins as her feet come down on the wardrobe, at about 3.1 s. README.md says that
she lands on furniture from above, and wins on top of the wardrobe. Without the balloon, the same
keys win in 3.0 s.

**What it did.** At 2.7 s she's holding the balloon, right over the cushion, with her feet 20 units
above the wardrobe's top. She sinks through it, and hangs in front of the doors. At 5.0 s she slips,
and falls to the floor. There's no win.

### 5. Foam that piles up against low furniture never comes to rest

**Input.** In a new room, add a rug and set its width to 1,280. Add boxes and set their height to 10.
Add foam and set it to 100 pieces, and add a radiator. Play, hold → for 4 s, and touch nothing more.

**Right answer.** The foam settles, as it does when the boxes are 100 high. SPEC.md has a radiator
leave a pile, and nothing is pulling on it.

**What it did.** Three minutes later, with no charge and the cat at the far wall, 39 of the 100 pieces
were still hopping at the two ends of the boxes. Each rolls toward them, and jumps back 10 units up
and 10 out, about three times a second. With boxes 30 high, 12 do it. No piece is lost. Some foam
also failed to settle in 25 of 500 rooms from the tests' own `random_layout`.

### For the owner to decide

- Each repeat of a held arrow counts as one of Undo's 100 changes. Holding → to take a balloon 1,110
  units across a room that had been won left Undo unable to bring back its place or the record.
- A name that's typed without Enter is lost on a reload, though the editor reads "Saved".
- With storage blocked, Keep says "It's now in Your rooms." beside the notice that nothing could be
  saved, and takes the link out of the address bar.
- Running along a rug under a balloon that's 100 above the floor, she catches it and slips six times
  in 0.3 s, with a noise for each.
- In high contrast (forced colors) the gauges' bars vanish. Their figures remain.
- On a Russian keyboard layout, the R key doesn't restart.

### Tried, and found nothing

- **The six rooms.** In 8,700 random runs from every stage of their wins, she never sank through a
  ledge, the foam always settled, and there was no burst of zaps or slips.
- **Keys.** The arrows, letters and Delete in the editor's list, its switch, and the keys after the
  focused button has gone.
- **Touch.** Two thumbs, turning the phone while they're down, and a touch that's cancelled.
- **A link's finish card,** which is the longest, on 17 sizes from 320 by 568 to 2,560 by 1,080, by
  mouse and by touch. It did run out of space at 427 by 240.
- **Load.** With 12 drifting balloons, 12 cat trees and 200 pieces, the clock kept time for 80 s.
  Memory hardly grew in that time, or in 30 trips through the house and the editor.

Not tried: any other browser, a real phone, or a screen reader.
