# Reviews

## 2027-01-09, at b887bc8

Two bugs, both in rooms that players build, and both seen on the released page in Chromium.

### 1. Among several balloons, she stays up after her grip falls below her weight

**Input.** In a new room, add a rug and set its width to 1,280. Add a balloon and press Shift+↓
twice, and do that four times, which puts all four in one place. Play. Run right for 2.5 s and left
for 1.2 s, wait 0.2 s, jump, and touch nothing more.

**Right answer.** She falls when the grip reads below "Weight 4.0 kg", at about 12.3 s. With one
balloon she does, and is on the floor 0.4 s later. SPEC.md says "She loses her hold exactly when the
displayed grip falls below her weight", and README.md that every rule holds in any room that can be
built, and that she's then seen to fall.

**What it did.** At 12.3 s the gauge stops showing a hold, but she bobs about the balloons for eight
more seconds. At 18.9 s she's still just under them, with the gauge at "Grip 2.4 kg", "Weight
4.0 kg" and "Charge 20%". She's down by 20.9 s.

The balloons needn't overlap. Add six, leave them in the row where the editor puts them, and make the
same moves. She starts to drop at 12.3 s, rises back to the balloons, and is touching them from
13.2 s to 13.8 s with a grip of 3.7 to 3.8 kg.

### 2. A radiator that stands on a rug zaps her 47 times in one pass

**Input.** In a new room, add a rug, set its width to 1,280, and add a radiator, as in case 3 of the
kilograms ticket. Play, and hold → until she has passed the radiator.

**Right answer.** One touch gives one flash, one "ZAP!" that can be read and one noise, as it does
when the radiator stands on bare floor.

**What it did.** It started 47 noises in 0.4 s, which peaked at 0.39 of full volume, against 0.07 for
one zap. The flashes and words pile up into solid yellow smears that hide much of the radiator, and
"ZAP!" can't be read. Her charge is rightly dropped.

### For the owner to decide

- On a short upright touch screen the pads run off the bottom, though the page can be scrolled. Of
  their 88 pixels, 47 show at 320 by 454, 57 at 412 by 520, and 30 at 600 by 600.
- If a number is typed in the editor without Enter, the next drag saves it but moves nothing. The
  drag has to be made again.
- Heaps built in one place don't spread out if they're against the ceiling, as with three of one
  piece on a shelf that's 640 high. They're still counted.
- If a link is opened and won, and Back is then pressed, the visitor's record is gone without a
  question. README.md says so.

### Tried, and found nothing

- **Rules.** Five minutes of random keys on the page, in copies of the six rooms and in a room with
  12 drifting balloons and 200 pieces. In every frame the foam added up, and the gauge showed a hold
  exactly when the grip read at least her weight. The referee passed 1.8 million ticks in 400 random
  rooms, and all 37 winners stayed on the wardrobe.
- **Editor.** Empty, huge, fractional and negative numbers, odd names, Escape and a dialog during a
  drag, drags by touch, 105 changes undone and redone, double clicks, and a 31st room.
- **Saving.** Two tabs changing and deleting one room, a save that fails and then works, reloads, and
  damaged records beside good ones.
- **Links.** Cut short, lengthened, with a stray `%` or `#`, with a huge time, pasted over an open
  page, with Back and Forward, and kept twice.
- **Screens.** The gauges' figures fit on about 100 sizes, by mouse and by touch. The arrow cleared
  the signs on the first screen of three upright phones.

Not tried: any other browser, or a real phone.
