# Reviews

Bugs 1 to 4 below, and the cuts from zooming or scrolling, have since been fixed.

## 2027-01-09, of commit 92a1e66

I played the built site in Chromium, with real mouse, touch and key events. I tried double clicks,
held keys, phone and tablet sizes, odd names and addresses, two tabs, full storage, damaged saves, a
killed browser, a save from before the stud book, a rollback, and a full hutch with a book of 1,000.
In about 660 random moves, no genes changed, hair grew only at visits, and each repeated haircut's
lengths, cost and message agreed with a separate model. Nothing panicked. I found two bugs.

Each input starts from a new game. Points are pixels in a window of 1280 by 800.

### Bug 1: a double click on a dialog's button cuts the animal behind it

**Input.** Choose Biscuit, the Left view and Trim. Take his portrait, and let one visit pass. Enlarge
the portrait, press "Give Biscuit this haircut", and double-click "Cut it", with 150 ms between clicks.

**Right answer.** As in the ticket's case 1, every lock has the portrait's length, and his patience is
101. The player only answered a question, and never aimed the scissors. A cut can't be undone.

**What it did.** It also cut 72 locks on his rump from as much as 56 mm to 15 mm, and saved that. His
patience was 97. The message still said "560 locks were changed. The haircut matches the portrait."

With Trim in hand, I saw the same in three other ways:
- In the first view, on an 820 by 1180 tablet, a double tap on "Cut it" cut 9 more locks to 15 mm.
- On a 390 by 780 phone, choose Biscuit and Trim, press Next visit, and double-tap "Carry on". That
  cut 28 locks to 15 mm, with no message.
- In the Left view, find Biscuit a new home, and double-click "Say goodbye". That cut 53 of
  **Clementine's** locks to 15 mm, though she had never been chosen for a trim.

### Bug 2: Untie lets down a hidden braid, in place of the one that's pressed

**Input.** Choose Biscuit, Top and Braid. Drag from (520, 470) to (520, 560), for a red braid on his
right. Choose the teal ribbon and drag from (520, 325) to (520, 235), for one on his left. He now has
Pigtails. Choose Untie and the Left view, which shows only the teal braid, and click it at (595, 365).

**Right answer.** The teal braid is untied, and the red one stays. The hint says "Press a braid to let
it down."

**What it did.** The teal braid stayed. The red one, out of sight behind his body, was untied, at a
cost of 5 patience. That happened down the top of the plait, from y = 345 to 369.

With only the red braid tied, the Left view shows no braid at all. A click on his flank at (595, 340)
should say "There's no braid there", and it untied the red braid.

### For the owner to decide

I saw each of these. README.md names them, or they could fairly be wanted, but they can hurt a player.

- **The haircut's question doesn't warn that the animal will walk away.** Take portraits of Clementine
  and Pepper, and let one visit pass. Give Pepper her own haircut, and then Clementine's. After the
  usual question she leaves, 693 locks in, and is wary of the scissors. By hand, a player can watch the
  bar and stop. Nor does the question say when the haircut can't match, since locks are too short.
- **A damaged save loses the whole herd or album.** A herd that was cut short became a new game, and
  one bad lock in one portrait emptied the album. There's a notice, but no way to get either back.
- **So does a rollback.** After one visit in the version before the stud book, today's version opened
  with just the founders, and no notice. The real herd was still under `herd.unread`. When a tab of
  today's version was open meanwhile, the herd survived.
- **Unsaved work can be lost.** With storage full, an adoption and a visit were lost on a reload, after
  a warning. If another tab saves first, this one can never save its herd, even once there's room.
- **A browser that's killed in the middle of a stroke** loses the whole stroke.
- **On a phone 360 pixels wide or less, "Cut it" opens partly over "Give Biscuit this haircut".** A
  quick double tap is ignored, but a second tap there after 0.6 s is a yes.

## 2027-01-09, a second look, of commit 483b02d

The code is the same as above, so I looked elsewhere, again in the built site in Chromium. I found
two more bugs, both smaller than those above. Neither breaks a proved rule, and nothing panicked.

- **Input:** two mouse buttons, the wheel, a pinch, a release outside the table, a very long stroke,
  the tool keys from many places and inside dialogs, and a double tap on a row of Best pairs.
- **The browser:** Back after playing in another tab, going offline, storage that's blocked or
  cleared, a reload straight after a stroke, dark mode, and a phone on its side.
- **Breeding:** after 30 visits of pairing, adopting and rehoming, the stud book's 97 pages and 281
  whorls agreed with the save, and memory had barely grown. In a full hutch, 36 figures in Best pairs
  agreed with the nursery's. The founders' odds were within 15 in 1,000 of their real litters.
- **Aim:** from six sides of the founders, the scissors reached no lock that the body wholly hides.

Each input starts from a new game. Points are pixels in a window of 1280 by 800, unless it says otherwise.

### Bug 3: the scissors go on cutting after the left button is let go

**Input.** Choose Biscuit, the Left view and Trim. Press the left button at (500, 400), press the
right one too, and let go of the left. Move to (700, 400), and let go of the right.

**Right answer.** The stroke ends when the left button is let go, so 18 locks are cut, as by a click
there. The right button doesn't groom, and a cut can't be undone.

**What it did.** It cut 71 locks to 15 mm, in a stripe along his flank, and saved that.

It cut the same 71 with no button down at all, when I pressed the left button and then moved the
mouse without sending the page a release. A context menu may swallow a release in that way, but
Chromium has no such menu here, so I haven't seen that.

### Bug 4: Braid refuses long, loose hair, and gives a reason that isn't true

**Input.** Let three visits pass. Choose Biscuit, the Left view and Braid. Drag from (790, 520), in
the hair that hangs from his rump, to (830, 580).

**Right answer.** A braid is tied, since the hint says "Take hold of long hair", or else the page says
to take hold nearer the skin. Trim finds 59 locks at that point, all loose, unmatted and 95 mm long.

**What it did.** It tied nothing, and said "A braid needs loose hair that's at least 35 mm long, and
not matted." That sends the player off to comb or to wait, and neither is the trouble. It said the
same at (620, 550), (700, 550) and (760, 540), all along the hem of his coat.

### For the owner to decide

I saw each of these too. README.md names them, or they could fairly be wanted.

- **With Trim in hand, zooming or scrolling can cut.** On a 390 by 780 phone, a pinch on Biscuit
  didn't zoom, and cut 74 locks. At 900 by 700, pressing on him at (420, 500), turning the wheel one
  notch and moving one pixel cut 62 locks, where a click cuts 26.
- **A pairing is for good, and nothing asks first.** On a 390 by 780 phone, follow the link to Best
  pairs and tap "Clementine and Truffle". The page jumps, and puts their Pair button under the finger.
  A quick double tap is ignored, but a second tap after 0.7 s paired them.
- **With storage nearly full, half of a visit is saved.** The guest book moved on, while the week and
  the three pups that it brought weren't saved. A new tab showed the next visitor, and no pups. The
  first tab did say "Not saved".
- **Two tabs that adopt at the same instant lose one of the animals,** with no warning. That happened
  in three tries of three, but it took scripted clicks.
- **On a phone on its side, 780 by 390, an enlarged portrait opens with its top 30% scrolled out of
  sight.** The report of a visit with a litter opens with half of its heading hidden.
