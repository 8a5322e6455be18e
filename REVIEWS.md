# Reviews

## 2027-01-09, of commit 92a1e66

I played the built site in Chromium, with real mouse, touch and key events. I tried double clicks,
held keys, phone and tablet sizes, odd names and addresses, two tabs, full storage, damaged saves, a
killed browser, a save from before the stud book, a rollback, and a full hutch with a book of 1,000.
In about 660 random moves, no genes changed, hair grew only at visits, and each repeated haircut's
lengths, cost and message agreed with a separate model. Nothing panicked. I found two bugs.

Each input starts from a new game. Points are pixels in a window of 1280 by 800.

### Bug 1: a double click on a dialog's button cuts the animal behind it

**Input.** Choose Biscuit, the Left view and Trim. Take his portrait, and let one visit pass. Enlarge
the portrait, press "Give Biscuit this haircut", and double-click "Cut it", with 150 ms between clicks.

**Right answer.** As in the ticket's case 1, every lock has the portrait's length, and his patience is
101. The player only answered a question, and never aimed the scissors. A cut can't be undone.

**What it did.** It also cut 72 locks on his rump from as much as 56 mm to 15 mm, and saved that. His
patience was 97. The message still said "560 locks were changed. The haircut matches the portrait."

With Trim in hand, I saw the same in three other ways:
- In the first view, on an 820 by 1180 tablet, a double tap on "Cut it" cut 9 more locks to 15 mm.
- On a 390 by 780 phone, choose Biscuit and Trim, press Next visit, and double-tap "Carry on". That
  cut 28 locks to 15 mm, with no message.
- In the Left view, find Biscuit a new home, and double-click "Say goodbye". That cut 53 of
  **Clementine's** locks to 15 mm, though she had never been chosen for a trim.

### Bug 2: Untie lets down a hidden braid, in place of the one that's pressed

**Input.** Choose Biscuit, Top and Braid. Drag from (520, 470) to (520, 560), for a red braid on his
right. Choose the teal ribbon and drag from (520, 325) to (520, 235), for one on his left. He now has
Pigtails. Choose Untie and the Left view, which shows only the teal braid, and click it at (595, 365).

**Right answer.** The teal braid is untied, and the red one stays. The hint says "Press a braid to let
it down."

**What it did.** The teal braid stayed. The red one, out of sight behind his body, was untied, at a
cost of 5 patience. That happened down the top of the plait, from y = 345 to 369.

With only the red braid tied, the Left view shows no braid at all. A click on his flank at (595, 340)
should say "There's no braid there", and it untied the red braid.

### For the owner to decide

I saw each of these. README.md names them, or they could fairly be wanted, but they can hurt a player.

- **The haircut's question doesn't warn that the animal will walk away.** Take portraits of Clementine
  and Pepper, and let one visit pass. Give Pepper her own haircut, and then Clementine's. After the
  usual question she leaves, 693 locks in, and is wary of the scissors. By hand, a player can watch the
  bar and stop. Nor does the question say when the haircut can't match, since locks are too short.
- **A damaged save loses the whole herd or album.** A herd that was cut short became a new game, and
  one bad lock in one portrait emptied the album. There's a notice, but no way to get either back.
- **So does a rollback.** After one visit in the version before the stud book, today's version opened
  with just the founders, and no notice. The real herd was still under `herd.unread`. When a tab of
  today's version was open meanwhile, the herd survived.
- **Unsaved work can be lost.** With storage full, an adoption and a visit were lost on a reload, after
  a warning. If another tab saves first, this one can never save its herd, even once there's room.
- **A browser that's killed in the middle of a stroke** loses the whole stroke.
- **On a phone 360 pixels wide or less, "Cut it" opens partly over "Give Biscuit this haircut".** A
  quick double tap is ignored, but a second tap there after 0.6 s is a yes.
