# Reviews

## 2027-01-08, of d02137a

One small bug, in saving. None was found in the rules or in late presses. Times below are seconds
from the start of play.

### What was tried

- **The built page in Chromium,** for 40 nights over the five balls. Their 503 presses, 178 of them
  late, agreed with a separate model of the rules on attachments, drops, the ring, wishes, hearts,
  the rosette and the paper's notices.
- **The rules alone,** on 12,000 seeds at each ball. A player who presses 0.2 seconds into every gold
  gaze won them all, and won 1,500 more at each ball after up to five wild presses.
- **Odd use:** negative, huge and malformed seeds, double clicks and taps, Escape over and over, Caps
  Lock, keys after a click on the room, and each screen from 320 to 1,366 pixels wide.
- **Saving:** a reload straight after a win, full storage (the page warns), a rating edited by hand,
  and a killed browser.

Nobody listened to the sound, and no other browser was tried.

### Bug

**1. A win is lost, without a word, if the browser is killed in the next few seconds.**

- Input: at the Vicarage Hop with `?seed=5`, press Space on four gold gazes, which earns three hearts
  and the rosette. Kill Chromium (SIGKILL) 1 or 3 seconds later, while the ring is dancing. Open the
  page again in the same profile.
- Right answer: three hearts and the rosette. README.md says "It's saved at once. Hearts and rosettes
  are never lost", and the second was a must in the owner's ticket on wishes.
- What it did: the Hop had no hearts and no rosette, in three tries of three. What had been saved
  on an earlier visit was still there. The win survived a kill after 7 or 8 seconds, and a reload.

### For the owner to decide

1. **A late press often misses the wish that it was meant for.** This is the ticket's rule, but it's
   common. A press 0.1 seconds after a gold gaze with a tick finds the gaze gold on someone else 13%
   of the time at the Hop, and 47% at the Winter Gala and the Royal Ball. More rarely (18 times in
   5,050), a gold flash that's too short to notice takes over the allowance. At the Royal Ball with
   `?seed=110`, Mr. Dactyl's tick on Dame Hilda ends at 1.68, and he's gold on Lord Tuppence for one
   frame. A press at 1.78 has him adore Lord Tuppence. Should the gaze with the tick win?
2. **The wait for gold can be over a minute.** README.md says that it has no limit. At the Winter
   Gala with `?seed=1598`, press 0.2 seconds into each gold gaze. After nine splashes there's no gold
   from 34 to 101, which is half the night. The waiter makes six stops in that time for guests who
   have none to offer. The night can still be won. Should he go first to the guest who'd close the ring?
3. **On a phone, tapping on can throw away the paper.** At 390 by 664, "Play again" comes up just
   where Splash was, 2.5 seconds after the last drop. Someone who's still tapping there starts a new
   night as the paper arrives, and can't get it back. Should it ignore its first moments, as the
   hostess's card does?
4. **One bad saved rating clears the hearts of every ball,** as README.md says. With
   `{"ratings":{"royal":3,"winter":4}}` the Royal Ball shows none, and there's no notice. It takes
   editing by hand, and the old text is kept under `diary.unread`.

## 2027-01-08, of 20c413c

This one looked where the review above didn't. It found two bugs, and neither loses anything that's
saved. Times are seconds from the start of play.

### What was tried

- **Second chances, on the rules alone.** A player who makes up to six wild presses, and then takes
  each gold gaze or tick that brings the rosette closer, earned it on 14,311 nights of 14,500. The
  longest waits among the rest led to bug 1 and question 1. When the waiter did stop for a guest with
  a match to make, their eye found the intended in all but 17 of 65,264 stops.
- **Touch, in Chromium's emulation of a phone:** flicks, two fingers, long presses on the room and
  outside the pause screen, and taps on the edge of Splash.
- **The browser:** Back after a win and during a night, storage that's blocked (the page warns),
  forced colors, a window as small as 200% zoom leaves, and 100 restarts (memory levels off).
- **Keys:** held with Shift or Ctrl, the keypad's Enter, and a Russian layout.
- **The sound, by measuring it.** It's silent when muted, when paused and on the paper. It doesn't
  clip, even with 18 drops poured at once. Still nobody has listened to it.

No real phone or other browser was tried. Three things were too small to count. Large text (24 pixels)
runs the scores' labels together at 390 pixels wide, the P key doesn't pause on a Russian layout, and
Shift+Space presses Pause when that has the focus.

### Bugs

**1. A guest who's owed a second chance can go the whole night without one.**

- Input: at the Vicarage Hop with `?seed=9`, the Bishop of Snood must adore Colonel Bluster. Press at
  1.5, as the Duchess of Crumb looks at the waiter. Press at 3.7, on the Bishop's gold gaze at the
  Duchess. Then wait for his tick.
- Right answer: the waiter stops for the Bishop, whose eye rests on the Colonel. README.md and the
  ticket on wishes both say that he "also stops for a guest who should adore someone and doesn't".
- What it did: there was no tick in the 86 seconds until dawn, while the other three guests had 27
  gold gazes. `?seed=23` does the same, with presses at 1.6 and 3.0.
- It can take just one press, as in that ticket's case 3. At the Hop with `?seed=994`, press at 1.5
  (1.47 to 1.53), on Admiral Fathom's gold gaze at Lady Marzipan. He too had no tick before dawn.
- How often: the table is from the rules alone. The guest takes a gold gaze on the wrong one in the
  first 30 seconds, and nothing more is pressed. It counts the nights with no later stop for them.

  | The wrong one adores | Vicarage Hop | Rose Soirée |
  |-|-|-|
  | nobody | 57 of 4,277 | 234 of 2,832 |
  | the coat rack | 38 of 2,686 | 256 of 1,481 |
  | the wallpaper | 97 of 2,946 | 386 of 1,868 |
  | the waiter | 2,592 of 2,641 | 2,001 of 2,035 |

- A player who stops waiting can still recover. With `?seed=9`, splashing the Duchess again at 23
  was followed by the Bishop's tick at 63, and by the rosette. Nothing tells the player to do that.

**2. A touch that stops the page from scrolling spills a drop.**

- Input: on a touch screen of 390 by 664, start the Royal Ball with `?seed=3`. Flick the room upward,
  toward the dance card. While the page is still gliding, touch the room to stop it.
- Right answer: 18 drops. README.md says that "scrolling and zooming spill nothing", and Chromium
  doesn't take that touch for a tap: it sends no click, as it does once the page is at rest.
- What it did: 17 drops, in five tries of five, with the touch 0.05 to 0.2 seconds after the flick.
  One wasted drop costs the third heart.

### For the owner to decide

1. **Gold and ticks alone can lead to a dead end for the rosette.** At the Hop with `?seed=161`,
   Madame Vibrato must adore Dame Hilda. Splash Hilda to Madame (gold), Madame to Hilda (a tick),
   the Admiral to Hilda (gold) and the Widow to the Admiral (gold). None shows a cross, the wish is
   granted, and 6 drops and 63 seconds are left. From then on the only gold is Madame's, which closes
   the ring and spoils the wish. Two splashes would earn the rosette (the Admiral to Madame, and Hilda
   to the Widow), but by the rules the waiter has no reason to stop for either guest. Should he?
2. **A tap on the room with two fingers pours two drops.** The ticket says that a press pours at most
   one. Should fingers that are down together count as one press?
