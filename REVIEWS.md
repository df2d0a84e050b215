# Reviews

## 2027-01-08, of d02137a

One small bug, in saving. None was found in the rules or in late presses. Times below are seconds
from the start of play.

### What was tried

- **The built page in Chromium,** for 40 nights over the five balls. Their 503 presses, 178 of them
  late, agreed with a separate model of the rules on attachments, drops, the ring, wishes, hearts,
  the rosette and the paper's notices.
- **The rules alone,** on 12,000 seeds at each ball. A player who presses 0.2 seconds into every gold
  gaze won them all, and won 1,500 more at each ball after up to five wild presses.
- **Odd use:** negative, huge and malformed seeds, double clicks and taps, Escape over and over, Caps
  Lock, keys after a click on the room, and each screen from 320 to 1,366 pixels wide.
- **Saving:** a reload straight after a win, full storage (the page warns), a rating edited by hand,
  and a killed browser.

Nobody listened to the sound, and no other browser was tried.

### Bug

**1. A win is lost, without a word, if the browser is killed in the next few seconds.**

- Input: at the Vicarage Hop with `?seed=5`, press Space on four gold gazes, which earns three hearts
  and the rosette. Kill Chromium (SIGKILL) 1 or 3 seconds later, while the ring is dancing. Open the
  page again in the same profile.
- Right answer: three hearts and the rosette. README.md says "It's saved at once. Hearts and rosettes
  are never lost", and the second was a must in the owner's ticket on wishes.
- What it did: the Hop had no hearts and no rosette, in three tries of three. What had been saved
  on an earlier visit was still there. The win survived a kill after 7 or 8 seconds, and a reload.

### For the owner to decide

1. **A late press often misses the wish that it was meant for.** This is the ticket's rule, but it's
   common. A press 0.1 seconds after a gold gaze with a tick finds the gaze gold on someone else 13%
   of the time at the Hop, and 47% at the Winter Gala and the Royal Ball. More rarely (18 times in
   5,050), a gold flash that's too short to notice takes over the allowance. At the Royal Ball with
   `?seed=110`, Mr. Dactyl's tick on Dame Hilda ends at 1.68, and he's gold on Lord Tuppence for one
   frame. A press at 1.78 has him adore Lord Tuppence. Should the gaze with the tick win?
2. **The wait for gold can be over a minute.** README.md says that it has no limit. At the Winter
   Gala with `?seed=1598`, press 0.2 seconds into each gold gaze. After nine splashes there's no gold
   from 34 to 101, which is half the night. The waiter makes six stops in that time for guests who
   have none to offer. The night can still be won. Should he go first to the guest who'd close the ring?
3. **On a phone, tapping on can throw away the paper.** At 390 by 664, "Play again" comes up just
   where Splash was, 2.5 seconds after the last drop. Someone who's still tapping there starts a new
   night as the paper arrives, and can't get it back. Should it ignore its first moments, as the
   hostess's card does?
4. **One bad saved rating clears the hearts of every ball,** as README.md says. With
   `{"ratings":{"royal":3,"winter":4}}` the Royal Ball shows none, and there's no notice. It takes
   editing by hand, and the old text is kept under `diary.unread`.
