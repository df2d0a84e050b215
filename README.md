# Smitten With the Coat Rack

A one-button game. You are a waiter circling a ballroom with a love potion. A press splashes the
nearest guest, who falls for the first thing they see and follows it about. Good timing makes a chain
of admirers, and bad timing makes a queue for the coat rack. Close the whole party into one dancing
ring before dawn, in a way that pleases the hostess if you can, and read all about it in the morning
paper.

    stet run --watch    # serves it at http://127.0.0.1:8080 (needs Node 22.15 or later)
    stet test           # the page's tests need Chromium, and --scripts adds those in test/
    stet release        # writes the site to site/dist

It's written in Stet, whose pages are experimental. It has been tried only in Chromium, and nobody
has yet listened to its sound.

## How to play

Press **Space**, click the room or tap **Splash**. **P** or **Escape** pauses, and **M** mutes. A tap
on the room counts too, but only as your finger lifts, so that scrolling and zooming spill nothing.
Nor does a touch that lands on the room or on Splash while the page is gliding, or within about a
tenth of a second after. No press counts for 0.4 seconds after play starts or resumes. In play, Space
always splashes, even when Pause or the sound button has the focus, and Enter presses the button.
Two fingers on the room pour two drops.

The morning paper ignores taps and clicks until it has been up for 0.4 seconds with none, so that
tapping on can't throw it away. From then on they all count. Keys work on it at once.

The waiter dawdles beside any guest who still needs a match, and the scent sets that guest looking
round the room. An arrow shows their gaze. It turns gold and solid on someone who would bring the
ring closer, and that's the moment to press. If you miss, he'll be round again. A gold gaze may be
cut short, as when someone walks across it, and the wait for one has no limit.

The season has five balls, of 4 to 12 guests, whose glances get shorter. Each has a time limit and
six drops to spare. A closed ring earns one heart, two if at most two drops were wasted, and three if
none were. Your best is kept in the browser. Add `?seed=7` to the address to get the same guests and
wishes each time.

## A press that's a moment late

- **A press is late** if it comes within a quarter of a second after a gold gaze ends, and lands on
  the same guest. That holds at every ball, for keys, clicks and taps alike.
- **The guest looks back** as the drop lands, and falls for the one that their gold gaze was on. It's
  an ordinary splash in all else. It costs one drop, does for the wishes what that gaze said it would,
  and counts for hearts, the rosette and the paper.
- **Nobody looks back through anything.** The guest turns to face that one's middle. If something else
  would then be first in their line of sight, they don't turn, and the press isn't late.
- If by then the guest's gaze is gold again, or says that it would grant a wish, the press isn't late.
  It takes what they see now, as every other press does.
- Only gold gazes are forgiven, and only the latest one. Any splash ends the allowance, and a gaze
  that ends in a splash leaves none.
- The quarter second runs on the party's clock, and ends with the night.
- Nothing shows it. The arrow and the words beside Splash are always about what the guest sees now.

## The hostess's wishes

- **A match,** "A must adore B", is granted while A adores B. B adoring A doesn't count. **A feud,**
  "Keep C and D apart", is granted while neither adores the other.
- The five balls have 1, 1, 2, 2 and 3 matches, and 0, 1, 1, 2 and 2 feuds. No guest is named in two
  wishes, and one ring of the whole party can always grant them all. They're drawn afresh for each
  night, and stay fixed through it. The party behind the invitation has none.
- **Each night opens on her card.** The party and the clock wait until you go on, with the same
  button, and that press pours nothing. The dance card and the pause screen say which wishes are
  granted just now.
- **Both guests of a wish wear its badge,** which has the wish's number. An arrow must adore its
  circle, and two spiky stars are a feud. Badges and gold hearts are worn below the chin, so they hide
  no face, though someone who stands in front may hide them.
- **Gold knows nothing of wishes,** so choosing among gold gazes is your job. But when splashing the
  guest at the tray would grant a wish, or spoil one that's granted, the arrow and the words beside
  Splash say which, gold or not, with a tick or a cross. Gold and ticks alone needn't lead to the
  rosette: you can end up where the only gold gaze spoils a wish.
- **There are second chances.** The waiter also stops for a guest who should adore someone and
  doesn't, or who adores their enemy. At the tray, a guest's eye seeks out the one that they're
  wished to adore, and rests there for twice the usual glance. Ignoring the wishes leaves time to win.
- **With no further press, a second chance comes within a minute,** at least 19 times in 20, whatever
  anyone adores. If 35 seconds pass with no splash and no turn at the tray for a guest who's owed one,
  they're fetched: they're the waiter's next stop, and come to him from anywhere in the room. The one
  who has waited longest goes first, and he stays only for that chance. It shows as a tick, except
  between two enemies who adore each other (see "Where the brief was silent").
- **Closing the ring with every wish granted earns that ball's rosette,** however many drops it took.
  It's saved at once. Hearts and rosettes are never lost, and a win that's a second old outlasts a
  browser that's killed. It may then take a moment to show on the invitation.
- The invitation suggests the first ball that hasn't been won, then the first without a rosette, and
  then the first with the fewest hearts.
- Won or lost, the paper and the copied column report each wish as the night left it. The night that
  earns the last of the five rosettes brings the waiter a grand farewell, and from then on the
  invitation says that the season is complete.

## The rules that it keeps

These are proved, within the limits that are listed after them:

- **Each guest adores at most one thing,** and never themself. It's what their last splash had them
  fall for. A splash replaces that guest's attachment and nobody else's, and the passing of time
  changes none.
- **A splash lands on the nearest guest.** No other is closer to the waiter in a straight line.
- **The choice is the nearest thing in their line of sight,** out of all the guests, the props and
  the waiter, each a disc of its own size. The line ends on that thing's edge, and passes through
  nothing on the way. It's the wallpaper only when the line meets nothing. That holds for every
  splash as its drop lands. A late press turns that one guest first, and no splash moves anyone.
- **A press is late exactly when the rules above say so,** with the quarter second measured to the
  nearest sixtieth. A press on gold or on a tick is never late, and nor is one straight after a splash.
- **A late press has the same result as one in time:** the same attachments, drops, ending, hearts
  and rosette. It does for the wishes just what the gold gaze said it would.
- **Only guests in a closed loop count toward the ring,** and no closed loop is larger than the ring.
  The night is won exactly when the whole party is in it.
- A night that isn't won ends when the last drop is poured or the time is up, and no sooner. No more
  drops are poured than the glass holds, and none after the night has ended.
- **The column has one notice for each guest,** which holds just what they fell for, in order, and
  ends with what they adore. Falling for the same thing twice running is told once.
- **Gold means that a splash would help,** by the game's count of the splashes still needed to close
  the ring. A gaze is gold exactly when the guest at the tray is the nearest, and falling for the one
  they see would lower that count. A press on gold does lower it, and so does a late one.
- A night earns the hearts that are described above, and recording it never lowers the best rating
  of any ball.
- **A night's wishes never clash:** some ring of the whole party grants them all. Each ball has its
  number of matches and feuds, no guest is named in two, and they stay fixed through the night. A
  match and a feud are granted just as described above.
- **A night earns the rosette exactly when the ring closes with every wish granted.** Recording it
  adds that ball's rosette and takes none away. The farewell is due only for a new one that makes five.
- Unless the press is late, a splash on the guest at the tray grants a wish exactly when there's a
  tick, and spoils one exactly when there's a cross.
- Wins are saved in two places, and putting those together gives each ball its better rating, and its
  rosette if either has it.
- The ball that's suggested is the one described above.

The proofs stop here:

- They say what happens when the game carries on, and not that it never stops with an error.
- Nothing proves that a night can be won in time, or its rosette earned. Whom the waiter stops for,
  and where they look, are only tested, so a gaze that you need may be slow to come.
- The proofs on distance and sight allow for rounding. Three things are left to tests: that everyone
  stays in the room, that the line of sight points the way a guest faces, and what a guest sees while
  standing on top of something.
- That the game's count of splashes needed is the true fewest is only tested. It's compared with a
  search for every party of up to six, and for random parties of up to twelve.
- Putting a notice into words is only tested, with random nights of up to eighteen drops. So are the
  headline, the order of the notices and the reports on the wishes.
- No proof covers the page: what it draws, that a press or a win reaches the rules, and that hearts
  and rosettes reach the browser's storage and come back.

These are only tested too:

- Sight agrees with walking forward until you touch something, in random rooms. Each thing's width is
  checked from the far wall.
- Guests follow and face what they adore, loops dance, and everyone stays in the room. A guest who
  looks back faces the other's middle.
- The quarter second's last step counts, and the next one doesn't. A press at every step of twenty
  nights agrees with a plain model of the rule.
- Left alone at the Rose Soirée, the waiter averages more than 2.05 laps over 100 nights.
- The waiter gives second chances, and an eye rests on its intended for two glances. At each ball, 19
  in 20 of those who are owed a tick get one of a quarter of a second or more within a minute. That's
  tried on 100 nights with up to three stray presses, and on four kinds of tangle, such as a whole
  party that trails after the waiter. Someone who spoils every wish still wins 19 nights in 20 at the
  Soirée and the Royal Ball.
- Two simulated players react in about a quarter of a second, on 40 nights at each ball. One takes
  every gold gaze, and wins at least 19 in 20. The other chooses among them, and earns the rosette as
  often. A third takes every gold gaze in 0.35 to 0.65 seconds, and wins at least 95 of 100 nights at
  each ball. Pressing every three seconds without looking loses six nights out of six at the Soirée.
- The keys, taps, late presses, pause, scores, hostess's card, dance card, paper, farewell and saved
  hearts and rosettes, in page tests. Those include hearts from before there were wishes, and a second
  tab that saves during a night. Others read the guests, badges, gold hearts, gaze and ribbons back
  from the canvas, and check that it's never a frame behind.
- A win outlasts a real Chromium that's killed a second later, in test/killed.mjs.
- A key that's held down acts once, and a touch that scrolls or zooms pours nothing. Nor does one that
  stops a glide, which test/gliding.mjs tries in Chromium's emulation of a phone.
- The paper waits for a lull in taps and clicks, on each of its buttons.
- The room, the scores and the controls fit in windows from about 320 to 1,000 pixels wide.

It's checked as the game runs, and not proved, that what a guest adores is still in the room, and
that a saved rating is from 0 to 3. If one isn't, which takes editing by hand, all the hearts that
were saved in that place start afresh. The rosettes are saved apart from them.

## Where the brief was silent

- A guest sees along a thin line, and each thing blocks it as a disc on the floor. The nearest is the
  one whose edge the line meets first. A guest who's on top of something sees it only if its middle
  is ahead of them.
- Two guests who adore each other are a closed loop. If there are several loops, the largest is the
  ring.
- A smitten guest breaks off for a moment to sniff the tray or to make way for someone who is, and
  then goes back to following. Without that they'd only ever see their beloved, and no splash could
  change their mind.
- The crowd parts for a good match while the eye of the guest at the tray rests on them.
- On its way to the intended, an eye skips everything but good matches. If no gaze would be gold, the
  waiter leaves as soon as that look is over.
- A gold gaze is forgiven however it ended, even if the waiter has moved on. If the one that it was
  on is now partly hidden, their middle decides: it's forgiven just when the line toward that is clear.
- A late press that ends the night stops the clock as it comes, and the paper reports that time.
- A pause doesn't use up the quarter second, but the 0.4 seconds after it do.
- When two enemies adore each other, no one splash grants the wish, so neither has a tick or any
  other sign. Both are brought to the tray all the same, and once one has been splashed, the other
  gets a tick.
- A guest who's only passing gets no word on the wishes, just as they get no gold.
- Space, Enter, Escape, or a click or tap anywhere leaves the hostess's card. None counts for its
  first 0.4 seconds, so that a double click on Play doesn't throw it away.
- On the paper, a press that begins too soon doesn't count however long it's held, and doesn't move
  the focus.
- The farewell is in that one night's paper, so a reload before it comes misses it.

## The code

It's all in site/src. The scripts in test/ play the built page in a real Chromium.

| Part | Files |
|-|-|
| The rules, with their claims | hearts, floor, wishes, party, column, diary, and the lemmas in proofs/ |
| Movement and advice | footwork, waiter, offer, matchmaking, demo |
| People, places and words | cast, things, season, gossip, words |
| The page's state and views | game, app, keys, touches, invitation, greeting, ballroom, hud, wish_list, interval, paper |
| Drawing and sound | art/, band, waltz, sound |

The page uses Stet's look, dialogs, icons and shortcuts. It leaves out toasts, since the one notice,
"Copied", fits on its own button, and tooltips, since the keys are listed on the pause screen. The
dance card and the wishes are plain lists, with nothing to sort or filter.
