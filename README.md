# Smitten With the Coat Rack

A one-button game. You are a waiter circling a ballroom with a love potion. A press splashes the
nearest guest, who falls for the first thing they see and follows it about. Good timing makes a chain
of admirers, and bad timing makes a queue for the coat rack. Close the whole party into one dancing
ring before dawn, and read all about it in the morning paper.

    stet run --watch    # serves it at http://127.0.0.1:8080 (needs Node 22.15 or later)
    stet test           # the page's tests need Chromium
    stet release        # writes the site to site/dist

It's written in Stet, whose pages are experimental. It has been tried only in Chromium, and nobody
has yet listened to its sound.

## How to play

Press **Space**, click the room or tap **Splash**. **P** or **Escape** pauses, and **M** mutes.

The waiter dawdles beside any guest who still needs a match, and the scent sets that guest looking
round the room. An arrow shows their gaze. It turns gold and solid on someone who would bring the
ring closer, and that's the moment to press. If you miss, he'll be round again.

The season has five balls, of 4 to 12 guests, whose glances get shorter. Each has a time limit and
six drops to spare. A closed ring earns one heart, two if at most two drops were wasted, and three if
none were. Your best is kept in the browser. Add `?seed=7` to the address to get the same guests each
time.

## The rules that it keeps

These are proved, for every call that returns:

- **Each guest adores at most one thing,** and never themself. A splash replaces that guest's
  attachment and nobody else's, and the passing of time changes none.
- **A splash lands on the nearest guest.** No other is closer to the waiter. Measuring one guest's
  distance is only tested.
- **The choice is the nearest thing in their line of sight,** out of all the guests, the props and
  the waiter. It's the wallpaper only when that line meets nothing. Measuring how far the line runs
  to one thing is only tested.
- **Only guests in a closed loop count toward the ring,** and no closed loop is larger than the ring.
  The night is won exactly when the whole party is in it.
- No more drops are poured than the glass holds, and none after the night has ended.
- The column has one notice for each guest, which holds their last attachment and every earlier one.
  Putting that into words is only tested.
- Recording a night never lowers the best rating of any ball.

These are only tested:

- Guests follow what they adore, loops dance, and everyone stays in the room.
- A splash on a gold gaze brings the ring one splash closer. The count of splashes needed is compared
  with a plain search, for parties of four.
- A simulated player with a person's reactions can win each ball, on the seeds that were tried.
- The keys, taps, pause, scores, dance card, paper and saved hearts, in page tests. Others read the
  guests, the gaze and the ribbons back from the canvas.

## Where the brief was silent

- A guest sees along a thin line, and each thing blocks it as a disc on the floor. The nearest is the
  one whose edge the line meets first.
- Two guests who adore each other are a closed loop. If there are several loops, the largest is the
  ring.
- A smitten guest breaks off for a moment to sniff the tray or to make way for someone who is, and
  then goes back to following. Without that they'd only ever see their beloved, and no splash could
  change their mind.

## The code

It's all in site/src.

| Part | Files |
|-|-|
| The rules, with their claims | hearts, floor, party, column, diary |
| Movement and advice | footwork, waiter, offer, matchmaking, demo |
| People, places and words | cast, things, season, gossip, words |
| The page's state and views | game, app, invitation, ballroom, hud, interval, paper |
| Drawing and sound | art/, band, waltz, sound |

The page uses Stet's look, dialogs, icons and shortcuts. It leaves out toasts, since the one notice,
"Copied", fits on its own button, and tooltips, since the keys are listed on the pause screen. The
dance card is a plain list, with nothing to sort or filter.
