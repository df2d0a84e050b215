# Smitten With the Coat Rack

This is a one-button game for the browser. You are a waiter circling a ballroom with a love potion. A
press splashes the nearest guest, who falls for the first thing they see and follows it about. Good
timing makes a chain of admirers, and bad timing makes a queue for the coat rack. Close the whole
party into one dancing ring before dawn, and read all about it in the morning paper.

## Running it

    stet run --watch     # serves it at http://127.0.0.1:8080 (needs Node 22.15 or later)
    stet prove           # proves the claims
    stet test --scripts  # runs all the tests (needs Chromium)
    stet release         # writes the site to site/dist

It's written in Stet, whose pages are experimental. It has been tried only in Chromium, and nobody
has yet listened to its sound.

## Playing a night

1. Open http://127.0.0.1:8080/?seed=5 and choose "Play The Vicarage Hop". A seed gives the same guests
   and wishes each time.
2. Read the hostess's card, and press Space to go on.
3. Watch the arrow that shows the nearest guest's gaze. Press Space about 0.2 seconds after it turns
   gold, four times in all.

The Bishop of Snood falls for Dame Hilda Yonder, she for Mr. Dactyl, he for the Widow Thrice, and she
for the Bishop. That earns three hearts and the rosette, and the paper offers "On to The Rose Soirée".

## The rules

### Splashes and the ring

- A splash costs one drop, and lands on the guest who's nearest the waiter in a straight line.
- That guest falls for the nearest thing in their line of sight, in place of whatever they adored.
  Nothing else changes an attachment, and nobody adores themself.
- Sight is a thin line, which each guest, prop and the waiter blocks as a disc of its own size. The
  nearest is the one whose edge it meets first, or else the wallpaper. A guest who's on top of
  something sees it only if its middle is ahead.
- Guests follow and face what they adore, but break off to sniff the tray or to make way for someone
  who is. Closed loops dance.
- The ring is the largest closed loop, and two who adore each other are a loop. The night is won when
  the whole party is in it. Otherwise it ends with the last drop, or at dawn.
- The season has five balls, of 4 to 12 guests, whose glances get shorter. Each has a time limit and
  six drops to spare. A win earns one heart, two if at most two drops were wasted, and three if none
  were.

### Gold gazes

- The waiter dawdles by any guest who still needs a match, and the scent sets them looking round. If
  you miss, he'll be round again.
- A gaze is gold when the nearest guest is at the tray and sees a good match, which is someone who'd
  bring the ring a splash closer. The crowd parts while their eye rests there, but the gaze may still
  be cut short, and the wait for one has no limit.

### Late presses

A press is late when all of these hold, at any ball and however you press:

- It comes within a quarter of a second after the latest gold gaze ended, even if the waiter has
  moved on, and lands on the same guest.
- There has been no splash during that gaze or since.
- The gaze now shows neither gold nor a tick.
- If the guest turned to face the middle of the one they'd seen, that one would be first in sight.

The guest then looks back as the drop lands, and it counts just as a press on that gaze would have,
though a night that it ends is timed to the press. Nothing shows the allowance, since the arrow and
the words beside Splash always tell what the guest sees now. It runs on the party's clock and ends
with the night, so a pause doesn't use it up, but the 0.4 seconds after one do.

### The hostess's wishes

- A match, "A must adore B", is granted while A adores B. B adoring A doesn't count. A feud, "Keep C
  and D apart", is granted while neither adores the other.
- The five balls have 1, 1, 2, 2 and 3 matches, and 0, 1, 1, 2 and 2 feuds. They're drawn afresh for
  each night, and stay fixed through it. No guest is named in two, and one ring can always grant them
  all. The party behind the invitation has none.
- Closing the ring with every wish granted earns that ball's rosette, however many drops it took.
  Ignoring the wishes leaves time to win.
- Each night opens on her card, and the party and the clock wait until you go on. The dance card and
  the pause screen say which wishes are granted.
- Both guests of a wish wear a badge with its number. An arrow must adore its circle, and two spiky
  stars are a feud. Badges, and the gold hearts on good matches, are worn below the chin. They hide no
  face, though someone in front may hide them.
- At the tray, a guest's eye seeks the one they're wished to adore, skipping all but good matches, and
  rests there for twice the usual glance. If no gaze would be gold, the waiter then leaves.
- When splashing the guest at the tray would grant a wish or spoil one, the arrow and the words show a
  tick or a cross, gold or not. A guest who's only passing gets neither.
- Gold knows nothing of wishes, so choosing among gold gazes is your job. Gold and ticks alone needn't
  lead to the rosette: you can end up where the only gold gaze spoils a wish.

### Second chances

- A guest who should adore someone and doesn't, or who adores their enemy, is owed a second chance, so
  the waiter stops for them too. With no further press it comes within a minute, at least 19 times in
  20, whatever anyone adores.
- If 35 seconds pass with no splash and no turn at the tray for such a guest, they're his next stop,
  and come to him from anywhere. The one who has waited longest goes first, and he stays only for that
  chance.
- The chance shows as a tick, except for two enemies who adore each other. No one splash grants their
  wish, so they get no sign. Both still come to the tray, and once one is splashed, the other gets a
  tick.

### Keys, clicks and taps

- To splash, press **Space**, or click or tap the room or **Splash**. **P** or **Escape** pauses, and
  **M** mutes. In play, Space splashes whichever button has the focus, and Enter presses that button.
  A key that's held down acts once.
- A tap on the room counts as the finger lifts, so scrolling and zooming spill nothing. Two fingers on
  the room pour two drops.
- A touch pours nothing if it lands while the page is gliding, or within about a tenth of a second
  after.
- Space, Enter, Escape, or a click or tap anywhere leaves the hostess's card, and pours nothing.
- No press counts for 0.4 seconds after the card comes up, or after play starts or resumes.
- The paper ignores taps and clicks until it has been up for 0.4 seconds with none, and then they all
  count. One that begins too soon doesn't count however long it's held, or move the focus. Keys work
  at once.

### The paper and the season

- Won or lost, the paper and the copied column report each wish as the night left it. Each guest gets
  one notice of all that they fell for, in order. The same thing twice running is told once.
- The invitation suggests the first ball that hasn't been won, then the first without a rosette, and
  then the first with the fewest hearts.
- The last of the five rosettes brings a farewell in that one night's paper, so a reload before it
  comes misses it. From then on the invitation says that the season is complete.

### Saving

- Your best hearts and your rosettes are saved in the browser at once, and are never lost. Saves from
  earlier versions of the game still open.
- Each win goes to two places, and you have the best of both. A win that's a second old outlasts a
  browser that's killed, though it may then take a moment to show on the invitation.
- If a saved rating isn't from 0 to 3, which takes editing by hand, all the hearts in that place start
  afresh. The rosettes are saved apart from them, and stay.

## What's proved

- **Attachments.** Each guest adores at most one thing, never themself, and it's what their last
  splash had them fall for. A splash lands on the nearest guest, changes nobody else's attachment and
  moves nobody.
- **Sight.** As any drop lands, the choice is the nearest thing in the guest's line of sight. The line
  ends on that thing's edge, and passes through nothing on the way.
- **The ring.** Only guests in a closed loop count, and no loop is larger than the ring. A night ends
  and earns its hearts just as the rules say. No more drops are poured than the glass holds, and none
  after the end.
- **Gold.** A gaze is gold exactly when the rule says so, by the game's own count of the splashes
  still needed. A press on gold lowers that count, and so does a late one.
- **Late presses.** A press is late exactly when the rule says so, to the nearest sixtieth of a
  second. It gives the same attachments, drops, wishes, ending, hearts and rosette as one in time.
- **Wishes.** A night has the number that its ball calls for. They stay fixed and name no guest
  twice, and some ring grants them all. Each is granted, and the rosette earned, just as the rules
  say. Unless the press is late, a splash at the tray grants a wish exactly when there's a tick, and
  spoils one exactly when there's a cross.
- **The column.** Each guest's one notice holds just what they fell for, in order, and ends with what
  they adore. The same thing twice running isn't a change of heart.
- **The season.** Recording a win lowers no rating and takes away no rosette, and putting the two
  places together gives the best of both. Only a new rosette that makes five completes the season.
  The suggested ball follows its rule.

The proofs say what happens when the game carries on, and not that it never stops with an error. Those
on distance and sight allow for rounding. It's checked as the game runs, and not proved, that what a
guest adores is still in the room, and that a saved rating is from 0 to 3.

## What's only tested

- **That a night can be won in time, or its rosette earned.** At each ball, a simulated player who
  takes every gold gaze wins 19 nights in 20, whether they react in about a quarter of a second or in
  0.35 to 0.65. A quick one who chooses among them earns the rosette as often. One who first spoils
  every wish wins as often at the Soirée and the Royal Ball. Pressing blindly every three seconds
  loses six nights of six at the Soirée.
- **Whom the waiter stops for, and where they look.** Second chances are tried at each ball after
  stray presses and in four kinds of tangle, and must last a quarter of a second. Left alone at the
  Soirée, he averages more than 2.05 laps.
- **Movement.** Tests check following, dancing, looking back, and that everyone stays in the room.
- **That sight points the way a guest faces.** It's compared with walking forward in random rooms.
  Each thing's width is tested too, and so is standing on top of something.
- **That the count of splashes needed is the true fewest.** It's compared with a search for every
  party of up to six, and for random ones of up to twelve.
- **The paper's wording,** with its headline, the order of its notices and its reports on the wishes.
- **The whole page.** Tests work its keys, clicks, taps and saves, and read back each screen and the
  canvas, which must never be a frame behind. They check that it fits windows from about 320 to 1,000
  pixels wide. The scripts in test/ kill a real Chromium after a win, and stop a glide in its
  emulation of a phone.

## The code

It's all in site/src. Start with `splash` and `step` in party.stet, and then read game.stet.

| Part | Files |
|-|-|
| The rules, with their claims | party, hearts, floor, wishes, column, diary, and the lemmas in proofs/ |
| Movement and advice | footwork, waiter, offer, matchmaking, demo, vector |
| People, places and words | cast, things, season, gossip, words |
| The page's phases and clock, and its storage | game, saves |
| Whether a press counts, and what each key does | presses, keys |
| The screens | app, invitation, greeting (the card), ballroom, hud, interval (the pause), paper |
| What the screens share | wish_list, portrait, rating |
| Drawing and sound | art/, band, waltz, sound |

The tests of x.stet are in x.tests. Two rules span several files, and have late_presses.tests and
second_chances.tests. The helpers that tests share are in testing/, and party.fakes lets them
rearrange a party.

The page uses Stet's look, dialogs, icons and shortcuts. It leaves out toasts, since the one notice,
"Copied", fits on its own button, and tooltips, since the keys are listed on the pause screen. The
dance card and the wishes are plain lists, with nothing to sort or filter.
