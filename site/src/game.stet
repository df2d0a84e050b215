// The state of the page, and all that can change it.
import router
import ./demo
import ./footwork { step_seconds }
import ./matchmaking { splashes_needed }
import ./party { Ending, Party }
import ./presses
import ./saves
import ./season { Ball }
import ./sound

// While the invitation is showing, the party behind it plays itself. Each night opens with a
// greeting, which is the hostess's card.
pub type Phase = inviting | greeting | playing | paused | morning

pub var phase = Phase.inviting
pub var party = demo.new_party(new_seed())

// This is true on the night that earns the last of the five rosettes.
pub var has_farewell = false

// This is how long the room has been on show since the night was decided.
var encore_seconds = 0.0

// This is the time that has passed and hasn't yet made up a whole step.
var owed_seconds = 0.0

// An address that ends in something like ?seed=7 always gets the same guests, wishes and start.
fn new_seed() -> Int { router.query("seed")?.to_int() else Random.below(1_000_000) }

pub fn start(ball: Ball) {
  sound.wake()
  open_room(Party(ball, new_seed()))
  @phase = :greeting
  presses.settle()
}

pub fn go_on() {
  if @phase != :greeting or presses.is_settling() { return }
  @phase = :playing
  presses.settle()
}

pub fn show_invitation() {
  open_room(demo.new_party(new_seed()))
  @phase = :inviting
}

pub fn pause() {
  if @phase == :playing and @party.ending is none { @phase = :paused }
}

pub fn resume() {
  if @phase != :paused { return }
  @phase = :playing
  presses.settle()
}

// The night shouldn't slip away while the player is in another window.
task pause_when_away {
  loop {
    await Window.wait_for(["blur", "visibilitychange"])
    pause()
  }
}

fn open_room(take fresh: Party) {
  @party = fresh
  @encore_seconds = 0.0
  @has_farewell = false
}

pub fn splash() {
  if @phase != :playing or presses.is_settling() { return }
  needed = splashes_needed(@party.hearts)
  if @party.splash() is none { return }
  sound.splash(splashes_needed(@party.hearts) < needed)

  // A win is saved at once, in case the player doesn't stay for the paper.
  if @party.rating() > 0 { @has_farewell = saves.save_win(@party) }
}

// Moves the party on by the milliseconds since the last frame.
pub fn keep_time(gap: F64) {
  if @phase is :greeting | :paused | :morning { return }

  // A hidden tab gets no frames, so a long gap counts as a short one.
  @owed_seconds += min(gap, 100.0) / 1000.0

  // Rounding to the nearest step keeps a 60 Hz screen from getting none and then two.
  while @owed_seconds > step_seconds / 2.0 {
    step()
    @owed_seconds -= step_seconds
  }
}

fn step() {
  @party.step()
  if @phase == :inviting and demo.wants_splash(@party) { _ = @party.splash() }
  ending = @party.ending else return
  @encore_seconds += step_seconds
  if @encore_seconds < encore(ending) { return }
  if @phase == :inviting { open_room(demo.new_party(new_seed())) } else { @phase = :morning }
}

table encore(ending: Ending) -> F64 {
  :ring_closed           => 6.0
  :potion_spent or :dawn => 2.5
}
