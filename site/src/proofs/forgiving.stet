// Why a late press is as good as one in time.
part of party

// Only the claims below use this, since a claim can't edit a party.
fn splashed(party: Party) -> Party {
  var after = copy party
  _ = after.splash()
  after
}

// A late press comes out just as one on the gaze itself would have, `then`. The steps in between
// leave alone all that's required here to be the same.
pub proof fn late_is_as_if_in_time(then: Party, now: Party) {
  require now.looking_back() is not none, now.latest_gold is some(gold) and then.is_showing(gold)
  require then.ending is none, now.ending is none, now.ball == then.ball
  require identical(now.hearts, then.hearts), identical(now.splashes, then.splashes)
  require identical(now.wishes, then.wishes)

  spec in_time = splashed(then)
  spec late = splashed(now)
  claim identical(late.hearts, in_time.hearts) and late.drops_left() == in_time.drops_left()
  claim late.ending == in_time.ending and late.rating() == in_time.rating()
  claim late.earns_rosette() == in_time.earns_rosette()
  claim (then.gaze().stake == Effect.grants)
    == wishes.is_newly_granted(now.wishes, now.hearts, late.hearts)
  claim (then.gaze().stake == Effect.spoils)
    == wishes.is_newly_granted(now.wishes, late.hearts, now.hearts)
}
