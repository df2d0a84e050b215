// The best that the player has done at each ball, which is kept between visits.
import json { Json }
import ./season { Ball }

pub type Rating = Int where 0 <= it <= 3

// The ratings are kept by each ball's name.
pub data Diary { ratings: Map<Text, Rating> = Map() }
Diary is Json

pub fn Diary.best(self, ball: Ball) -> Rating { @ratings.get(ball.name) else 0 }

pub fn Diary.record(edit self, ball: Ball, rating: Rating) {
  claim @best(ball) == max(old @best(ball), rating)
  claim every other: Ball { other == ball or @best(other) == old @best(other) }

  @ratings[ball.name] = max(@best(ball), rating)
}

pub fn Diary.merged_with(self, other: Diary) -> Diary {
  claim every ball: Ball { result.best(ball) == max(@best(ball), other.best(ball)) }

  var merged = copy self
  for ball in Ball.all { merged.record(ball, other.best(ball)) }
  merged
}

// The names of the balls whose rosettes have been earned. They're saved apart from the hearts,
// since a tab that's still open on an older game would write the diary back without them.
pub data Rosettes { balls: Set<Text> = Set() }
Rosettes is Json

pub fn Rosettes.has(self, ball: Ball) -> Bool { @balls.has(ball.name) }

pub fn Rosettes.is_complete(self) -> Bool {
  claim result == every ball: Ball { @has(ball) }

  Ball.all.all(ball => @has(ball))
}

// Returns true if this is the rosette that completes the season.
pub fn Rosettes.award(edit self, ball: Ball) -> Bool {
  claim every other: Ball { @has(other) == (other == ball or old @has(other)) }
  claim result == (not old @has(ball) and @is_complete())

  was_complete = @is_complete()
  @balls.add(ball.name)
  @is_complete() and not was_complete
}

pub fn Rosettes.merged_with(self, other: Rosettes) -> Rosettes {
  claim every ball: Ball { result.has(ball) == (@has(ball) or other.has(ball)) }

  var merged = copy self
  for ball in Ball.all {
    if other.has(ball) { _ = merged.award(ball) }
  }

  merged
}

// Suggests the first ball that hasn't been won, then the first without a rosette, and after that
// the first with the fewest hearts.
pub fn Diary.suggestion(self, rosettes: Rosettes) -> Ball {
  spec is_all_won = every ball: Ball { @best(ball) > 0 }
  claim every ball: Ball {
    spec is_earlier = Int(ball) < Int(result)
    if not is_all_won {
      @best(result) == 0 and if is_earlier { @best(ball) > 0 }
    } else if not rosettes.is_complete() {
      not rosettes.has(result) and if is_earlier { rosettes.has(ball) }
    } else {
      @best(ball) >= @best(result) and if is_earlier { @best(ball) > @best(result) }
    }
  }

  weakest = Ball.all.min_by(ball => @best(ball)) else :vicarage
  if @best(weakest) == 0 { return weakest }
  Ball.all.first_where(ball => not rosettes.has(ball)) else weakest
}

test "the suggestion moves on as balls are won, and then as rosettes are" {
  var diary = Diary {}, rosettes = Rosettes {}
  expect diary.suggestion(rosettes) == :vicarage
  diary.record(:vicarage, 1)
  diary.record(:regimental, 3)
  expect diary.suggestion(rosettes) == :soiree
  for ball in Ball.all {
    diary.record(ball, if ball == :winter { 1 } else { 2 })
  }

  for ball in Ball.all {
    expect diary.suggestion(rosettes) == ball
    expect rosettes.award(ball) == (ball == :royal)
  }

  expect diary.suggestion(rosettes) == :winter and not rosettes.award(:royal)
}
