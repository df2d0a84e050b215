// The best that the player has done at each ball, which is kept between visits.
import json { Json }
import ./season { Ball }

pub type Rating = Int where 0 <= it <= 3

// The ratings are kept by each ball's name.
pub data Diary { ratings: Map<Text, Rating> = Map() }
Diary is Json

pub fn Diary.best(self, ball: Ball) -> Rating { @ratings.get(ball.name) else 0 }

pub fn Diary.record(edit self, ball: Ball, rating: Rating) {
  claim @best(ball) == max(old @best(ball), rating)
  claim every other: Ball { other == ball or @best(other) == old @best(other) }

  @ratings[ball.name] = max(@best(ball), rating)
}

// Suggests the first ball that hasn't been won, and after that the first with the fewest hearts.
pub fn Diary.suggestion(self) -> Ball { Ball.all.min_by(ball => @best(ball)) else :vicarage }

test "the suggestion moves on as balls are won" {
  var diary = Diary {}
  expect diary.suggestion() == :vicarage
  diary.record(:vicarage, 1)
  diary.record(:regimental, 3)
  expect diary.suggestion() == :soiree
  for ball in Ball.all {
    diary.record(ball, if ball == :winter { 1 } else { 2 })
  }

  expect diary.suggestion() == :winter
}
