// Everything in a ballroom that a guest could fall for.

// A prop's radius is how much floor it covers, and so how much of the view it blocks.
pub table Prop | title: Str              | radius: F64 {
  coat_rack    | "the coat rack"         | 30.0
  fern         | "the potted fern"       | 26.0
  clock        | "the grandfather clock" | 24.0
  cake         | "the cake"              | 28.0
  armor        | "the suit of armor"     | 24.0
  harp         | "the harp"              | 26.0
  swan         | "the ice swan"          | 28.0
  cat          | "the cat"               | 16.0
}

// The wallpaper goes all the way round, so it's what a guest sees when nothing is in the way.
pub type Thing = guest(Int) | prop(Prop) | waiter | wallpaper
