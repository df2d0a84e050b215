// The people who get invited to things. Each ball draws its guests from among them.

pub table Character | name: Str              | pronoun: Str | color: Literal {
  duchess           | "the Duchess of Crumb" | "her"        | "#b55fe0"
  colonel           | "Colonel Bluster"      | "his"        | "#e0413a"
  heiress           | "Miss Pennywhistle"    | "her"        | "#ffd23f"
  bishop            | "the Bishop of Snood"  | "his"        | "#f6f1e7"
  soprano           | "Madame Vibrato"       | "her"        | "#1fb58f"
  admiral           | "Admiral Fathom"       | "his"        | "#2f55c8"
  debutante         | "Lady Marzipan"        | "her"        | "#ff9ec4"
  poet              | "Mr. Dactyl"           | "his"        | "#86b83c"
  widow             | "the Widow Thrice"     | "her"        | "#1f1a2e"
  banker            | "Lord Tuppence"        | "his"        | "#8a8f9e"
  explorer          | "Dame Hilda Yonder"    | "her"        | "#ff8a3c"
  professor         | "Professor Ibid"       | "his"        | "#4cc3e8"
}
