// The people who get invited to things. Each ball draws its guests from among them.

pub table Character | name: Str              | pet_name: Str | color: Literal {
  duchess           | "the Duchess of Crumb" | "Duchess"     | "#b55fe0"
  colonel           | "Colonel Bluster"      | "Colonel"     | "#e0413a"
  heiress           | "Miss Pennywhistle"    | "Penny"       | "#ffd23f"
  bishop            | "the Bishop of Snood"  | "Bishop"      | "#f6f1e7"
  soprano           | "Madame Vibrato"       | "Madame"      | "#1fb58f"
  admiral           | "Admiral Fathom"       | "Admiral"     | "#2f55c8"
  debutante         | "Lady Marzipan"        | "Marzipan"    | "#ff9ec4"
  poet              | "Mr. Dactyl"           | "Mr. Dactyl"  | "#86b83c"
  widow             | "the Widow Thrice"     | "Mrs. Thrice" | "#1f1a2e"
  banker            | "Lord Tuppence"        | "Tuppy"       | "#8a8f9e"
  explorer          | "Dame Hilda Yonder"    | "Hilda"       | "#ff8a3c"
  professor         | "Professor Ibid"       | "Professor"   | "#4cc3e8"
}
