// The two sweethearts, and how they begin and end a letter.

pub table Person | first_name: Str | aunt: Str     | he: Str | his: Str {
  norbert        | "Norbert"       | "Aunt Hester" | "he"    | "his"
  winifred       | "Winifred"      | "Aunt Dot"    | "she"   | "her"
}

pub table Person.other(self) -> Person {
  :norbert  => :winifred
  :winifred => :norbert
}

// A greeting's place on the ladder from the stiffest to the fondest.
pub type Fondness = Int where 1 <= it <= 5

// How far a person's own voice has moved toward the other's.
pub const max_steps = 2
pub type Steps = Int where 0 <= it <= max_steps

pub table greeting(writer: Person, fondness: Fondness) -> Str {
  :norbert  | 1 => "Madam"
  :norbert  | 2 => "Dear Miss Ottley"
  :norbert  | 3 => "Dear Winifred"
  :norbert  | 4 => "My dear Winifred"
  :norbert  | _ => "Dearest Winnie"
  :winifred | 1 => "Good morning Mr Tapp"
  :winifred | 2 => "Dear Mr Tapp"
  :winifred | 3 => "Dear Norbert"
  :winifred | 4 => "My dear Norbert"
  :winifred | _ => "Darling Bertie"
}

pub table farewell(writer: Person, fondness: Fondness) -> Str {
  :norbert  | 1 => "Yours faithfully, N. Tapp (Drains)"
  :norbert  | 2 => "Yours sincerely, Norbert Tapp"
  :norbert  | 3 => "Yours, Norbert"
  :norbert  | 4 => "Ever yours, Norbert"
  :norbert  | _ => "Entirely yours, Bertie"
  :winifred | 1 => "Must dash, W. Ottley (Miss)"
  :winifred | 2 => "Kind regards, Winifred Ottley"
  :winifred | 3 => "Your friend, Winifred"
  :winifred | 4 => "Fondly, Winifred"
  :winifred | _ => "All my love, Winnie"
}
