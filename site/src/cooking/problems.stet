// What can be wrong with a recipe, and how to tell its cook.
import ../amounts/fraction { Fraction }
import ../amounts/numerals { write_number }
import ../markup/mark { Kind }
import ../markup/slips { Slip }
import ./warnings { Warning }

pub type Trouble =
  | slip(Slip)
  | overdrawn(wanted: Fraction, left: Fraction)
  | nothing_over(kept: Fraction, left: Fraction)
  | not_made
  | not_divided
  | needs_braces
  | size_unknown
  | other_units
  | loose_measure(Kind)
  | unclear_share
  | fixed_share
  | empty_bowl
  | unused(left: Fraction)
  | never_joins
  | wording(Warning)

// `at` is the start of the piece to underline, and `name` is what that piece is about.
pub data Problem { at: Int, step: Int, name: Text, trouble: Trouble }

// An error is something that the recipe can't do. The rest are things that the cook may have meant.
pub fn Trouble.is_error(self) -> Bool { self is not (:unused(_) | :never_joins | :wording(_)) }

pub fn Problem.is_error(self) -> Bool { @trouble.is_error() }

pub fn Problem.message(self) -> Text {
  match @trouble {
    :slip(slip) => explain(slip)
    :overdrawn(_, left) | :nothing_over(_, left) if left.is_zero() =>
      "This takes more of the {@name}, but none remains."
    :overdrawn(wanted, left) => "This takes {share_of(wanted)} the {@name}, {shortfall(left)}."
    :nothing_over(kept, left) if kept == left =>
      "This leaves all that remains of the {@name}, so there’s none to take."
    :nothing_over(kept, left) => "This leaves {share_of(kept)} the {@name}, {shortfall(left)}."
    :not_made => "No earlier step makes the {@name}."
    :not_divided => "No earlier step sets the {@name} aside. Add “, divided” where it’s measured."
    :needs_braces => "That’s a mixture, so write it in braces: \{{@name}}."
    :size_unknown =>
      "Say how much {@name} there is where it’s first named, or take a share such as half."
    :other_units =>
      "The {@name} was measured in another kind of unit. Use that, or take a share such as half."
    :loose_measure(kind) => "This measure can’t be counted. Write it like “[1 cup] of the {kind.opener}{@name}{kind.closer}”, or take a share such as half."
    :unclear_share => explain(:unclear_share)
    :fixed_share => "A share of the {@name} can’t be fixed. Give an amount instead, such as 2 tbsp."
    :empty_bowl => "Nothing goes into the {@name}, and no earlier step makes it."
    :unused(left) if left.is_one() => "No later step uses the {@name}."
    :unused(left) => "{write_number(left)} of the {@name} is never used."
    :never_joins =>
      "What’s prepared here never joins the rest. Name it in braces, and use it later."
    :wording(warning) => warning.message(@name)
  }
}

pub fn share_of(share: Fraction) -> Text {
  if share.is_one() { return "all of" }
  if share.floor() == 0 { "{write_number(share)} of" } else { "{write_number(share)} times" }
}

fn shortfall(left: Fraction) -> Text {
  if left.is_one() {
    "which is more than there is"
  } else {
    "but only {write_number(left)} remains"
  }
}

fn explain(slip: Slip) -> Text {
  match slip {
    :unclosed(kind) => "This {kind.opener} has no {kind.closer} to close it."
    :nameless => "This mark needs a name."
    :range => "Give one amount and not a range, so that it can be added up."
    :unclear_number => "That number is unclear. Write it like 1500, 1.5 or 1 1/2."
    :unclear_share => "Say just how much, as in “half the” or “2/5 of the”."
    :second_amount => "A mark has one amount, and it comes first, as in [2 cups flour]."
  }
}
