// A mark is an ingredient in square brackets or a mixture in braces, such as
// [about 2 cups of flour, sifted] or {half the sauce}.
import ../amounts/amount { Amount, Unit, has_unit }
import ../amounts/numerals { typeset }
import ./pairs { Second }
import ./request { Request }
import ./sense { Sense }
import ./setting_words { spells_time_or_temperature }

pub table Kind | opener: Str | closer: Str {
  ingredient   | "["         | "]"
  mixture      | "\{"        | "}"
}

// The five texts are the mark's words in order: "about ", "2 cups", " of ", "flour", " (sifted)".
pub data Mark {
  kind: Kind,
  request: Request,
  sense: Sense,
  lead: Text,
  figure: Text,
  link: Text,
  name: Text,
  notes: Text,
  is_fixed: Bool,
  is_divided: Bool,
  second: Second? = none,
}

const fluid_units: List<Unit> = [:fluid_ounce, :pint, :quart, :gallon]

// The amount that's written in the mark. A share, such as half, isn't one.
pub fn Mark.amount(self) -> Amount? {
  match @request {
    :measured(written) | :portion(:amount(written)) => written
    else => none
  }
}

// Whether its amount adds up with cups and spoons, but wasn't written in them.
pub fn Mark.has_fluid_unit(self) -> Bool { has_unit(@figure, fluid_units) }

// Whether it asks for a part of something, which an earlier step has to set aside.
pub fn Mark.is_part(self) -> Bool { @request is :portion(_) or @sense == :all_but }

// Whether it's about all that there is of something, as "the butter" and "the remaining butter"
// are.
pub fn Mark.is_whole(self) -> Bool {
  @sense == :plain
    and (@request.is_bare() or (@request is :portion(:share_of_rest(share)) and share.is_one()))
}

pub fn Mark.words(self) -> Text {
  "{@lead}{@figure}{@before_name()}{@name}{@after_name()}{@notes}"
}

// The link, with any second amount that goes there. The dot of "1 tbsp." stays on its unit.
pub fn Mark.before_name(self) -> Text {
  if @second is some(second) and not second.follows_name {
    dot = if @link.starts_with(".") { "." } else { "" }
    return "{dot} ({typeset(second.figure)}){@link.trim_prefix(".")}"
  }

  @link
}

pub fn Mark.after_name(self) -> Text {
  if @second is some(second) and second.follows_name { " ({typeset(second.figure)})" } else { "" }
}

// The figures, which are what scaling replaces, don't begin a time or a temperature.
pub spec fn Mark.spares_settings(self) -> Bool {
  (@figure.is_empty() or not spells_time_or_temperature("{@figure}{@link}{@name}"))
    and (if @second is some(second) { not spells_time_or_temperature("{second.figure} ") })
}
