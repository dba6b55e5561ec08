// What is known of a figure, and where that came from.
import ./account { Cost, Money, Quantity, Usage }
import ./layout { Kind }

// A line break in a name could pass for another line of the journal.
pub type Person = Text where is_one_line(it), "has to be a name, on one line"

fn is_one_line(text: Str) -> Bool {
  not text.is_blank() and text.char_list().all(c => c >= ' ' and not c.is_unsafe_to_print())
}

pub type Value = money(Money) | quantity(Used)
pub type Used = Quantity where it >= 0, "can't be negative"

pub type Origin = estimate(approved_by: Person) | system | hand(entered_by: Person)
pub data Reading { value: Value, origin: Origin }

pub fn Value.kind(self) -> Kind {
  match self {
    :money(_) => :expense
    :quantity(_) => :usage
  }
}

pub fn Value.number(self) -> Text {
  match self {
    :money(amount) => amount.text()
    :quantity(quantity) => quantity.text().without_trailing_zeros()
  }
}

pub fn Reading.describe(self) -> Text { "{@value.number()} ({@origin.describe()})" }

fn Origin.describe(self) -> Text {
  match self {
    :estimate(person) => "estimate approved by {person}"
    :system => "from its system"
    :hand(person) => "entered by {person}"
  }
}

// Nothing is rounded, so this is none for a number with too many decimal places.
pub fn parse_value(kind: Kind, text: Str) -> Value? {
  claim if result is some(value) { value.kind() == kind }

  match kind {
    :expense => :money(try Money.read(text))
    :usage => {
      quantity = try Quantity.read(text)
      if quantity >= 0 { :quantity(quantity) } else { none }
    }
  }
}

pub table expected_number(kind: Kind) -> Str {
  :expense => "an amount in whole cents"
  :usage   => "a number that isn't negative, with up to 6 decimal places"
}

pub fn as_cost(reading: Reading?) -> Cost? {
  some(Reading { value: :money(amount), origin }) = reading else return none
  Cost { amount, is_estimated: origin is :estimate(_) }
}

pub fn as_usage(reading: Reading?) -> Usage? {
  some(Reading { value: :quantity(quantity), origin }) = reading else return none
  Usage { quantity, is_estimated: origin is :estimate(_) }
}

test "a figure is exact, and only an expense can be negative" {
  expect parse_value(:expense, "-12.5") == :money(-12.50)
  expect parse_value(:expense, each("12.505", "1e30", "", "1,200")) is none
  expect parse_value(:usage, "12.505") == :quantity(12.505)
  expect parse_value(:usage, "-1") is none
}

test "a person's name is one line" {
  expect is_one_line("Zoë O'Neil")
  expect not is_one_line(each("", " ", "Ruth\napprove pumps"))
}
