// Amounts of money, and their wording in English.
import ./english
import ./script { Places }

// A quantity with no trailing zeros in its places, so that equal amounts are written alike.
pub type Amount { pub readonly units: Int, pub readonly places: Places }
  claim @places == 0 or @units % 10 != 0

pub fn Amount.new(units: Int, places: Places) -> Amount {
  // Only zeros are dropped, so nothing is rounded and the sign is kept.
  claim result.places <= places and result.units * 10.pow(places - result.places) == units

  var kept_units = units, kept_places = places
  while kept_places > 0 and kept_units % 10 == 0 {
    kept_units /= 10
    kept_places -= 1
  }

  Amount { units: kept_units, places: kept_places }
}

pub fn is_currency(code: Str) -> Bool {
  code.size == 3 and code.bytes.all(byte => byte is 'A'..='Z')
}

data Name { singular: Text, plural: Text }

fn regular(singular: Str) -> Name { Name { singular, plural: "{singular}s" } }

fn invariable(name: Str) -> Name { Name { singular: name, plural: name } }

fn main_unit(currency: Str) -> Name {
  match currency {
    "USD" => regular("dollar")
    "CAD" => regular("Canadian dollar")
    "AUD" => regular("Australian dollar")
    "EUR" => regular("euro")
    "GBP" => regular("pound")
    "JPY" => invariable("yen")
    else => invariable(english.code(currency))
  }
}

// Returns the name of a hundredth of the main unit.
fn small_unit(currency: Str) -> Name? {
  match currency {
    "USD" | "CAD" | "AUD" | "EUR" => regular("cent")
    "GBP" => Name { singular: "penny", plural: "pence" }
    else => none
  }
}

pub fn words(currency: Str, amount: Amount) -> Text {
  main = main_unit(currency)
  if amount.places == 0 { return counted(amount.units, main) }

  if amount.places <= 2 and small_unit(currency) is some(small) {
    (whole, hundredths) = amount.parts()
    if whole == 0 { return counted(hundredths, small) }
    return "{counted(whole, main)} and {counted(hundredths.abs(), small)}"
  }

  "{english.number(amount.units, amount.places)} {main.plural}"
}

// Returns the whole part and the hundredths that are left, each with the amount's sign.
fn Amount.parts(self) -> (Int, Int) {
  require @places <= 2
  claim (result.0 * 100 + result.1) * 10.pow(@places) == @units * 100
  claim if @units < 0 { -100 < result.1 <= 0 } else { 0 <= result.1 < 100 }
  claim (result.1 == 0) == (@places == 0)

  one = 10.pow(@places)
  (@units / one, @units % one * (100 / one))
}

fn counted(count: Int, name: Name) -> Text {
  "{english.number(count, 0)} {if count is 1 | -1 { name.singular } else { name.plural }}"
}
