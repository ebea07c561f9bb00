// The money that's sanctioned for one phase, as it's typed on the command line.
import ./old_module { Rupees }
import ./sheet { grouped }

type Amount = Rupees where 0 <= it < 10_000_000_000  // That's 1,000 crore.

pub data Budget { amount: Amount }

pub Budget is Shown {
  fn text(self) -> Text { grouped<Rupees>(@amount) }
}

pub Budget is FromText {
  misfit = "must be rupees below 1,000 crore, written like 250000 or 2,50,000.50"

  fn read(text: Str) -> Budget? {
    (whole, fraction) = text.cut('.')
    if not is_digits(whole.replace(",", "")) { return none }
    if fraction is some(paise) and (paise.size > 2 or not is_digits(paise)) { return none }

    amount = try Amount.of(try Rupees.read(text.replace(",", "")))
    if whole.has(',') and not grouped<Rupees>(amount).starts_with("{whole}.") { return none }
    Budget { amount }
  }
}

fn is_digits(text: Str) -> Bool { text != "" and text.bytes.all(byte => byte.is_digit()) }
