// Amounts of money and percentages, which are exact to two places.

pub type Money = Decimal(2)

// The most that one amount, or a whole year's losses, can be. It keeps every total far from
// overflowing, and every amount within the 15 digits that any reader of JSON keeps exact.
pub const max_amount: Money = 999_999_999_999.99

pub type Amount = Money where 0 <= it <= max_amount

pub type Hundredths = Decimal(2)
pub type Percent = Hundredths where 0 <= it <= 100

// As in 1,250.00.
pub fn text(amount: Money) -> Text { amount.text().with_commas() }

// As in +1,250.00 or -0.01.
pub fn signed_text(amount: Money) -> Text {
  if amount > 0 { "+" + text(amount) } else { text(amount) }
}

// As in 12.5%.
pub fn percent_text(percent: Percent) -> Text { percent.text().without_trailing_zeros() + "%" }

// Reads an amount such as 1250, 1,250.5 or $1,250.50.
pub fn read_amount(typed: Str) -> Amount? {
  Amount.of(try read_number<Money>(typed.trim().trim_prefix("$")))
}

// Reads a percentage such as 12.5 or 12.5%.
pub fn read_percent(typed: Str) -> Percent? {
  Percent.of(try read_number<Hundredths>(typed.trim().trim_suffix("%")))
}

// Commas have to mark thousands, and there can be two decimals at most. So 12,50 and 1.250, as
// they're written in other countries, are refused and not misread.
fn read_number<D: Decimal>(typed: Str) -> D? {
  plain = typed.replace(",", "")
  (_, decimals) = plain.cut('.')
  if not plain.bytes.all(byte => byte.is_digit() or byte == '.') { return none }
  if decimals is some(digits) and digits.size > 2 { return none }
  if typed.has(',') and (typed != plain.with_commas() or typed.starts_with("0")) { return none }
  D.read(plain)
}

// Returns that percentage of an amount, without any fraction of a cent.
pub fn portion(amount: Money, percent: Percent) -> Money {
  require amount >= 0
  claim 0 <= result <= amount
  claim result.units == amount.units * percent.units / 10_000

  amount.mul_div(percent.units, 10_000, :down) else never
}

// Divides `total` among the amounts, in proportion to them. Odd cents go to the shares that
// rounding would cost the most, and on a tie to the first.
pub fn spread(total: Money, amounts: [Money]) -> List<Money> {
  proved require amounts.all(amount => amount >= 0) and 0 <= total <= amounts.sum()
  claim result.size == amounts.size and result.sum() == total
  claim every i in 0..amounts.size { 0 <= result[i] <= amounts[i] }
  claim are_in_proportion(result, amounts)

  if total == 0 { return List.filled(amounts.size, Money(0)) }
  total.split_by_weights(amounts.map(amount => amount.units))
    else panic("some amount is above zero")
}

// Each share is less than a cent from its exact part of their total.
pub spec fn are_in_proportion(shares: [Money], amounts: [Money]) -> Bool {
  opaque
  whole = amounts.sum().units
  whole == 0 or every i in 0..min(shares.size, amounts.size) {
    -whole < shares[i].units * whole - shares.sum().units * amounts[i].units < whole
  }
}
