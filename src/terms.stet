// A policy's terms, and what one of them removes from one claim.
import json { Json }
import ./claims { Item }
import ./money { Amount, Money, Percent }
import ./name { Name }

// What a deductible or a ceiling is counted over. Claims share one that's per incident or per year.
pub type Per = item | claim | incident | year

pub data Allowance { amount: Amount, per: Per }
pub data Wear { yearly: Percent, at_most: Percent }

pub type Rule =
  | wear(Wear)             // removes a percentage for each year of an item's age
  | deductible(Allowance)  // removes the first so much
  | ceiling(Allowance)     // removes what's over so much
  | coinsurance(Percent)   // removes the policyholder's share
  | exclusion              // removes everything

// A term's id stays the same when it's revised or moved. `category` is private because one from an
// older file may be "all", and has to be saved again as it was. `limited_to` gives what it means.
pub type Term { pub id: Int, pub name: Name? = none, category: Name? = none, pub rule: Rule }

pub Term is Json

// A category of "all" is kept as a blank one.
pub fn Term.new(id: Int, take name: Name?, category: Name?, rule: Rule) -> Term {
  Term { id, name, category: one_category(category), rule }
}

const every_item: Name = Name.read("all") else panic("that's a name")

// The one category that a term which states this applies to, or none if it applies to every item.
// This is the only code that looks for the word "all".
pub fn one_category(stated: Name?) -> read Name? {
  if stated is some(category) and not category.matches(every_item) { category } else { none }
}

pub fn Term.limited_to(self) -> read Name? { one_category(@category) }

// The term as it would be saved if it were entered today.
pub fn Term.as_entered(self) -> Term { Term.new(@id, @name, @category, @rule) }

pub fn Term.applies_to(self, item: Item) -> Bool {
  claim result
    == (@category is none
      or @category?.match_key() == "all"
      or @category?.match_key() == item.category.match_key())

  category = @limited_to() else return true
  category.matches(item.category)
}

// Whether the two differ in no more than their ids and names.
pub fn Term.says_the_same_as(self, other: Term) -> Bool {
  @rule == other.rule and match (@limited_to(), other.limited_to()) {
    (some(ours), some(theirs)) => ours.matches(theirs)
    (none, none) => true
    else => false
  }
}

pub fn Wear.at_age(self, age: u16) -> Percent { min(@yearly * age, @at_most) }

// Returns the deductible or ceiling, if it's one that claims share.
pub fn Rule.shared(self) -> Allowance? {
  if self is :deductible(allowance) | :ceiling(allowance) and allowance.per is :incident | :year {
    allowance
  } else {
    none
  }
}

pub spec fn Rule.has_room_for(self, used: Money) -> Bool {
  if self is :deductible(allowance) | :ceiling(allowance) { used <= allowance.amount } else { true }
}

// Wear is rounded down to a cent for each item, and coinsurance once for their total. That, and a
// deductible or a ceiling that covers several items, is spread over them in proportion.
pub spec fn Rule.allows_cuts(self, items: [Item], reached: [Money], cuts: [Money]) -> Bool {
  opaque
  reached.size == items.size and cuts.size == items.size and match self {
    :wear(wear) => every i in 0..items.size {
      cuts[i].units
        == reached[i].units * min(wear.yearly.units * items[i].age, wear.at_most.units) / 10_000
    }
    :coinsurance(percent) => cuts.sum().units == reached.sum().units * percent.units / 10_000
      and money.are_in_proportion(cuts, reached)
    :exclusion => cuts == reached
    :deductible(allowance) | :ceiling(allowance) =>
      allowance.per == :item or money.are_in_proportion(cuts, reached)
  }
}

// Returns what this rule removes from each item. `reached` is how much of each is still to be paid,
// or 0 if the term doesn't apply to it. `used` is how much of a deductible or a ceiling the earlier
// claims have used up.
pub fn Rule.cuts(self, items: [Item], reached: [Money], used: Money) -> List<Money> {
  proved require reached.size == items.size and reached.all(amount => amount >= 0)
  proved require @has_room_for(used)

  // No term adds money, or takes more than there is.
  claim result.size == items.size and every i in 0..items.size { 0 <= result[i] <= reached[i] }
  claim @allows_cuts(items, reached, result)
  claim if self is :deductible(allowance) and allowance.per != :item {
    result.sum() == min(reached.sum(), allowance.amount - used)
  }

  claim if self is :deductible(allowance) and allowance.per == :item {
    every i in 0..items.size { result[i] == min(reached[i], allowance.amount) }
  }

  claim if self is :ceiling(allowance) and allowance.per != :item {
    reached.sum() - result.sum() == min(reached.sum(), allowance.amount - used)
  }

  claim if self is :ceiling(allowance) and allowance.per == :item {
    every i in 0..items.size { reached[i] - result[i] == min(reached[i], allowance.amount) }
  }

  match self {
    :wear(wear) =>
      List.filled_by(items.size, i => money.portion(reached[i], wear.at_age(items[i].age)))
    :deductible(Allowance { amount, per: :item }) => reached.map(each => min(each, amount))
    :deductible(Allowance { amount, .. }) =>
      money.spread(min(reached.sum(), amount - used), reached)
    :ceiling(Allowance { amount, per: :item }) => reached.map(each => max(each - amount, 0))
    :ceiling(Allowance { amount, .. }) =>
      money.spread(max(reached.sum() - (amount - used), 0), reached)
    :coinsurance(percent) => money.spread(money.portion(reached.sum(), percent), reached)
    :exclusion => reached
  }
}
