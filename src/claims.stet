// What the processor enters about a loss.
import time { Date }
import ./money { Amount, Money }
import ./name { Name }

// `age` is in whole years, on the day of the loss.
pub data Item { name: Name, category: Name, loss: Amount, age: u16 = 0 }

// `date` is the day of the loss. Claims come from one incident if they give it the same name.
pub data Claim { number: Int, title: Name, date: Date, incident: Name, items: List<Item> = [] }

pub fn Claim.loss(self) -> Money { @items.sum(item => item.loss) }

// The earlier claim is the one with the earlier date of loss, and on one day the lower number.
pub spec fn Claim.is_before(self, other: Claim) -> Bool {
  @date < other.date or @date == other.date and @number < other.number
}
