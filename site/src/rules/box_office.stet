// Who has paid. A town's residents are numbered from 0, with the most eager first, and each pays
// for a first sight at most once.
import ./towns { Town }

pub const sous_per_franc = 20

// An admission fee, in sous.
pub type Price = Int where 1 <= it <= 40

// The price until the player chooses another.
pub fn usual_price(town: Town) -> Price { Price(town.top_price / 2) }

// The residents in `first..end` each bought a ticket.
data Sale { town: Town, first: Int, end: Int }

spec fn Sale.admits(self, town: Town, resident: Int) -> Bool {
  @town == town and @first <= resident < @end
}

pub type BoxOffice { sales: List<Sale> }
  claim every town: Town {
    every resident: Int { @sales.count(sale => sale.admits(town, resident)) <= 1 }
  }
  claim every sale in @sales { 0 <= sale.first <= sale.end <= sold_in(@sales, sale.town) }
  // No town buys more tickets than it has people.
  claim every town: Town { 0 <= sold_in(@sales, town) <= town.residents }

// Residents are admitted in order, so the latest sale ends at the number who have paid.
fn sold_in(sales: [Sale], town: Town) -> Int {
  sales.last_where(sale => sale.town == town)?.end else 0
}

pub fn BoxOffice.new() -> BoxOffice { BoxOffice { sales: [] } }

pub fn BoxOffice.paid(self, town: Town) -> Int { sold_in(@sales, town) }

// How many of a town's `willing` most eager residents have yet to see her.
pub fn BoxOffice.newcomers(self, town: Town, willing: Int) -> Int { max(0, willing - @paid(town)) }

pub fn BoxOffice.admit(edit self, town: Town, count: Int) {
  proved require 0 <= count <= town.residents - @paid(town)
  claim @paid(town) == old @paid(town) + count
  claim every other: Town { other == town or @paid(other) == old @paid(other) }

  first = @paid(town)
  @sales.push(Sale { town, first, end: first + count })
}
