// The villagers and the goods that they make.

pub const good_count = 5
pub const person_count = 10

pub table Good | trade: Str   | sign: Str {
  bread        | "baker"      | "bread"
  eggs         | "egg seller" | "eggs"
  baskets      | "weaver"     | "basket"
  wood         | "woodcutter" | "wood"
  ale          | "brewer"     | "ale"
}

// What the makers of a good use up in their work. The trades form one ring, so each of them waits
// on the next.
pub table supply_for(good: Good) -> Good {
  :bread   => :eggs
  :eggs    => :baskets
  :baskets => :wood
  :wood    => :ale
  :ale     => :bread
}

// Each good has two sellers, so that buyers have something to compare. The people of a circle are
// one another's usual sellers.
pub table Person | title: Str | good: Good | circle: Size {
  ada            | "Ada"      | :bread     | 1
  bram           | "Bram"     | :bread     | 2
  cleo           | "Cleo"     | :eggs      | 1
  dov            | "Dov"      | :eggs      | 2
  edie           | "Edie"     | :baskets   | 1
  finn           | "Finn"     | :baskets   | 2
  gus            | "Gus"      | :wood      | 1
  hal            | "Hal"      | :wood      | 2
  ivy            | "Ivy"      | :ale       | 1
  jo             | "Jo"       | :ale       | 2
}

pub fn Person.usually_buys_from(self, seller: Person) -> Bool {
  claim result
    == ((self is :ada | :cleo | :edie | :gus | :ivy)
      == (seller is :ada | :cleo | :edie | :gus | :ivy))

  @circle == seller.circle
}

expect Good.all.size == good_count and Person.all.size == person_count

test "every good has two sellers, and supplies one other trade" {
  good = each(Good.all)
  expect Person.all.count(person => person.good == good) == 2
  expect Good.all.count(other => other != good and supply_for(other) == good) == 1
}
