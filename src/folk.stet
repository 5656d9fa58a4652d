// The villagers and the goods that they make.

pub const good_count = 5
pub const person_count = 10

pub table Good | trade: Str   | sign: Str {
  bread        | "baker"      | "bread"
  eggs         | "egg seller" | "eggs"
  baskets      | "weaver"     | "basket"
  wood         | "woodcutter" | "wood"
  ale          | "brewer"     | "ale"
}

// What the makers of a good use up in their work. The trades form one ring, so each of them waits
// on the next.
pub table supply_for(good: Good) -> Good {
  :bread   => :eggs
  :eggs    => :baskets
  :baskets => :wood
  :wood    => :ale
  :ale     => :bread
}

// Each good has two sellers, so that buyers have something to compare.
pub table Person | title: Str | good: Good {
  ada            | "Ada"      | :bread
  bram           | "Bram"     | :bread
  cleo           | "Cleo"     | :eggs
  dov            | "Dov"      | :eggs
  edie           | "Edie"     | :baskets
  finn           | "Finn"     | :baskets
  gus            | "Gus"      | :wood
  hal            | "Hal"      | :wood
  ivy            | "Ivy"      | :ale
  jo             | "Jo"       | :ale
}

expect Good.all.size == good_count and Person.all.size == person_count

test "every good has two sellers, and supplies one other trade" {
  good = each(Good.all)
  expect Person.all.count(person => person.good == good) == 2
  expect Good.all.count(other => other != good and supply_for(other) == good) == 1
}
