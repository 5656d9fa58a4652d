// What the village crier has to tell.
import ./folk { Person }
import ./stall { Condition }

pub type Event =
  | storm(Person)
  | rumor(Person)
  | stall_worn(Person, Condition)
  | repaired(owner: Person, carpenter: Person)
  | festival_booked(musicians: List<Person>)
  | festival
  | festival_called_off(refunded: Size)

pub data News { day: Size, event: Event }

pub fn Event.headline(self) -> Text {
  match self {
    :storm(victim) => "A storm tears at {victim.title}'s awning."
    :rumor(hearer) => "{hearer.title} hears that hard times are coming, and tells the neighbors."
    :stall_worn(owner, condition) => "{owner.title}'s stall is {condition.name}, "
      + "and keeps only {condition.dry_room.with_noun("item", "items")} dry."
    :repaired(owner, carpenter) => "{carpenter.title} is paid to repair {owner.title}'s stall."
    :festival_booked(musicians) => "Hired to play tomorrow, for a coin each: "
      + "{musicians.map(person => person.title).join(", ")}."
    :festival => "Festival! Worries lift, and the stalls stay open late."
    :festival_called_off(refunded) =>
      "The festival is called off. The toll box gets {refunded}p back."
  }
}

expect Event.stall_worn(:jo, :wrecked).headline()
  == "Jo's stall is wrecked, and keeps only 1 item dry."
