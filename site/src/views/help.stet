// The rules, for a player.
import ../rules/aftermath { trust_earned }
import ../rules/calendar
import ../rules/deals { credit_limit }
import ../rules/fate { flying_trust }
import ../rules/stomach
import ../rules/trust { friendship, full_trust }

pub view Help() {
  <p>
    "Finish day {calendar.days} with "
    <b>"at least {flying_trust} trust in every pair"</b>
    " of heads, and your chimera will fly. Trust runs from 0 to {full_trust}, and stops at either end."
  </p>
  <Topic title="Votes">
    "Each head that's awake backs the thing it feels best about, or the first that you set out if it can't choose. "
    "The most votes win. A tie goes to the head that has waited longest for its own wish."
  </Topic>
  <Topic title="Favors build trust">
    "A head asks for a deal when something it loves is losing, or something it fears is winning. "
    "The head that gives way earns a favor (+{trust_earned(:gives_way)} trust). "
    "It calls that in when it's next losing to something it likes less (+{trust_earned(:repays)}), "
    "unless the debtor is asleep or fears the thing. "
    "Nobody gives way to a head that already owes it {credit_limit} favors. "
    "If all three gladly agree, every pair gains 1."
  </Topic>
  <Topic title="Friends and fears">
    "At {friendship} trust, two heads are friends. Only a friend will sell its favorite for a new favor, or vote for something it fears. "
    "Facing a fear earns two favors, and cures it for good (+{trust_earned(:braves)}). "
    "An old favor doesn't pay for a fear, and is still owed afterward."
  </Topic>
  <Topic title="Sulks">
    "A head that's outvoted into something it dislikes loses 1 trust with each winner, or 2 for a fear. "
    "It still pays its debts, but won't give way until it gets something it likes. "
    "If it goes to bed cross, it sleeps that off and misses breakfast. A sleeping head minds nothing."
  </Topic>
  <Topic title="One stomach">
    "It holds {stomach.capacity} portions. Meals fill it, and games and nights burn it down. "
    "Eating more than fits, or burning more than there is, costs every pair 1 trust."
  </Topic>
  <Topic title="Families">
    "Each adult joins the album. The nest then offers a wild egg, or the heir of the newest adult there. "
    "An heir keeps its parent's fears, and likes any of the usual ones that it's born without. "
    "Each head also comes to fear the disliked thing that it was most often outvoted into, if that happened at least twice. "
    "Unpaid favors pass down as silver coins, and work like any others. "
    "But children rebel: each pair starts at half of the trust that the parent's pair lacked of {full_trust}."
  </Topic>
  <Topic title="Releasing">
    "To thin out the album, press an adult's Release button. It leaves with its diary, and that can't be undone. "
    "Its descendants keep all that they inherited, and the nest offers the heir of the newest adult that's left."
  </Topic>
}

view Topic(title: Str, children: view()) {
  <section><h3>{title}</h3><p>children()</p></section>
}
