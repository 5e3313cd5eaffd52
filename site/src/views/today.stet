// Which day it is, how far it has got, and who is going to nap.
import ../rules/calendar { Occasion }
import ../rules/luck
import ../rules/pet { Pet }

pub view Today(name: Str, pet: Pet) {
  live morning = pet.turn - Int(pet.occasion())

  <div class="today">
    <p>
      <b>"Day {calendar.day(pet.turn)} of {calendar.days} "</b>
      <small>"{name} the {calendar.age(pet.turn).name}"</small>
    </p>
    <ol>
      for occasion in Occasion.all {
        <li aria-current={if occasion == pet.occasion() { "step" } else { "false" }}>
          {occasion.title}
          if luck.napper(pet.seed, @morning + Int(occasion)) is some(head) {
            <small>" {head.title} naps"</small>
          }
        </li>
      }
    </ol>
  </div>
}
