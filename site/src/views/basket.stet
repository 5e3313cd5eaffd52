// Where the keeper chooses what to set out.
import ../art/face { Expression, Look }
import ../art/portraits { Cameo, left_to_right }
import ../art/props { PropIcon }
import ../game
import ../rules/mind { Feeling }
import ../rules/pet { Pet, most_offers }
import ../rules/things { Thing }
import ../story/hint

pub view Basket(pet: Pet, offers: [Thing]) {
  <div class="cards" role="group" aria-label="The basket">
    for thing in pet.basket() { <Card pet={pet} offers={offers} thing={thing}/> }
  </div>
  <footer class="controls">
    <p id="hint" role="status">{hint.about(pet, offers)}</p>
    <button class="primary" disabled={not pet.can_be_offered(offers)} on.click={game.call_vote()}>
      "Call the vote"
    </button>
  </footer>
}

table face_for(feeling: Feeling) -> Expression {
  :loves    => :happy
  :likes    => :calm
  :dislikes => :sulky
  :fears    => :scared
}

view Card(pet: Pet, offers: [Thing], thing: Thing) {
  live place = offers.find(thing)

  <button
    class="plain temptation"
    aria-label={thing.title}
    aria-describedby="portions-{thing.name} feelings-{thing.name}"
    aria-pressed={@place is not none}
    disabled={@place is none and offers.size == most_offers}
    on.click={game.toggle_offer(thing)}
  >
    if @place is some(place) { <span class="place pop">"{place + 1}"</span> }
    <PropIcon thing={thing}/>
    <span class="words"><b>{thing.title}</b><Portions pet={pet} thing={thing}/></span>
    <span class="feelings" id="feelings-{thing.name}">
      for head in left_to_right {
        feeling = pet.mind(head).feeling(thing)
        is_awake = pet.mind(head).is_awake
        <span class="feeling {feeling.name}" class.asleep={not is_awake}>
          <Cameo
            head={head}
            look={Look { expression: if is_awake { face_for(feeling) } else { :asleep } }}
          />
          <span class="sr-only">"{head.title} "</span>
          if is_awake { {feeling.name} } else { "asleep" }
        </span>
      }
    </span>
  </button>
}

view Portions(pet: Pet, thing: Thing) {
  <small id="portions-{thing.name}">
    if thing.kind == :food { "fills {thing.portions}" } else { "burns {thing.portions}" }
    match pet.stomach.upset_by(thing) {
      some(:bellyache) => <strong>" · too full!"</strong>
      some(:hunger) => <strong>" · too hungry!"</strong>
      none => {}
    }
  </small>
}
