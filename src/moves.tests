// Runs generated days at the shelter on both the server and a plain model of the brief, and
// compares every line and the record of skips after each step.
import calls { Seen }
import server/scenarios { kill, start }
import ./availability
import ./lines
import ./main { play }
import ./records { Plan }
import ./shelter { Shelter, add_animal, open_shelter }
import ./skips
import ./stalls

type Pet = biscuit | mochi | clover

table Family | label: Str {
  abara      | "Abara"
  berg       | "Berg"
  chen       | "Chen"
}

type Step =
  | join(Pet, Family)
  | leave(Pet, Family)
  | offer(Pet, Family)
  | offer_to_next(Pet)
  | pass(Pet)
  | adopt(Pet)
  | end_hold(Pet, Bool)
  | withdraw(Family)
  | look_again(Family)
  | restart

type Steps = List<Step> where it.size <= 14

data Model {
  // In the order that they were taken.
  places: List<(Pet, Family)>,
  holds: List<(Pet, Family)> = [],
  adopted: List<Pet> = [],
  not_looking: List<Family> = [],
  skips: List<Text> = [],
}

fn Model.line(self, pet: Pet) -> List<Family> { @places.filter(it => it.0 == pet).map(it => it.1) }
fn Model.holder(self, pet: Pet) -> Family? { @holds.first_where(it => it.0 == pet).map(it => it.1) }

fn Model.held_by(self, family: Family) -> Pet? {
  @holds.first_where(it => it.1 == family).map(it => it.0)
}

fn Model.next(self, pet: Pet) -> Family? {
  @line(pet).first_where(family => @held_by(family) is none)
}

fn Model.turns(self, pet: Pet) -> List<Text> {
  @line(pet).map(family => match @held_by(family) {
    some(held) => if held == pet { "{family.label} holds" } else { "{family.label} busy" }
    none => if @next(pet) == family { "{family.label} next" } else { "{family.label}" }
  })
}

fn Model.offer_to_next(edit self, pet: Pet) {
  (none, some(next)) = (@holder(pet), @next(pet)) else return
  for family in @line(pet) {
    busy_with = @held_by(family) else break
    @skips.push("{family.name} {pet.name} {busy_with.name} {next.name}")
  }

  @holds.push((pet, next))
}

fn Model.end_hold(edit self, pet: Pet, keeps_place: Bool) {
  family = @holder(pet) else return
  @holds.retain(it => it.0 != pet)
  if not keeps_place { @places.retain(it => it != (pet, family)) }
}

fn Model.apply(edit self, step: Step) {
  match step {
    :join(pet, family) => {
      is_refused = @adopted.has(pet) or @not_looking.has(family) or @places.has((pet, family))
      if not is_refused { @places.push((pet, family)) }
    }
    :leave(pet, family) => if @holder(pet) != family { @places.retain(it => it != (pet, family)) }
    :offer(pet, family) => if @next(pet) == family { @offer_to_next(pet) }
    :offer_to_next(pet) => @offer_to_next(pet)
    :pass(pet) => @end_hold(pet, false)
    :end_hold(pet, keeps_place) => @end_hold(pet, keeps_place)
    :adopt(pet) => if @holder(pet) is some(family) {
      @holds.retain(it => it.0 != pet)
      @places.retain(it => it.0 != pet and it.1 != family)
      @adopted.push(pet)
      @not_looking.push(family)
    }
    :withdraw(family) => if @held_by(family) is none {
      @places.retain(it => it.1 != family)
      @not_looking.push(family)
    }
    :look_again(family) => @not_looking.retain(it => it != family)
    :restart => {}
  }
}

data Real { shelter: Shelter, clover: AnimalId }

fn Real.animal(self, pet: Pet) -> AnimalId {
  copy [@shelter.biscuit, @shelter.mochi, @clover][Int(pet)]
}

fn Real.household(self, family: Family) -> HouseholdId {
  copy [@shelter.abara, @shelter.berg, @shelter.chen][Int(family)]
}

fn Real.places(self, pet: Pet) -> List<lines.ListedPlace> {
  @shelter.supervisor.send(Server.lines.for_animal(@animal(pet)))
}

fn Real.is_held(self, pet: Pet) -> Bool { @places(pet).any(it => it.turn is :holding(_)) }

fn Real.apply(self, step: Step) {
  client = @shelter.supervisor
  match step {
    :join(pet, family) => client.send(Server.lines.join(@animal(pet), @household(family)))
    :leave(pet, family) => for place in @places(pet) {
      if place.household.id == @household(family) { client.send(Server.lines.leave(place.id)) }
    }
    :offer(pet, family) => @shelter.offer(@animal(pet), @household(family))
    :offer_to_next(pet) => for place in @places(pet) {
      if place.turn is :next { @shelter.offer(@animal(pet), place.household.id) }
    }
    :pass(pet) => if @is_held(pet) { @shelter.pass(@animal(pet)) }
    :adopt(pet) => if @is_held(pet) { @shelter.adopt(@animal(pet)) }
    :end_hold(pet, keeps_place) => if @is_held(pet) {
      hold = @shelter.hold_on(@animal(pet))
      client.send(Server.stalls.end_hold(hold, Seen.of(Plan {}), keeps_place, "No answer"))
    }
    :withdraw(family) => client.send(Server.availability.withdraw(@household(family), "Moving"))
    :look_again(family) => client.send(Server.availability.look_again(@household(family)))
    :restart => {
      kill()
      start([])
    }
  }
}

test "the server agrees with a plain model" (first: Pet, second: Pet, steps: Steps) with scenarios {
  set_time_limit(5m)
  play(() => {
    shelter = open_shelter()
    real = Real { clover: add_animal(shelter.supervisor, "Clover"), shelter }
    var model = Model {
      places: [
        (:biscuit, :abara), (:biscuit, :berg), (:biscuit, :chen), (:mochi, :abara), (:mochi, :chen),
        (:mochi, :berg),
      ],
    }

    // Each day opens with some holds, so that most steps have something to act on.
    opening: List<Step> = [
      :join(:clover, :chen),
      :join(:clover, :abara),
      :offer_to_next(first),
      :offer_to_next(second),
    ]
    for step in opening + steps {
      model.apply(step)
      real.apply(step) catch refusal { expect refusal.kind is :invalid }
      for pet in Pet.all { expect shelter.turns(real.animal(pet)) == model.turns(pet) }
      expect recorded_skips(shelter) == model.skips
    }
  })
}

fn recorded_skips(shelter: Shelter) -> List<Text> {
  shelter.supervisor.send(Server.skips.list()).reversed().map(it => {
    "{it.household.name} {it.animal.name} {it.considering.name} {it.offered_to.name}".lower_ascii()
  })
}
