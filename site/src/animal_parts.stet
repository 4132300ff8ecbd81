// How an animal is shown, wherever it appears.
import icons { Icon }
import ../../src/records { Profile, Sex, Species }
import ../../src/standing { ShownHold, Standing }
import ../../src/tags { AnimalTag }

pub table species_label(species: Species) -> Str {
  :dog    => "Dog"
  :cat    => "Cat"
  :rabbit => "Rabbit"
  :bird   => "Bird"
  :other  => "Other"
}

pub table sex_label(sex: Sex) -> Str {
  :unknown => "Not known"
  :female  => "Female"
  :male    => "Male"
}

// Each of these has its words, and the class that colors its badge.
pub table standing_badge(standing: Standing) -> (Str, Literal) {
  :to_call(_)                                  => ("Ready to call", "primary")
  :on_hold(ShownHold { is_stalled: true, .. }) => ("Stalled", "danger")
  :on_hold(_)                                  => ("On hold", "warning")
  :all_busy                                    => ("Everyone is busy", "")
  :no_line                                     => ("No line yet", "")
  :paused(_)                                   => ("Paused", "")
  :gone(_)                                     => ("No longer here", "")
  :adopted(_)                                  => ("Adopted", "success")
}

pub fn household_named(standing: Standing) -> Text {
  match standing {
    :to_call(offer) => offer.household.name
    :on_hold(hold) => hold.household.name
    :adopted(household) => household.name
    else => ""
  }
}

// Such as "Beagle mix · Male · 3 years".
pub fn describe(profile: Profile) -> Text {
  var parts: List<Text> = [
    if profile.breed.is_blank() { species_label(profile.species) } else { profile.breed },
  ]
  if profile.sex is not :unknown { parts.push(sex_label(profile.sex)) }
  if not profile.age.is_blank() { parts.push(profile.age) }
  parts.join(" · ")
}

// Names repeat at a shelter, so a label to choose by has more than the name.
pub fn animal_label(profile: Profile) -> Text {
  kennel: Text = if profile.kennel.is_blank() { "" } else { " · {profile.kennel}" }
  "{profile.name} ({describe(profile)}{kennel})"
}

pub view Portrait(animal: AnimalTag) {
  if animal.photo is some(photo) {
    <img class="portrait" src="/photos/{animal.id}/{photo}" alt="" loading="lazy"/>
    return
  }
  <span class="portrait species-{animal.species.name}">
    match animal.species {
      :dog => <Icon name={icons.dog}/>
      :cat => <Icon name={icons.cat}/>
      :rabbit => <Icon name={icons.rabbit}/>
      :bird => <Icon name={icons.bird}/>
      :other => <Icon name={icons.paw_print}/>
    }
  </span>
}

pub view AnimalLink(animal: AnimalTag) {
  <a class="name" href="/animals/{animal.id}">{animal.name}</a>
}
