// What the page says about each eel, on its card and in the roll call.
import fields
import ./rules/colony { Colony }
import ./rules/needs { Outlook }
import ./words

pub data Profile {
  index: Int,
  name: Text,
  kind: Text,
  mood: Text,
  room: Int,
  food: Int,
  trust: Int,
  family: Text,
}

pub Profile is fields.Fields

pub fn of(tank: Colony, index: Int, outlook: Outlook) -> Profile {
  one = tank.eels[index]
  Profile {
    index,
    name: words.name(index),
    kind: one.species.label,
    mood: outlook.complaint()?.lack else "Content",
    room: outlook.room,
    food: outlook.food,
    trust: one.trust.level(),
    family: family(tank, index),
  }
}

fn family(tank: Colony, index: Int) -> Text {
  one = tank.eels[index]
  mate = one.mate else return if one.is_young(tank.day) { "Still growing" } else { "Single" }
  verb = if one.site.is_beside(tank.eels[mate].site) { "Settled beside" } else { "Courting" }
  "{verb} {words.name(mate)}"
}
