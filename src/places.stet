// Limits how many phones a team has signed in, so that no team can take every connection.
must only panic explicitly

import tasks
import unicode
import ./teams { Name, TeamId }

const places_per_team = 20

const place_taken = tasks.Notify.new()

pub shared port Places = Seating { take_place, free_place, has_place }

// A place has an id, since a cleanup may run twice and mustn't then free someone else's.
data Holder { id: Int, name_key: Text }

// Each team's holders are in the order that they joined.
pub type Seating { taken: Map<TeamId, List<Holder>> = Map(), next_id: Int = 0 }
  claim every _, holders in @taken { holders.size <= 20 }
  claim every _, holders in @taken {
    every holder in holders { holder.id < @next_id }
  }

pub fn Seating.new() -> Seating { Seating {} }

spec fn Seating.held_by(self, team: TeamId) -> List<Holder> { @taken.get(team) else [] }

// A phone that has vanished looks like one that only watches, so on a full team, a newcomer takes
// the place of the earliest with the same name.
pub fn Seating.take_place(edit self, team: TeamId, name: Name) -> Int? {
  spec before = (old self).held_by(team)
  spec key = unicode.name_key(name)
  spec namesake = before.find_where(holder => holder.name_key == key)

  claim (result is not none) == (before.size < 20 or namesake is not none)
  claim if result is some(id) {
    before.all(holder => holder.id != id)
      and if before.size == 20 and namesake is some(at) {
        @held_by(team) == before[..at] + before[at + 1..] + [Holder { id, name_key: key }]
      } else {
        @held_by(team) == before + [Holder { id, name_key: key }]
      }
  } else {
    @held_by(team) == before
  }

  // Only a teammate who gives my name can take my place, and only if there's no other.
  claim every holder in before {
    @held_by(team).has(holder) or (before.size == 20 and holder.name_key == key)
  }

  claim every other: TeamId {
    other == team or @held_by(other) == (old self).held_by(other)
  }

  newcomer = Holder { id: @next_id, name_key: unicode.name_key(name) }
  edit holders = @taken.get_or_insert(team, [])
  if holders.size >= places_per_team {
    _ = holders.remove(try holders.find_where(holder => holder.name_key == newcomer.name_key))
  }

  holders.push(newcomer)
  @next_id += 1
  newcomer.id
}

pub fn Seating.free_place(edit self, team: TeamId, id: Int) {
  claim @held_by(team) == (old self).held_by(team).filter(holder => holder.id != id)
  claim every other: TeamId {
    other == team or @held_by(other) == (old self).held_by(other)
  }

  if edit @taken.get(team) is some(holders) { holders.retain(holder => holder.id != id) }
}

pub fn Seating.has_place(self, team: TeamId, id: Int) -> Bool {
  claim result == @held_by(team).any(holder => holder.id == id)

  @taken.get(team) is some(holders) and holders.any(holder => holder.id == id)
}

// However a connection ends, even in a panic, its Place is dropped, and that frees it.
pub unique type Place { pub readonly team: TeamId, pub readonly name: Name, id: Int }
  cleanup Places.free_place(team, id)

// Returns none if the team is full, and has nobody of that name.
pub fn reserve(team: TeamId, name: Name) -> Place? {
  claim if result is some(place) {
    place.team == team
      and place.name == name
      and Places.take_place(team, name) returned some(place.id)
  } else {
    Places.take_place(team, name) returned none
  }

  place = Place { team, name, id: try Places.take_place(team, name) }
  place_taken.derive(team).wake_all()
  place
}

pub fn Place.is_lost(self) -> Bool { not Places.has_place(@team, @id) }

// Returns false if its task is canceled first.
pub fn Place.wait_until_lost(self) -> Bool {
  place_taken.derive(@team).wait_until(forever, () => @is_lost())
}
