// Limits how many phones a team has signed in, so that no team can take every connection.
must only panic explicitly

import ./teams { TeamId }

const places_per_team = 20

pub shared port Places = Seating { take_place, free_place }

// A place has an id, since a cleanup may run twice and mustn't then free someone else's.
pub type Seating { taken: Map<TeamId, List<Int>> = Map(), next_id: Int = 0 }
  claim every _, ids in @taken { ids.size <= 20 }
  claim every _, ids in @taken {
    every id in ids { id < @next_id }
  }

pub fn Seating.new() -> Seating { Seating {} }

spec fn Seating.held_by(self, team: TeamId) -> List<Int> { @taken.get(team) else [] }

pub fn Seating.take_place(edit self, team: TeamId) -> Int? {
  spec before = (old self).held_by(team)

  claim (result is not none) == (before.size < 20)
  claim if result is some(id) {
    not before.has(id) and @held_by(team) == before + [id]
  } else {
    @held_by(team) == before
  }

  claim every other: TeamId {
    other == team or @held_by(other) == (old self).held_by(other)
  }

  edit ids = @taken.get_or_insert(team, [])
  if ids.size >= places_per_team { return none }
  id = @next_id
  @next_id += 1
  ids.push(id)
  id
}

pub fn Seating.free_place(edit self, team: TeamId, id: Int) {
  claim @held_by(team) == (old self).held_by(team).filter(held => held != id)
  claim every other: TeamId {
    other == team or @held_by(other) == (old self).held_by(other)
  }

  if edit @taken.get(team) is some(ids) { ids.retain(held => held != id) }
}

// However a connection ends, even in a panic, its Place is dropped, and that frees it.
pub unique type Place { team: TeamId, id: Int } cleanup Places.free_place(team, id)

// Returns none if the team is full.
pub fn reserve(team: TeamId) -> Place? {
  claim if result is some(place) {
    place.team == team and Places.take_place(team) returned some(place.id)
  } else {
    Places.take_place(team) returned none
  }

  Place { team, id: try Places.take_place(team) }
}
