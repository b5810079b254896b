// All of the nights, in order.
import ./night { Night }
import ./nights/cat
import ./nights/cold_feet
import ./nights/hotel
import ./nights/moving_in
import ./nights/old_mattress
import ./nights/toddler
import ./sense { is_sensible }

pub data Chapter { key title: Text, nights: List<Night> }

pub const chapters: List<Chapter> = [
  Chapter { title: "Moving in", nights: moving_in.nights },
  Chapter { title: "The cat", nights: cat.nights },
  Chapter { title: "Cold feet", nights: cold_feet.nights },
  Chapter { title: "The toddler", nights: toddler.nights },
  Chapter { title: "The hotel", nights: hotel.nights },
  Chapter { title: "The old mattress", nights: old_mattress.nights },
]

pub const nights: List<Night> = chapters.flat_map(chapter => chapter.nights)

pub fn index_of(id: Str) -> Int? { nights.find_where(night => night.id == id) }

// The build works this out by playing every night.
const are_all_solvable: Bool = nights.all(night => night.is_solvable())

claim are_all_solvable

// The claims about turns are for sensible positions, so every night has to start in one.
const are_all_sensible: Bool = nights.all(night => is_sensible(night.bed, night.start))

claim are_all_sensible
