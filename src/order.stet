// An order for the jobs of a list, which can be looked up from either side.

// `jobs` has each job's position in the list once, and `places` says where in `jobs` each one is.
pub type Order { pub readonly jobs: List<Size>, pub readonly places: List<Size> }
  where places.size == jobs.size
    and (every place, at in jobs { at < places.size and places[at] == place })
    and every at, place in places { place < jobs.size and jobs[place] == at }

pub fn Order.new(take jobs: List<Size>) -> Order {
  claim result.jobs == jobs

  var places = List.filled(jobs.size, Size(0))
  for place, at in jobs { places[at] = place }
  Order { jobs, places }
}

// The order of the list itself.
pub fn Order.unchanged(count: Size) -> Order {
  claim result.jobs.size == count and every at, place in result.places { place == at }

  Order(List.filled_by(count, at => Size(at)))
}

pub fn Order.places_of(self, jobs: [Size]) -> List<Size> {
  require every at in jobs { at < @places.size }

  claim result.size == jobs.size and every i, at in jobs { result[i] == @places[at] }

  jobs.map(at => @places[at])
}
