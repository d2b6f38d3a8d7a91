// Finds the runs that lie at some place in a text.
import ./passages { Passage, Place, Spelling }

pub data Run { passage: Passage, place: Place }

pub type Runs { in_order: List<Run>, longest: Int }

pub spec fn Runs.has_passage(self, passage: Passage) -> Bool {
  any run in @in_order { run.passage == passage }
}

// Short sentences are left out.
pub fn Runs.new(spelling: Spelling, wanted: [Passage]) -> Runs {
  claim every passage: Passage {
    if result.has_passage(passage) { wanted.has(passage) }
  }

  runs = wanted
    .filter(passage => passage.is_run())
    .flat_map(passage => spelling.places(Str(passage)).map(place => Run { passage, place }))
  Runs {
    in_order: runs.sorted_by(run => (run.place.start, run.place.end)),
    longest: runs.map(run => run.place.size()).max() else 0,
  }
}

pub fn Runs.overlapping(self, place: Place) -> List<Run> {
  claim every run in result { @has_passage(run.passage) }

  @near(place).filter(run => run.place.overlap(place) > 0)
}

pub fn Runs.within(self, place: Place) -> List<Run> {
  @near(place).filter(run => run.place.is_within(place))
}

fn Runs.near(self, place: Place) -> [Run] {
  first = @in_order.partition_point(run => run.place.start + @longest <= place.start)
  last = @in_order.partition_point(run => run.place.start < place.end)
  @in_order[first..last]
}
