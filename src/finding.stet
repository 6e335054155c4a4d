// What a run found out about a point, and where and when that came from.
import ./label { Label }
import ./position { Position }

// When an earlier run got an answer, and when that becomes too old by this run's own clock.
pub data Stored { answered: Moment, expires: MonotonicTime }

// A spot that the server was asked about. `label` is its answer, or `no_answer` if it gave none.
// `stored` is none if it was this run that asked.
pub data Lookup { spot: Position, label: Label, stored: Stored? = none }

// A point that was left without an answer, and when that was, by the date and by the run's clock.
pub data Miss { point: Position, date: Moment, time: MonotonicTime }

pub type Finding = answered(Lookup) | missed(Miss) | bad_position

pub fn Finding.label(self) -> Label {
  match self {
    :answered(lookup) => lookup.label
    :missed(_) => :unresolved(:no_answer)
    :bad_position => :unresolved(:bad_position)
  }
}
