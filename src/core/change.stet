// An engineer's change, with a markup for each sheet that it affects.
import ./markup { Markup }
import ./words { Title }

pub type Status = open | issued

pub data Change {
  title: Title,
  submitted_by: Text,
  submitted_at: Moment,
  markups: Map<Text, Markup>,  // by sheet number
  status: Status = :open,
  issue: Int? = none,  // the number of the issue that it went out in
} where (status == :issued) == (issue is not none)

pub data OpenChange { id: Text, change: Change }
