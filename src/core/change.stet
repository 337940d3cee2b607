// An engineer's change, with a markup for each sheet that it affects.
import ./markup { Markup }
import ./words { Title }

pub type Status = open

pub data Change {
  title: Title,
  submitted_by: Text,
  submitted_at: Moment,
  markups: Map<Text, Markup>,  // by sheet number
  status: Status = :open,
}

pub data OpenChange { id: Text, change: Change }
