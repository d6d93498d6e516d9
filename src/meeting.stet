// A meeting, as it's saved, and the ways in which it can change.
import time
import ./agenda { Agenda, Topic, total_minutes }
import ./item { Minutes }

pub data Timing { date: time.Date, length: Minutes }

// A meeting that breaks the `where` can't exist, so none is ever saved or shown.
pub data Meeting { id: Text, timing: Timing, present_ids: List<Text>, agenda: Agenda = Agenda {} }
  where total_minutes(agenda.topics) <= timing.length
    and agenda.topics.all(topic => topic.has_its_people(present_ids))

// Someone may have been ticked and then have left the team, so only members count as present.
pub fn Meeting.with_agenda(self, candidates: [Topic], member_ids: [Text]) -> Meeting {
  present_ids = @present_ids.filter(id => member_ids.has(id))
  Meeting { ..self, present_ids, agenda: agenda.build(candidates, present_ids, @timing.length) }
}
