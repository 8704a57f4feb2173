// A custodian, and how far it has got in its visit. That's saved, so a visit outlasts a connection.
import ./matters { PieceId }
import ./names { TaskId }
import ./questions { Question }

pub type Job = send | ask(Question)

// The one thing that a custodian has been asked to do. It stands until the custodian replies to it.
pub data Task { id: TaskId, piece: PieceId, job: Job }

pub data Visit { spot_checks_left: Size, task: Task? = none }

pub data Custodian {
  completed_visits: Size = 0,
  visit: Visit? = none,
  wrong_answers: Size = 0,
  is_released: Bool = false,
  fetches: Size = 0,
}

// The number of the visit that's under way, or else of the next one. The first is 1.
pub fn Custodian.visit_number(self) -> Size { @completed_visits + 1 }

// The number of the visit that's under way, if there is one.
pub fn Custodian.current_visit_number(self) -> Size? {
  if @visit is none { none } else { @visit_number() }
}

// The number of the first visit that hasn't begun.
pub fn Custodian.next_visit_number(self) -> Size {
  if @visit is none { @visit_number() } else { @visit_number() + 1 }
}

pub fn Custodian.has_open_question(self) -> Bool { @visit?.task?.job is some(:ask(_)) }

pub fn Custodian.close_task(edit self) {
  if edit @visit is some(visit) { visit.task = none }
}
