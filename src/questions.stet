// Which replies a warning takes, and which numbers a reply settles.
import ./document { Document }
import ./outline { SectionId }
import ./passage { NumberId }
import ./settling { Choices }
import ./warnings { Warning }

pub type Reply = confirm | point_at(SectionId) | dismiss

// What a warning is about. A doubtful number may mean this section.
pub type Subject = doubtful(SectionId) | reference | link

pub type Question { pub readonly subject: Subject, ids: List<NumberId> }

// Returns none for a warning that no reply can settle.
pub fn about(document: Document, warning: Warning) -> Question? {
  if warning.problem is not :left_alone(_) | :dangling | :shared_number(_) | :target_deleted(_) {
    return none
  }

  slot = document.passage(warning.spot.home).slot_at(warning.spot.offset)
    else panic("these warnings are about a slot")
  match slot.role {
    :doubtful(target) => Question { subject: :doubtful(target), ids: [slot.id] }
    :anchor(_, _) if slot.id is :fixed => none
    :anchor(_, _) => Question { subject: :link, ids: [slot.id] }
    else => Question { subject: :reference, ids: [slot.id] }
  }
}

// Returns none if the reply doesn't apply.
pub fn Question.answered(self, reply: Reply, take choices: Choices) -> Choices? {
  for id in @ids {
    match (reply, @subject) {
      (:confirm, :doubtful(target)) => choices.confirm(id, target)
      (:point_at(target), _) => choices.point(id, target)
      (:dismiss, :doubtful(_) | :reference) => choices.dismiss(id)
      (:confirm, :reference | :link) | (:dismiss, :link) => return none
    }
  }

  choices
}
