// Which replies a warning takes, and which numbers a reply settles.
import ./document { Document }
import ./outline { SectionId }
import ./passage { Chapter, NumberId, Passage, SectionLink }
import ./settling { Choices }
import ./warnings { Warning }

pub type Reply = confirm | point_at(SectionId) | dismiss

// What a warning is about. A doubtful number may mean this section.
pub type Subject = doubtful(SectionId, counted_in: Chapter?) | reference | link

pub type Question { pub readonly subject: Subject, ids: List<NumberId> }

// Returns none for a warning that no reply can settle.
pub fn about(document: Document, warning: Warning) -> Question? {
  if warning.problem is not :left_alone(_) | :dangling | :shared_number(_) | :target_deleted(_) {
    return none
  }

  slot = document.passage(warning.spot.home).slot_at(warning.spot.offset)
    else panic("these warnings are about a slot")
  if slot.role is :doubtful(target, counted_in) {
    return Question { subject: :doubtful(target, counted_in), ids: [slot.id] }
  }

  if link_with(document, slot.id) is some(ids) { return Question { subject: :link, ids } }
  Question { subject: if slot.role is :anchor(_, _) { :link } else { :reference }, ids: [slot.id] }
}

// Lists the numbers of the link that this one is a part of, in its anchor and in all its labels.
fn link_with(document: Document, id: NumberId) -> List<NumberId>? {
  parts = document.homes().flat_map(home => {
    passage = document.passage(home)
    passage.section_links.flat_map(link => numbers_of(link, passage).map(part => (link.id, part)))
  })

  (found, _) = try parts.first_where(((_, part)) => part == id)
  parts.filter_map(((link, part)) => if link == found { part } else { none })
}

fn numbers_of(link: SectionLink, passage: Passage) -> List<NumberId> {
  in_words = passage.slots_in(link.words).filter_map(slot => {
    if slot.role is :reference(reference) and reference.target == link.section {
      slot.id
    } else {
      none
    }
  })

  [link.id] + in_words
}

// Returns none if the reply doesn't apply.
pub fn Question.answered(self, reply: Reply, take choices: Choices) -> Choices? {
  // Its own numbers mean what the writer said, and no other is touched.
  claim if result is some(after) {
    after.differs_only_in(old choices, @ids) and every id in @ids {
      match reply {
        :confirm => @subject is :doubtful(target, _) and after.given(id) == target
        :point_at(target) => after.given(id) == target
        :dismiss => @subject is not :link and after.is_dismissed(id)
      }
    }
  }

  for id in @ids {
    match (reply, @subject) {
      (:confirm, :doubtful(target, counted_in)) => choices.confirm(id, target, counted_in)
      (:point_at(target), :doubtful(_, counted_in)) => choices.point(id, target, counted_in)
      (:point_at(target), :reference | :link) => choices.point(id, target, none)
      (:dismiss, :doubtful(_, _) | :reference) => choices.dismiss(id)
      (:confirm, :reference | :link) | (:dismiss, :link) => return none
    }
  }

  choices
}
